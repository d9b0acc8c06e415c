// Checks the report's marks and advice, on passes and glass whose truth is known.
import ./books { header }
import ./chart
import ./glass { Glass }
import ./helpers { last_line }
import ./notebook { Direction, Notebook }
import ./zones { Zone, finding_of }

// On a dial of 12 divisions, none of these is flagged, and passes often differ by exactly 3.
type Step = Int where -5 <= it <= 5

type RingCount = Int where 2 <= it <= 6

// Writes a session from where the knife really was. Each pass has a position for each ring.
fn session_of(divisions: Int, passes: [List<Int>]) -> Notebook {
  edges = List.filled_by(passes[0].size + 1, at => "{10 + 10 * at}")
  var written = header(dial: "{divisions} 1")
  written.add("mask m {edges.join(" ")}\nsession 2026-11-02\nexpect 0\n")
  for pass in passes {
    digits = pass.map(position => "{position.floor_mod(divisions)}")
    written.add("pass m outward {digits.join(" ")}\n")
  }

  notebook.parse(written)
}

// Returns the rings that the report marks as disputed, counting from 1.
fn disputed_rings(divisions: Int, passes: [List<Int>]) -> List<Int> {
  book = session_of(divisions, passes)
  page = text(book.mirror, survey.findings(book), 8)
  rings = page.lines()
    .filter(line => line.ends_with("passes disagree"))
    .map(line => line.words().first()?.to_int() else panic("a row begins with its ring"))

  expect last_line(page).starts_with("Measure") == not rings.is_empty()
  rings
}

// A pass over a sphere with five rings. Any reading after its first may be half a turn out.
data TiedPass { way: Direction, is_tie: [Bool; 4] }

fn TiedPass.written(self) -> Text {
  "pass m {@way.name} 0 {@is_tie.map(is_tie => if is_tie { "50" } else { "0" }).join(" ")}\n"
}

// Returns whether each ring's reading is kept, from the center out.
fn TiedPass.kept(self) -> List<Bool> {
  @way.reorder(List.filled_by(5, at => at == 0 or not @is_tie[at - 1]))
}

// Reads the advice as its owner would. For each of the four rings, it returns whether to polish
// the inner side, and whether to polish the outer side.
fn sides_to_polish(advice: Str) -> List<(Bool, Bool)> {
  var sides = List.filled(4, (false, false))
  if advice == "Every ring of this mask meets the goal." { return sides }
  for item in advice.trim_prefix("Polish ring").trim_prefix("s").trim_suffix(".").split(',') {
    (number, side) = item.trim().cut(' ')
    ring = number.to_int() else panic("each item begins with its ring")
    sides[ring - 1] = match side else "" {
      "" => (true, true)
      "(inner side)" => (true, false)
      "(outer side)" => (false, true)
      else => panic("a ring has no other sides")
    }
  }

  sides
}

test "passes may differ by a quarter of a turn, and no more" {
  // Once they're lined up, these differ by 25 at ring 2. Rounding used to make that too much.
  expect disputed_rings(100, [[0, 3, 25], [0, 44, 32]]) == []
  expect disputed_rings(100, [[0, 3, 25], [0, 45, 32]]) == [2]

  // A hair over the limit still counts, on the finest dial.
  expect disputed_rings(100_000, [[0, 3, 25], [0, 37_503, 25]]) == []
  expect disputed_rings(100_000, [[0, 3, 25], [0, 37_504, 26]]) == [2]
}

test "disputes are those that exact arithmetic finds" (
  rings: RingCount,
  first: [[Step; 5]; 2],
  others: List<[Step; 5]>,
) {
  all_steps = [first[0], first[1]] + others.first_items(2)
  passes = all_steps.map(steps => List.filled_by(rings, ring => steps[..ring].sum(each => each)))

  var expected = List<Int>()
  for ring in 0..rings {
    // Whole passes line up on their means. Multiplying by the ring count keeps those whole.
    lined_up = passes.map(pass => rings * pass[ring] - pass.sum()).sorted()
    if lined_up[passes.size - 1] - lined_up[0] > 3 * rings { expected.push(ring + 1) }
  }

  expect disputed_rings(12, passes) == expected
}

test "a pass that slips by a turn is disputed, wherever it slips" {
  (rings, slip) = (each(2..9), each(1..8))
  if slip < rings {
    // The step is 48 in the good passes and 52 in the bad one, which is then taken for -48.
    var passes =
      List.filled(each(1..4), List.filled_by(rings, at => if at < slip { 0 } else { 48 }))
    passes.push(List.filled_by(rings, at => if at < slip { 0 } else { 52 }))
    expect not disputed_rings(100, passes).is_empty()
  }
}

test "a shape is trusted just when every step was kept in some pass" (
  pair: [TiedPass; 2],
  third: TiedPass?,
) {
  var passes: List<TiedPass> = [pair[0], pair[1]]
  if third is some(pass) { passes.push(pass) }

  // The drawn passes come between two sessions that are beyond doubt.
  start = "session 2026-11-02\nexpect 0\n"
  sound = "{start}pass m outward 0 0 0 0 0\n"
  book = notebook.parse(
    header() + """
      mask m 0 20 40 60 80 100
      {sound}{start}{passes.map(pass => pass.written()).join("")}{sound}
      """
  )

  found = survey.findings(book)
  sections = text(book.mirror, found, 8).split_text("\nSession ")
  (section, advice) = (sections[2], last_line(sections[2]))
  expect section.count("Left out") == passes.sum(pass => pass.is_tie.count(is_tie => is_tie))

  used = passes.map(pass => pass.kept()).filter(row => row.count(is_kept => is_kept) >= 2)
  is_read = List.filled_by(5, ring => used.any(row => row[ring]))
  gaps = [0, 1, 2, 3].filter(ring => not used.any(row => row[ring] and row[ring + 1]))
  expect advice.starts_with("Measure") == not gaps.is_empty()
  expect section.contains("Since") == gaps.is_empty()
  expect sections[3].contains("Since session {if gaps.is_empty() { 2 } else { 1 }}:")
  if found[1].figure is none { return }

  unsure = gaps.filter(ring => is_read[ring] and is_read[ring + 1])
  for ring in 0..5 {
    is_unsure = unsure.has(ring - 1) or unsure.has(ring)
    expect section.lines()[4 + ring].ends_with("step unsure") == is_unsure
    if not gaps.is_empty() {
      expect advice.contains("{ring + 1}") == (is_unsure or not is_read[ring])
    }
  }
}

test "the advice polishes all the glass that misses the goal, and none that meets it" (
  glass: Glass,
  wave: Wave,
) {
  book = glass.tested()
  found = survey.findings(book)
  advice = last_line(text(book.mirror, found, wave))
  expect chart.svg(book.mirror, found, wave).contains(">{advice}</text>")

  heights = glass.heights()
  for at, (inner, outer) in sides_to_polish(advice) {
    for (is_polished, height) in [(inner, heights[at]), (outer, heights[at + 1])] {
      // Heights are whole nanometers, so an edge that's within one of the goal may go either way.
      beyond_goal = height - 550.0 / 2.0 / F64(wave)
      if beyond_goal.abs() >= 1.0 { expect is_polished == (beyond_goal > 0.0) }
    }
  }
}

test "each ring's mark is its own" (rings: [Zone; 4], is_assumed: Bool, wave: Wave) {
  (finding, mirror) = finding_of(rings, is_assumed)
  page = text(mirror, [finding], wave)
  for at, ring in rings {
    cells = page.lines()[7 + at].words().list()
    expect cells[0] == "{at + 1}"
    expect cells[7..].filter(cell => not cell.has('#')).join(" ") == ring.state(wave).mark
  }
}
