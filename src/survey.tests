// These tests start from the glass, so they know what the report and the chart ought to say of it.
import ./books { header }
import ./chart
import ./helpers { last_line }
import ./notebook { Direction, Source }
import ./report
import ./verdict { Wave }

// A 300 mm f/5 with an inch micrometer. A parabola's steps are nearly two turns each.
const f5_opening = header(diameter: 300, radius: 3000, source: :fixed, dial: "25 0.635")
  + "mask m 0 57 80 98 113 127 139 150\nsession 2027-01-04\n"

const f5_middles = [28.5, 68.5, 89.0, 105.5, 120.0, 133.0, 144.5]

type Scatter = Int where -2 <= it <= 2
type Zero = Int where -20_000 <= it <= 20_000
type Written = short | ends | whole

data Sweep { way: Direction, zero: Zero, scatter: [Scatter; 7] }

// `glass` is where each ring really focuses, in divisions.
fn Sweep.written(self, glass: [Int], how: Written) -> Text {
  words = List.filled_by(7, ring => {
    position = @zero + glass[ring] + @scatter[ring]
    is_full = how is :whole or (how is :ends and ring is 0 | 6)
    turns: Text = if is_full { "{position.floor_div(25)}:" } else { "" }
    "{turns}{position.floor_mod(25)}"
  })

  "pass m {@way.name} {@way.reorder(words).join(" ")}\n"
}

fn f5_findings(glass: [Int], sweeps: [(Sweep, Written)], guess: Percent? = none) -> List<Finding> {
  var text = f5_opening + sweeps.map(((sweep, how)) => sweep.written(glass, how)).join("")
  if guess is some(percent) { text.add("expect {percent}\n") }
  findings(notebook.parse(text))
}

// Expects the shape that there'd be if every reading had been written in full.
fn expect_real_shape(glass: [Int], sweeps: [(Sweep, Written)], guess: Percent?) {
  found = f5_findings(glass, sweeps, guess)[0]
  real = f5_findings(glass, sweeps.map(((sweep, _)) => (sweep, Written.whole)))[0]
  expect found.flags.is_empty() and not found.assumes_parabola
  expect found.figure is not none and found.figure == real.figure
}

test "pinned ends give a smooth mirror's real shape, whatever my guess" (
  correction: Percent,
  guess: Percent?,
  before: Sweep,
  pinned: Sweep,
  after: List<(Sweep, Written)>,
) {
  glass = f5_middles.map(r => {
    (r * r / 3000.0 * F64(correction) / 2.54).round().to_int() else panic("it's small")
  })

  sweeps = [(before, Written.short), (pinned, Written.ends)] + after.first_items(3)
  expect_real_shape(glass, sweeps, guess)
}

test "one whole pass in full gives a lumpy mirror's real shape" (
  lumps: [i8; 7],
  guess: Percent?,
  before: Sweep,
  whole: Sweep,
  after: Sweep,
) {
  sweeps = [(before, Written.short), (whole, Written.whole), (after, Written.short)]
  expect_real_shape(lumps.map(lump => Int(lump)), sweeps, guess)
}

test "with a pinned pass, neither offsets nor a guess change what's found" (
  lumps: [i8; 7],
  guess: Percent,
  pinned: Sweep,
  others: List<(Sweep, Written)>,
) {
  glass = lumps.map(lump => Int(lump))
  sweeps = others.first_items(3) + [(pinned, Written.ends)]
  found = f5_findings(glass, sweeps)[0]
  expect f5_findings(glass, sweeps, guess)[0] == found

  moved = f5_findings(glass, sweeps.map(((sweep, how)) => (Sweep { ..sweep, zero: 0 }, how)))[0]
  expect moved.figure == found.figure
  expect moved.flags.map(flag => (flag.line, flag.ring))
    == found.flags.map(flag => (flag.line, flag.ring))
}

// Writes a session from where the knife really was. Each pass has a position for each ring.
fn session_of(divisions: Int, passes: [List<Int>]) -> Notebook {
  edges = List.filled_by(passes[0].size + 1, at => "{10 + 10 * at}")
  var text = header(dial: "{divisions} 1")
  text.add("mask m {edges.join(" ")}\nsession 2026-11-02\nexpect 0\n")
  for pass in passes {
    digits = pass.map(position => "{position.floor_mod(divisions)}")
    text.add("pass m outward {digits.join(" ")}\n")
  }

  notebook.parse(text)
}

// Returns the rings that the report marks as disputed, counting from 1.
fn disputed_rings(divisions: Int, passes: [List<Int>]) -> List<Int> {
  book = session_of(divisions, passes)
  page = report.text(book.mirror, findings(book), 8)
  rings = page.lines()
    .filter(line => line.ends_with("passes disagree"))
    .map(line => line.words().first()?.to_int() else panic("a row begins with its ring"))

  expect last_line(page).starts_with("Measure") == not rings.is_empty()
  rings
}

test "passes may differ by a quarter of a turn, and no more" {
  // Once they're lined up, these differ by 25 at ring 2. Rounding used to make that too much.
  expect disputed_rings(100, [[0, 3, 25], [0, 44, 32]]) == []
  expect disputed_rings(100, [[0, 3, 25], [0, 45, 32]]) == [2]

  // A hair over the limit still counts, on the finest dial.
  expect disputed_rings(100_000, [[0, 3, 25], [0, 37_503, 25]]) == []
  expect disputed_rings(100_000, [[0, 3, 25], [0, 37_504, 26]]) == [2]
}

// On a dial of 12 divisions, none of these is flagged, and passes often differ by exactly 3.
type Step = Int where -5 <= it <= 5
type RingCount = Int where 2 <= it <= 6

test "disputes are those that exact arithmetic finds" (
  rings: RingCount,
  first: [[Step; 5]; 2],
  others: List<[Step; 5]>,
) {
  all_steps = [first[0], first[1]] + others.first_items(2)
  passes = all_steps.map(steps => List.filled_by(rings, ring => steps[..ring].sum(each => each)))

  var expected = List<Int>()
  for ring in 0..rings {
    // Whole passes line up on their means. Multiplying by the ring count keeps those whole.
    lined_up = passes.map(pass => rings * pass[ring] - pass.sum()).sorted()
    if lined_up[passes.size - 1] - lined_up[0] > 3 * rings { expected.push(ring + 1) }
  }

  expect disputed_rings(12, passes) == expected
}

test "a pass that slips by a turn is disputed, wherever it slips" {
  (rings, slip) = (each(2..9), each(1..8))
  if slip < rings {
    // The step is 48 in the good passes and 52 in the bad one, which is then taken for -48.
    var passes =
      List.filled(each(1..4), List.filled_by(rings, at => if at < slip { 0 } else { 48 }))
    passes.push(List.filled_by(rings, at => if at < slip { 0 } else { 52 }))
    expect not disputed_rings(100, passes).is_empty()
  }
}

// A pass over a sphere with five rings. Any reading after its first may be half a turn out.
data TiedPass { way: Direction, is_tie: [Bool; 4] }

fn TiedPass.written(self) -> Text {
  "pass m {@way.name} 0 {@is_tie.map(is_tie => if is_tie { "50" } else { "0" }).join(" ")}\n"
}

// Returns whether each ring's reading is kept, from the center out.
fn TiedPass.kept(self) -> List<Bool> {
  @way.reorder(List.filled_by(5, at => at == 0 or not @is_tie[at - 1]))
}

test "a shape is trusted just when every step was kept in some pass" (
  pair: [TiedPass; 2],
  third: TiedPass?,
) {
  var passes: List<TiedPass> = [pair[0], pair[1]]
  if third is some(pass) { passes.push(pass) }

  // The drawn passes come between two sessions that are beyond doubt.
  start = "session 2026-11-02\nexpect 0\n"
  sound = "{start}pass m outward 0 0 0 0 0\n"
  book = notebook.parse(
    header() + """
      mask m 0 20 40 60 80 100
      {sound}{start}{passes.map(pass => pass.written()).join("")}{sound}
      """
  )

  found = findings(book)
  sections = report.text(book.mirror, found, 8).split_text("\nSession ")
  (section, advice) = (sections[2], last_line(sections[2]))
  expect section.count("Left out") == passes.sum(pass => pass.is_tie.count(is_tie => is_tie))

  used = passes.map(pass => pass.kept()).filter(row => row.count(is_kept => is_kept) >= 2)
  is_read = List.filled_by(5, ring => used.any(row => row[ring]))
  gaps = [0, 1, 2, 3].filter(ring => not used.any(row => row[ring] and row[ring + 1]))
  expect advice.starts_with("Measure") == not gaps.is_empty()
  expect section.contains("Since") == gaps.is_empty()
  expect sections[3].contains("Since session {if gaps.is_empty() { 2 } else { 1 }}:")
  if found[1].figure is none { return }

  unsure = gaps.filter(ring => is_read[ring] and is_read[ring + 1])
  for ring in 0..5 {
    is_unsure = unsure.has(ring - 1) or unsure.has(ring)
    expect section.lines()[4 + ring].ends_with("step unsure") == is_unsure
    if not gaps.is_empty() {
      expect advice.contains("{ring + 1}") == (is_unsure or not is_read[ring])
    }
  }
}

type Width = Int where 10 <= it <= 20
type Excess = Int where 0 <= it <= 100

// A parabola with a radius of 2000 mm, and `excess` nanometers of glass on it at each ring's edges.
data Glass { source: Source, widths: [Width; 4], excess: [Excess; 5], way: Direction }

fn Glass.edge(self, at: Int) -> Int { 20 + @widths[..at].sum() }

// Follows a ray to where it crosses the axis, so it shares none of the code's formulas.
fn Glass.focus(self, ring: Int) -> F64 {
  r = F64(@edge(ring) + @edge(ring + 1)) / 2.0
  z = r * r / 4000.0
  normal = (r / 2000.0 + F64(@excess[ring + 1] - @excess[ring]) * 1e-6 / F64(@widths[ring])).atan()
  incoming = if @source is :moving { normal } else { (r / (2000.0 - z)).atan() }
  z + r / (2.0 * normal - incoming).tan()
}

fn Glass.tested(self) -> Notebook {
  edges = List.filled_by(5, at => "{@edge(at)}")
  digits = List.filled_by(4, ring => "{(@focus(ring) * 5000.0).round().floor_mod(100_000.0)}")
  notebook.parse(
    header(source: @source, dial: "100000 20") + """
      mask m {edges.join(" ")}
      session 2026-11-02
      expect 100
      pass m {@way.name} {@way.reorder(digits).join(" ")}
      """
  )
}

// Returns each edge's height above the lowest, once the best parabola by area is taken out.
fn Glass.heights(self) -> List<F64> {
  squares = List.filled_by(5, at => F64(@edge(at)).powi(2))
  var n = 0.0, x = 0.0, y = 0.0, xx = 0.0, xy = 0.0
  for at, square in squares {
    area = squares[min(at + 1, 4)] - squares[max(at - 1, 0)]
    n += area
    x += area * square
    y += area * F64(@excess[at])
    xx += area * square * square
    xy += area * square * F64(@excess[at])
  }

  left =
    List.filled_by(5, at => F64(@excess[at]) - squares[at] * (n * xy - x * y) / (n * xx - x * x))
  lowest = left.min() else panic("there are five")
  left.map(height => height - lowest)
}

test "heights, slopes and advice are those of the glass" (glass: Glass, wave: Wave) {
  [finding] = findings(glass.tested()) else panic("there's one series")
  shape = finding.figure else panic("nothing is flagged")
  to_polish = match verdict.decide(shape, finding.assumes_parabola, wave) {
    :finished => List<Int>()
    :polish(rings) => rings
    :measure_again(_) | :add_expect_line => panic("nothing is in doubt")
  }

  heights = glass.heights()
  for at, ring in shape.rings {
    (inner, outer) = (heights[at], heights[at + 1])
    real = max(inner, outer)
    expect (shape.profile[at] - inner).abs() < 0.5 and (shape.profile[at + 1] - outer).abs() < 0.5
    expect (F64(ring.height()) - real).abs() < 1.0
    expect (ring.slope - (outer - inner) / F64(glass.widths[at])).abs() < 0.05

    // Heights are whole nanometers, so a ring that's within one of the goal may go either way.
    beyond_goal = real - 550.0 / 2.0 / F64(wave)
    if beyond_goal.abs() >= 1.0 { expect to_polish.has(at) == (beyond_goal > 0.0) }
  }
}

// Reads the advice as its owner would. For each of the four rings, it returns whether to polish
// the inner side, and whether to polish the outer side.
fn sides_to_polish(advice: Str) -> List<(Bool, Bool)> {
  var sides = List.filled(4, (false, false))
  if advice == "Every ring of this mask meets the goal." { return sides }
  for item in advice.trim_prefix("Polish ring").trim_prefix("s").trim_suffix(".").split(',') {
    (number, side) = item.trim().cut(' ')
    ring = number.to_int() else panic("each item begins with its ring")
    sides[ring - 1] = match side else "" {
      "" => (true, true)
      "(inner side)" => (true, false)
      "(outer side)" => (false, true)
      else => panic("a ring has no other sides")
    }
  }

  sides
}

test "the advice polishes all the glass that misses the goal, and none that meets it" (
  glass: Glass,
  wave: Wave,
) {
  book = glass.tested()
  found = findings(book)
  advice = last_line(report.text(book.mirror, found, wave))
  expect chart.svg(book.mirror, found, wave).contains(">{advice}</text>")

  heights = glass.heights()
  for at, (inner, outer) in sides_to_polish(advice) {
    for (is_polished, height) in [(inner, heights[at]), (outer, heights[at + 1])] {
      // Heights are whole nanometers, so an edge that's within one of the goal may go either way.
      beyond_goal = height - 550.0 / 2.0 / F64(wave)
      if beyond_goal.abs() >= 1.0 { expect is_polished == (beyond_goal > 0.0) }
    }
  }
}

// Four rings in any state. Small heights and spreads often fall near their limits.
type Height = Int where 0 <= it <= 80
type Eighths = Int where 0 <= it <= 4
data Zone { inner: Height, outer: Height, spread: Eighths?, has_unsure_step: Bool }

test "each ring's mark and color are its own" (zones: [Zone; 4], is_assumed: Bool, wave: Wave) {
  book = session_of(100, [[0, 0, 0, 0]])
  rings = zones.map(zone => figure.Ring {
    measured: zone.spread.map(eighths => figure.Measured {
      focus: 0.0,
      ideal: 0.0,
      spread: F64(eighths) / 8.0,
      readings: 2,
      has_unsure_step: zone.has_unsure_step,
    }),
    slope: 0.0,
    inner: zone.inner,
    outer: zone.outer,
  })

  shape = Figure { rings, profile: List.filled(5, 0.0), correction: 0.0 }
  finding = Finding { ..findings(book)[0], figure: shape, assumes_parabola: is_assumed }
  page = report.text(book.mirror, [finding], wave)
  picture = chart.svg(book.mirror, [finding], wave)
  (rows, polygons) = (page.lines(), picture.split_text("<polygon"))
  expect polygons.size == 5 and picture.contains(">{last_line(page)}</text>")

  for at, zone in zones {
    (mark, color) = match zone.spread {
      none => ("not measured", "#d9d9d9")
      some(eighths) if eighths > 2 => ("passes disagree", "#d9d9d9")
      some(_) if zone.has_unsure_step => ("step unsure", "#d9d9d9")
      some(_) if F64(max(zone.inner, zone.outer)) > 275.0 / F64(wave) => ("high", "#e08a3c")
      some(_) => ("", "#a9c7dd")
    }

    cells = rows[7 + at].words().list()
    expect cells[0] == "{at + 1}" and cells[7..].filter(cell => not cell.has('#')).join(" ") == mark
    expect polygons[at + 1].cut('>').0
      .contains("fill='{if is_assumed { "#d9d9d9" } else { color }}'")
    expect polygons[at + 1].contains(">{at + 1}</text>")
  }
}
