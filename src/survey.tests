// These tests start from the glass, so they know what ought to be found.
import ./books { header }
import ./glass { Glass }
import ./notebook { Direction }
import ./verdict { Wave }

// A 300 mm f/5 with an inch micrometer. A parabola's steps are nearly two turns each.
const f5_opening = header(diameter: 300, radius: 3000, source: :fixed, dial: "25 0.635")
  + "mask m 0 57 80 98 113 127 139 150\nsession 2027-01-04\n"

const f5_middles = [28.5, 68.5, 89.0, 105.5, 120.0, 133.0, 144.5]

type Scatter = Int where -2 <= it <= 2
type Zero = Int where -20_000 <= it <= 20_000
type Written = short | ends | whole

data Sweep { way: Direction, zero: Zero, scatter: [Scatter; 7] }

// `glass` is where each ring really focuses, in divisions.
fn Sweep.written(self, glass: [Int], how: Written) -> Text {
  words = List.filled_by(7, ring => {
    position = @zero + glass[ring] + @scatter[ring]
    is_full = how is :whole or (how is :ends and ring is 0 | 6)
    turns: Text = if is_full { "{position.floor_div(25)}:" } else { "" }
    "{turns}{position.floor_mod(25)}"
  })

  "pass m {@way.name} {@way.reorder(words).join(" ")}\n"
}

fn f5_findings(glass: [Int], sweeps: [(Sweep, Written)], guess: Percent? = none) -> List<Finding> {
  var text = f5_opening + sweeps.map(((sweep, how)) => sweep.written(glass, how)).join("")
  if guess is some(percent) { text.add("expect {percent}\n") }
  findings(notebook.parse(text))
}

// Expects the shape that there'd be if every reading had been written in full.
fn expect_real_shape(glass: [Int], sweeps: [(Sweep, Written)], guess: Percent?) {
  found = f5_findings(glass, sweeps, guess)[0]
  real = f5_findings(glass, sweeps.map(((sweep, _)) => (sweep, Written.whole)))[0]
  expect found.flags.is_empty() and not found.assumes_parabola
  expect found.figure is not none and found.figure == real.figure
}

test "pinned ends give a smooth mirror's real shape, whatever my guess" (
  correction: Percent,
  guess: Percent?,
  before: Sweep,
  pinned: Sweep,
  after: List<(Sweep, Written)>,
) {
  glass = f5_middles.map(r => {
    (r * r / 3000.0 * F64(correction) / 2.54).round().to_int() else panic("it's small")
  })

  sweeps = [(before, Written.short), (pinned, Written.ends)] + after.first_items(3)
  expect_real_shape(glass, sweeps, guess)
}

test "one whole pass in full gives a lumpy mirror's real shape" (
  lumps: [i8; 7],
  guess: Percent?,
  before: Sweep,
  whole: Sweep,
  after: Sweep,
) {
  sweeps = [(before, Written.short), (whole, Written.whole), (after, Written.short)]
  expect_real_shape(lumps.map(lump => Int(lump)), sweeps, guess)
}

test "with a pinned pass, neither offsets nor a guess change what's found" (
  lumps: [i8; 7],
  guess: Percent,
  pinned: Sweep,
  others: List<(Sweep, Written)>,
) {
  glass = lumps.map(lump => Int(lump))
  sweeps = others.first_items(3) + [(pinned, Written.ends)]
  found = f5_findings(glass, sweeps)[0]
  expect f5_findings(glass, sweeps, guess)[0] == found

  moved = f5_findings(glass, sweeps.map(((sweep, how)) => (Sweep { ..sweep, zero: 0 }, how)))[0]
  expect moved.figure == found.figure
  expect moved.flags.map(flag => (flag.line, flag.ring))
    == found.flags.map(flag => (flag.line, flag.ring))
}

test "heights, slopes and advice are those of the glass" (glass: Glass, wave: Wave) {
  [finding] = findings(glass.tested()) else panic("there's one series")
  shape = finding.figure else panic("nothing is flagged")
  to_polish = match verdict.decide(shape, finding.assumes_parabola, wave) {
    :finished => List<Int>()
    :polish(rings) => rings
    :measure_again(_) | :add_expect_line => panic("nothing is in doubt")
  }

  heights = glass.heights()
  for at, ring in shape.rings {
    (inner, outer) = (heights[at], heights[at + 1])
    real = max(inner, outer)
    expect (shape.profile[at] - inner).abs() < 0.5 and (shape.profile[at + 1] - outer).abs() < 0.5
    expect (F64(ring.height()) - real).abs() < 1.0
    expect (ring.slope - (outer - inner) / F64(glass.widths[at])).abs() < 0.05

    // Heights are whole nanometers, so a ring that's within one of the goal may go either way.
    beyond_goal = real - 550.0 / 2.0 / F64(wave)
    if beyond_goal.abs() >= 1.0 { expect to_polish.has(at) == (beyond_goal > 0.0) }
  }
}
