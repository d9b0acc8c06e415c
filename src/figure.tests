import ./helpers { short_readings }
import ./notebook { Digits, Direction, Pass, Percent, Source }
import ./turns

const mirror = Mirror { name: "Test", diameter: 200, radius: 2000, source: :moving }
const dial = Dial { divisions: 100, turn: 1 }

// A parabola's rings focus at 10, 40, 90 and 160 divisions.
const mask = Mask { name: "m", edges: [10, 30, 50, 70, 90] }

fn measure_passes(glass: Mirror, scale: Dial, correction: Percent, passes: [Pass]) -> Figure? {
  series = combine.by_mask(passes)[0]
  measure(glass, scale, series, turns.count(glass, scale, correction, series))
}

fn figure_of(correction: Percent, passes: [(Direction, [Digits; 4])]) -> Figure? {
  all = passes.map(((direction, digits)) => Pass {
    line: 1,
    mask,
    direction,
    readings: short_readings(digits),
  })

  measure_passes(mirror, dial, correction, all)
}

test "a parabola is level" {
  figure = figure_of(100, [(:outward, [10, 40, 90, 60]), (:inward, [65, 95, 45, 15])])
    else panic("it's measured")
  expect figure.peak() == 0 and figure.correction.to_fixed(3) == "100.000"
}

test "a sphere is high at the center and the edge, by the textbook amount" {
  fine = Mask { name: "fine", edges: List.filled_by(101, at => notebook.Length(at)) }
  pass = Pass { line: 1, mask: fine, direction: :inward, readings: short_readings([7; 100]) }
  sphere = Mirror { ..mirror, source: each(Source.all) }
  figure = measure_passes(sphere, dial, 0, [pass]) else panic("it's measured")

  // That's r^4 / 32R^3, with the lowest glass 70.7% of the way out.
  expect (figure.peak() - 391).abs() <= 1
  expect figure.profile.find(0.0) == 71
    and figure.profile[0] > 389.0
    and figure.profile[100] > 389.0
  expect figure.rings[30].slope < 0.0 and figure.rings[90].slope > 0.0
  expect figure.correction.abs() < 1e-9
}

// This starts from the glass and traces its normals, so it doesn't share the code's formulas.
test "a raised zone is found where it is, and as high as it is" {
  bump = 100e-6
  var readings = List<Digits>()
  for ring in 0..50 {
    r = 2.0 * F64(ring) + 1.0
    excess = bump * (-((r - 60.0) / 8.0).powi(2)).exp()
    slope = r / 2000.0 - excess * 2.0 * (r - 60.0) / 64.0
    crossing = r * r / 4000.0 + excess + r / slope
    readings.push((crossing * 1000.0).round().to_int()?.floor_mod(1000) else panic("it's small"))
  }

  fine = Mask { name: "fine", edges: List.filled_by(51, at => notebook.Length(2 * at)) }
  pass = Pass { line: 1, mask: fine, direction: :outward, readings: short_readings(readings) }
  figure = measure_passes(mirror, Dial { divisions: 1000, turn: 1 }, 100, [pass])
    else panic("it's measured")
  expect figure.profile.find_max_by(height => height) == 30
  expect (figure.profile[30] - (figure.profile[20] + figure.profile[40]) / 2.0 - 100.0).abs() < 2.0
}

test "a flagged reading doesn't reach the shape" {
  good: (Direction, [Digits; 4]) = (:outward, [10, 40, 90, 60])
  figure = figure_of(100, [good, (:outward, [10, 90, 90, 60])]) else panic("it's measured")
  expect figure.peak() == 0
  expect figure.rings.map(ring => ring.measured?.readings else 0) == [2, 1, 2, 2]
}

test "the profile crosses an unmeasured ring" {
  var digits: [Digits; 4] = [10, 40, 90, 60]
  flagged = each(1..4)
  digits[flagged] = (digits[flagged] + 50) % 100
  figure = figure_of(100, [(:outward, digits)]) else panic("three rings are measured")
  expect figure.peak() == 0 and figure.rings.find_where(ring => ring.measured is none) == flagged
}

test "an unmeasured ring takes after its neighbors" {
  // The first has errors of 0, 10, 20 and 30 divisions, and the second of 0, 10, 10 and 10.
  (whole, gapped): ([Digits; 4], [Digits; 4]) =
    each(([10, 50, 10, 90], [10, 90, 40, 90]), ([10, 50, 0, 70], [10, 50, 50, 20]))

  full = figure_of(100, [(:outward, whole)]) else panic("it's measured")
  bridged = figure_of(100, [(:outward, gapped)]) else panic("two rings are measured")
  expect bridged.rings.count(ring => ring.measured is none) == 2
  expect full.peak() > 0
  expect bridged.profile.map(height => height.to_fixed(3))
    == full.profile.map(height => height.to_fixed(3))
}

test "if the innermost ring is unmeasured, the next stands in for it" {
  // The errors are 0, 0, 0 and 20 divisions.
  full = figure_of(100, [(:inward, [80, 90, 40, 10])]) else panic("it's measured")
  bridged = figure_of(100, [(:inward, [80, 90, 40, 60])]) else panic("three rings are measured")
  expect bridged.rings.map(ring => ring.measured?.ideal.to_fixed(2) else "?").join(" ")
    == "? 0.00 0.50 1.20"
  expect bridged.profile.map(height => height.to_fixed(3))
    == full.profile.map(height => height.to_fixed(3))
}

test "there's no shape if only one reading is left" {
  expect figure_of(100, [(:outward, [10, 90, 40, 10])]) is none
}

type Reading = Int where 0 <= it < 100

test "an offset never changes the shape" (
  first: (Direction, [Reading; 4]),
  others: List<(Direction, [Reading; 4])>,
  offset: i16,
  correction: Percent,
) {
  var plain = List<(Direction, [Digits; 4])>(), moved = List<(Direction, [Digits; 4])>()
  for (direction, readings) in List.filled(1, first) + others {
    var digits: [Digits; 4] = [0; 4], shifted: [Digits; 4] = [0; 4]
    for at, reading in readings {
      digits[at] = reading
      shifted[at] = (reading + offset).floor_mod(100)
    }

    plain.push((direction, digits))
    moved.push((direction, shifted))
  }

  expect figure_of(correction, plain) == figure_of(correction, moved)
}
