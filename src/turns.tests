import ./combine
import ./helpers { short_readings }
import ./notebook { Digits, Direction, Mask, Source }

fn unwrap_short(digits: [Int], places: [F64], divisions: Divisions) -> List<Int?> {
  unwrap(digits, List<Int?>.filled(digits.size, none), places, divisions)
}

test "the dial passes zero in both directions" {
  expect unwrap_short([0, 40, 80, 20, 90], [0.0; 5], 100) == [0, 40, 80, 120, 90]
  expect unwrap_short([0, 60, 20, 80], [0.0; 4], 100) == [0, -40, -80, -120]
}

test "a step of several turns is found from the expected one" {
  expect unwrap_short([0, 35, 90], [10.0, 250.0, 600.0], 100) == [0, 235, 590]
}

test "a tie is left out, and the next reading counts from the last one kept" {
  expect unwrap_short([0, 10, 60, 20], [0.0; 4], 100) == [0, 10, none, 20]
  expect unwrap_short([0, 49, 0, 51], [0.0; 4], 100) == [0, 49, 0, -49]
  expect unwrap_short([0, 12, 13, 11], [0.0; 4], 25) == [0, none, none, 11]
}

test "a pin is believed, and the count goes on from it" {
  expect unwrap([0, 50, 60, 50], [0, 350, none, -50], [0.0; 4], 100) == [0, 350, 360, -50]
}

test "a reading between pins is kept just when both counts keep it on the same turn" {
  pins: List<Int?> = [0, none, none, 0]
  expect unwrap_both_ways([0, 30, 90, 0], pins, [0.0; 4], 100) == [0, 30, -10, 0]

  // Onward these are 30 and 60, and back they're -70 and -40.
  expect unwrap_both_ways([0, 30, 60, 0], pins, [0.0; 4], 100) == [0, none, none, 0]

  // Only the count back has a tie, at 50. It goes on from the pin, and not from the other's 50.
  expect unwrap_both_ways([0, 20, 50, 0], pins, [0.0; 4], 100) == [0, 20, none, 0]
}

test "half a division of an expected step rounds away from zero, whatever the float error" {
  place = each(28.599999999999, 28.6, 28.600000000001)
  expect expected_step(0.1, place) == 29 and expected_step(place, 0.1) == -29
}

type SmallDial = Int where 2 <= it <= 12

test "it agrees with trying every turn count" (digits: u8, guess: i8, divisions: SmallDial) {
  var positions = List.filled_by(601, turns => Int(digits) + (turns - 300) * divisions)
  positions.sort_by(position => (position - guess).abs())
  is_tie = (positions[1] - guess).abs() - (positions[0] - guess).abs() <= 1
  expect nearest_position(digits, guess, divisions) == if is_tie { none } else { positions[0] }
}

type Surprise = Int where -49 <= it <= 49

test "real positions come back" (start: i32, steps: List<(i16, Surprise)>) {
  var real: List<Int> = [start], expected: List<F64> = [0.0]
  for at, (step, surprise) in steps {
    expected.push(expected[at] + F64(step))
    real.push(real[at] + step + surprise)
  }

  var readings = List<Digits>()
  for position in real { readings.push(position.floor_mod(100)) }
  expect unwrap_short(zeroed(short_readings(readings), 100), expected, 100)
    == real.map(each => some(each - start))
}

type Radius = Int where 500 <= it <= 5000
type Width = Int where 1 <= it <= 25
type CoarseDial = Int where 2 <= it <= 30

// Returns where a ring should focus, as an exact count of parts. A division is 0.01 mm, and has
// 32 * radius^3 parts. `span` is the sum of the ring's two edges.
fn exact_place(source: Source, radius: Int, correction: Int, span: Int) -> Int {
  correction * match source {
    :moving => 4 * radius.pow(2) * span.pow(2)
    :fixed => 8 * radius.pow(2) * span.pow(2) + span.pow(4)
  }
}

// This rounds nothing, so it notices if the code's rounding hides a tie or makes one up.
test "ties are those that exact arithmetic finds" (
  source: Source,
  radius: Radius,
  correction: Percent,
  divisions: CoarseDial,
  direction: Direction,
  widths: [Width; 4],
  drawn: [u8; 4],
) {
  edges = List.filled_by(5, at => widths[..at].sum())
  var readings = List<Digits>()
  for digits in drawn { readings.push(Int(digits) % divisions) }

  mirror = Mirror { name: "M", diameter: 200, radius: notebook.Length(radius), source }
  dial = Dial { divisions, turn: notebook.Millimeters(divisions).div(100, :half_even) }
  mask = Mask { name: "m", edges: edges.map(edge => notebook.Length(edge)) }
  pass = Pass { line: 1, mask, direction, readings: short_readings(readings) }
  positions = count(mirror, dial, correction, combine.with_mask([pass], mask))[0]

  division = 32 * radius.pow(3)
  places = direction.reorder(List.filled_by(4, ring => {
    exact_place(source, radius, correction, edges[ring] + edges[ring + 1])
  }))

  // The expected step is only worked out to a millionth of a division.
  slack = division / 1_000_000
  var drift = -places[0]
  for at in 1..4 {
    guess = places[at] + drift
    digits = readings[at] - readings[0]
    below = digits + (guess - digits * division).floor_div(divisions * division) * divisions
    above = below + divisions

    // This is how much nearer the lower of the two is than the upper.
    lead = (above * division - guess) - (guess - below * division)
    if positions[at] is some(position) {
      expect lead.abs() >= division - slack and position == if lead > 0 { below } else { above }
      drift = position * division - places[at]
    } else {
      // On an odd dial, half a turn lies between two marks, and both of them count as a tie.
      expect lead.abs() <= (1 + divisions % 2) * division + slack
    }
  }
}
