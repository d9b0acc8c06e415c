test "the dial passes zero in both directions" {
  expect unwrap([0, 40, 80, 20, 90], [0, 0, 0, 0, 0], 100) == [0, 40, 80, 120, 90]
  expect unwrap([0, 60, 20, 80], [0, 0, 0, 0], 100) == [0, -40, -80, -120]
}

test "a step of several turns is found from the expected one" {
  expect unwrap([0, 35, 90], [10, 250, 600], 100) == [0, 235, 590]
}

test "a tie is left out, and the next reading counts from the last one kept" {
  expect unwrap([0, 10, 60, 20], [0, 0, 0, 0], 100) == [0, 10, none, 20]
  expect unwrap([0, 49, 0, 51], [0, 0, 0, 0], 100) == [0, 49, 0, -49]
  expect unwrap([0, 12, 13, 11], [0, 0, 0, 0], 25) == [0, none, none, 11]
}

type SmallDial = Int where 2 <= it <= 12

test "it agrees with trying every turn count" (digits: u8, guess: i8, divisions: SmallDial) {
  var positions = List.filled_by(601, turns => Int(digits) + (turns - 300) * divisions)
  positions.sort_by(position => (position - guess).abs())
  is_tie = (positions[1] - guess).abs() - (positions[0] - guess).abs() <= 1
  expect nearest_position(digits, guess, divisions) == if is_tie { none } else { positions[0] }
}

type Surprise = Int where -49 <= it <= 49

test "real positions come back" (start: i32, steps: List<(i16, Surprise)>) {
  var real: List<Int> = [start], expected: List<Int> = [0]
  for at, (step, surprise) in steps {
    expected.push(expected[at] + step)
    real.push(real[at] + step + surprise)
  }

  var readings = List<Digits>()
  for position in real { readings.push(position.floor_mod(100)) }
  expect unwrap(zeroed(readings, 100), expected, 100) == real.map(each => some(each - start))
}
