// Restores the whole turns that the dial's last digits leave out. Positions are in divisions.
import ./notebook { Dial, Digits, Direction, Divisions, Mask, Mirror, Pass, Percent, Session }
import ./parabola

pub fn expected_correction(session: Session) -> Percent { session.expected_correction else 100 }

spec fn shows(position: Int, digits: Int, divisions: Int) -> Bool {
  (position - digits).floor_mod(divisions) == 0
}

// The position fits the digits, and any other that does is over a division farther from the guess.
spec fn is_most_plausible(position: Int, digits: Int, guess: Int, divisions: Int) -> Bool {
  shows(position, digits, divisions) and every other: Int {
    if other != position and shows(other, digits, divisions) {
      (other - guess).abs() > (position - guess).abs() + 1
    }
  }
}

// Whole turns make no difference to what the dial shows.
proof fn turns_are_hidden(digits: Int, divisions: Divisions) {
  claim every position: Int {
    shows(position, digits.floor_mod(divisions), divisions) == shows(position, digits, divisions)
  }
}

// Returns the position nearest to `guess` at which the dial shows `digits`. Returns none if the
// next nearest is just as near, to within the one division that the dial can show.
fn nearest_position(digits: Int, guess: Int, divisions: Divisions) -> Int? {
  claim every position: Int {
    (result is some(found) and found == position)
      == is_most_plausible(position, digits, guess, divisions)
  }

  claim every real: Int {
    if shows(real, digits, divisions) and 2 * (real - guess).abs() + 1 < divisions {
      result is some(found) and found == real
    }
  }

  ahead = (digits - guess).floor_mod(divisions)
  behind = divisions - ahead
  (above, below) = (guess + ahead, guess - behind)

  // No other position that fits the digits is as near as these two.
  prove shows(above, digits, divisions) and shows(below, digits, divisions)
  prove every other: Int {
    if shows(other, digits, divisions) { other >= above or other <= below }
  }

  if ahead + 1 < behind { return above }
  if behind + 1 < ahead { return below }

  none
}

// Returns what the dial would have shown if it had been set to 0 at the first reading.
fn zeroed(readings: [Digits], divisions: Divisions) -> List<Int> {
  claim result.size == readings.size
  claim every at, digits in result { shows(digits, readings[at] - readings[0], divisions) }

  readings.map(digits => (digits - readings[0]).floor_mod(divisions))
}

// How far the last reading that was kept is from its expected place.
spec fn drift_after(kept: [Int?], expected: [Int], start: Int) -> Int {
  if kept.size == 0 or kept.size > expected.size { return start }
  last = kept.size - 1
  if kept[last] is some(position) {
    position - expected[last]
  } else {
    drift_after(kept[..last], expected, start)
  }
}

// The knife could really have been at these positions, and no step was near half a turn from the
// expected one.
spec fn is_gentle(real: [Int], digits: [Int], expected: [Int], divisions: Int) -> Bool {
  real.size == digits.size == expected.size
    and real.size > 0
    and real[0] == digits[0]
    and (every at in 0..real.size { shows(real[at], digits[at], divisions) })
    and every at in 1..real.size {
      2 * ((real[at] - real[at - 1]) - (expected[at] - expected[at - 1])).abs() + 1 < divisions
    }
}

// Each guess starts from the last reading that was kept, so a flagged one can't mislead the rest.
fn unwrap(digits: [Int], expected: [Int], divisions: Divisions) -> List<Int?> {
  require digits.size == expected.size > 0

  claim result.size == digits.size
  claim every at in 0..digits.size {
    result[at] == nearest_position(
      digits[at],
      expected[at] + drift_after(result[..at], expected, digits[0] - expected[0]),
      divisions,
    )
  }

  claim every real: [Int] {
    if is_gentle(real, digits, expected, divisions) {
      every at in 0..real.size { result[at] is some(found) and found == real[at] }
    }
  }

  var positions = List<Int?>(), drift = digits[0] - expected[0]
  for at, shown in digits {
    invariant positions.size == at
    invariant drift == drift_after(positions, expected, digits[0] - expected[0])
    invariant every done in 0..at {
      positions[done] == nearest_position(
        digits[done],
        expected[done] + drift_after(positions[..done], expected, digits[0] - expected[0]),
        divisions,
      )
    }

    invariant every real: [Int] {
      if is_gentle(real, digits, expected, divisions) {
        drift == real[max(at - 1, 0)] - expected[max(at - 1, 0)]
          and every done in 0..at { positions[done] is some(found) and found == real[done] }
      }
    }

    position = nearest_position(shown, expected[at] + drift, divisions)
    if position is some(kept) { drift = kept - expected[at] }
    positions.push(position)
  }

  positions
}

// Returns where each reading of a pass would be, on a mirror with this much correction.
fn expected_positions(
  mirror: Mirror,
  dial: Dial,
  correction: Percent,
  mask: Mask,
  direction: Direction,
) -> List<Int> {
  direction.reorder(List.filled_by(mask.ring_count(), ring => {
    focus = parabola.focus(mirror, mask, ring) * F64(correction) / 100.0
    (focus / dial.step()).round().to_int() else panic("the notebook's ranges keep this in an Int")
  }))
}

// Returns the position of each reading, in the order taken and counting from the first. A flagged
// reading has none.
pub fn restore(mirror: Mirror, dial: Dial, correction: Percent, pass: Pass) -> List<Int?> {
  spec steps = expected_positions(mirror, dial, correction, pass.mask, pass.direction)
  claim result.size == pass.readings.size and result[0] == 0

  // A reading gets its most plausible position, and is flagged just when it has none.
  claim every at, digits in pass.readings {
    every position: Int {
      (result[at] is some(found) and found == position) == is_most_plausible(
        position,
        digits - pass.readings[0],
        steps[at] + drift_after(result[..at], steps, -steps[0]),
        dial.divisions,
      )
    }
  }

  claim every real: [Int] {
    if is_gentle(real, zeroed(pass.readings, dial.divisions), steps, dial.divisions) {
      every at in 0..real.size { result[at] is some(found) and found == real[at] }
    }
  }

  expected = expected_positions(mirror, dial, correction, pass.mask, pass.direction)
  from_first = zeroed(pass.readings, dial.divisions)
  prove every at, digits in pass.readings {
    every position: Int {
      every guess: Int {
        is_most_plausible(position, from_first[at], guess, dial.divisions)
          == is_most_plausible(position, digits - pass.readings[0], guess, dial.divisions)
      }
    }
  } by {
    turns_are_hidden(digits - pass.readings[0], dial.divisions)
  }

  unwrap(from_first, expected, dial.divisions)
}

// Returns the same positions as `restore`, from the center out.
pub fn by_ring(mirror: Mirror, dial: Dial, correction: Percent, pass: Pass) -> List<Int?> {
  claim result.size == pass.readings.size
  claim every at, position in restore(mirror, dial, correction, pass) {
    result[pass.ring_at(at)] == position
  }

  pass.direction.reorder(restore(mirror, dial, correction, pass))
}

// `moved` is the same pass with `offset` added to every reading, as the dial would show it.
pub spec fn is_offset(pass: Pass, moved: Pass, offset: Int, divisions: Int) -> Bool {
  moved.mask == pass.mask
    and moved.direction == pass.direction
    and moved.readings.size == pass.readings.size
    and every at in 0..pass.readings.size {
      moved.readings[at] == (pass.readings[at] + offset).floor_mod(divisions)
    }
}

pub proof fn offset_is_ignored(
  mirror: Mirror,
  dial: Dial,
  correction: Percent,
  pass: Pass,
  moved: Pass,
  offset: Int,
) {
  require is_offset(pass, moved, offset, dial.divisions)
  claim restore(mirror, dial, correction, moved) == restore(mirror, dial, correction, pass)
  claim by_ring(mirror, dial, correction, moved) == by_ring(mirror, dial, correction, pass)

  prove every at in 0..pass.readings.size {
    (moved.readings[at] - moved.readings[0]).floor_mod(dial.divisions)
      == (pass.readings[at] - pass.readings[0]).floor_mod(dial.divisions)
  }

  prove zeroed(moved.readings, dial.divisions) == zeroed(pass.readings, dial.divisions)
}
