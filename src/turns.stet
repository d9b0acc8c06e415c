// Restores the whole turns that the dial's last digits leave out. Positions are in divisions.
import ./notebook { Dial, Digits, Direction, Divisions, Mask, Mirror, Pass, Percent, Session }
import ./parabola

pub fn expected_correction(session: Session) -> Percent { session.expected_correction else 100 }

spec fn shows(position: Int, digits: Int, divisions: Int) -> Bool {
  (position - digits).floor_mod(divisions) == 0
}

// The position fits the digits, and any other that does is over a division farther from the guess.
spec fn is_most_plausible(position: Int, digits: Int, guess: Int, divisions: Int) -> Bool {
  shows(position, digits, divisions) and every other: Int {
    if other != position and shows(other, digits, divisions) {
      (other - guess).abs() > (position - guess).abs() + 1
    }
  }
}

// Whole turns make no difference to what the dial shows.
proof fn turns_are_hidden(digits: Int, divisions: Divisions) {
  claim every position: Int {
    shows(position, digits.floor_mod(divisions), divisions) == shows(position, digits, divisions)
  }
}

// Returns the position nearest to `guess` at which the dial shows `digits`. Returns none if the
// next nearest is just as near, to within the one division that the dial can show.
fn nearest_position(digits: Int, guess: Int, divisions: Divisions) -> Int? {
  claim every position: Int {
    (result is some(found) and found == position)
      == is_most_plausible(position, digits, guess, divisions)
  }

  claim every real: Int {
    if shows(real, digits, divisions) and 2 * (real - guess).abs() + 1 < divisions {
      result is some(found) and found == real
    }
  }

  ahead = (digits - guess).floor_mod(divisions)
  behind = divisions - ahead
  (above, below) = (guess + ahead, guess - behind)

  // No other position that fits the digits is as near as these two.
  prove shows(above, digits, divisions) and shows(below, digits, divisions)
  prove every other: Int {
    if shows(other, digits, divisions) { other >= above or other <= below }
  }

  if ahead + 1 < behind { return above }
  if behind + 1 < ahead { return below }

  none
}

// Returns what the dial would have shown if it had been set to 0 at the first reading.
fn zeroed(readings: [Digits], divisions: Divisions) -> List<Int> {
  claim result.size == readings.size
  claim every at, digits in result { shows(digits, readings[at] - readings[0], divisions) }

  readings.map(digits => (digits - readings[0]).floor_mod(divisions))
}

// Returns how far the knife should move between two places, to the nearest division. Rounding the
// two places instead could put the step a whole division out, which is enough to hide a tie.
fn expected_step(from: F64, to: F64) -> Int? {
  // The first rounding keeps float error from deciding which way a half goes.
  (to - from).round_to(6).round().to_int()
}

// The number and the position of the last reading that was kept.
spec fn last_kept(positions: [Int?]) -> (Int, Int) {
  claim 0 <= result.0 <= max(positions.size - 1, 0)

  if positions.size == 0 { return (0, 0) }
  last = positions.size - 1
  if positions[last] is some(position) { (last, position) } else { last_kept(positions[..last]) }
}

// Where the reading that follows these is expected.
spec fn guess_after(positions: [Int?], places: [F64]) -> Int {
  if positions.size >= places.size { return 0 }
  (from, start) = last_kept(positions)
  start + (expected_step(places[from], places[positions.size]) else 0)
}

// The knife could really have been at these positions, and no step was near half a turn from the
// expected one.
spec fn is_gentle(real: [Int], digits: [Int], places: [F64], divisions: Int) -> Bool {
  real.size == digits.size == places.size
    and real.size > 0
    and real[0] == digits[0]
    and (every at in 0..real.size { shows(real[at], digits[at], divisions) })
    and every at in 1..real.size {
      step = expected_step(places[at - 1], places[at]) else 0
      2 * (real[at] - real[at - 1] - step).abs() + 1 < divisions
    }
}

// Each guess starts from the last reading that was kept, so a flagged one can't mislead the rest.
fn unwrap(digits: [Int], places: [F64], divisions: Divisions) -> List<Int?> {
  require digits.size == places.size > 0

  claim result.size == digits.size and result[0] == digits[0]
  claim every at in 1..digits.size {
    result[at] == nearest_position(digits[at], guess_after(result[..at], places), divisions)
  }

  claim every real: [Int] {
    if is_gentle(real, digits, places, divisions) {
      every at in 0..real.size { result[at] is some(found) and found == real[at] }
    }
  }

  var positions: List<Int?> = [digits[0]]
  var from = 0, start = digits[0]
  for at in 1..digits.size {
    invariant positions.size == at and positions[0] == digits[0] and 0 <= from < at
    invariant (from, start) == last_kept(positions)
    invariant every done in 1..at {
      positions[done]
        == nearest_position(digits[done], guess_after(positions[..done], places), divisions)
    }

    invariant every real: [Int] {
      if is_gentle(real, digits, places, divisions) {
        from == at - 1
          and start == real[at - 1]
          and every done in 0..at { positions[done] is some(found) and found == real[done] }
      }
    }

    step = expected_step(places[from], places[at])
      else panic("the notebook's ranges keep this in an Int")

    position = nearest_position(digits[at], start + step, divisions)
    if position is some(kept) {
      from = at
      start = kept
    }

    positions.push(position)
  }

  positions
}

// Returns where each reading of a pass would be, on a mirror with this much correction.
fn expected_places(
  mirror: Mirror,
  dial: Dial,
  correction: Percent,
  mask: Mask,
  direction: Direction,
) -> List<F64> {
  direction.reorder(List.filled_by(mask.ring_count(), ring => {
    parabola.focus(mirror, mask, ring) * F64(correction) / 100.0 / dial.step()
  }))
}

// Returns the position of each reading, in the order taken and counting from the first. A flagged
// reading has none.
pub fn restore(mirror: Mirror, dial: Dial, correction: Percent, pass: Pass) -> List<Int?> {
  spec places = expected_places(mirror, dial, correction, pass.mask, pass.direction)
  claim result.size == pass.readings.size and result[0] == 0

  // Each later reading gets its most plausible position, and is flagged just when it has none.
  claim every at in 1..pass.readings.size {
    every position: Int {
      (result[at] is some(found) and found == position) == is_most_plausible(
        position,
        pass.readings[at] - pass.readings[0],
        guess_after(result[..at], places),
        dial.divisions,
      )
    }
  }

  claim every real: [Int] {
    if is_gentle(real, zeroed(pass.readings, dial.divisions), places, dial.divisions) {
      every at in 0..real.size { result[at] is some(found) and found == real[at] }
    }
  }

  expected = expected_places(mirror, dial, correction, pass.mask, pass.direction)
  from_first = zeroed(pass.readings, dial.divisions)
  prove every at, digits in pass.readings {
    every position: Int {
      every guess: Int {
        is_most_plausible(position, from_first[at], guess, dial.divisions)
          == is_most_plausible(position, digits - pass.readings[0], guess, dial.divisions)
      }
    }
  } by {
    turns_are_hidden(digits - pass.readings[0], dial.divisions)
  }

  unwrap(from_first, expected, dial.divisions)
}

// Returns the same positions as `restore`, from the center out.
pub fn by_ring(mirror: Mirror, dial: Dial, correction: Percent, pass: Pass) -> List<Int?> {
  claim result.size == pass.readings.size
  claim every at, position in restore(mirror, dial, correction, pass) {
    result[pass.ring_at(at)] == position
  }

  pass.direction.reorder(restore(mirror, dial, correction, pass))
}

// `moved` is the same pass with `offset` added to every reading, as the dial would show it.
pub spec fn is_offset(pass: Pass, moved: Pass, offset: Int, divisions: Int) -> Bool {
  moved.mask == pass.mask
    and moved.direction == pass.direction
    and moved.readings.size == pass.readings.size
    and every at in 0..pass.readings.size {
      moved.readings[at] == (pass.readings[at] + offset).floor_mod(divisions)
    }
}

pub proof fn offset_is_ignored(
  mirror: Mirror,
  dial: Dial,
  correction: Percent,
  pass: Pass,
  moved: Pass,
  offset: Int,
) {
  require is_offset(pass, moved, offset, dial.divisions)
  claim restore(mirror, dial, correction, moved) == restore(mirror, dial, correction, pass)
  claim by_ring(mirror, dial, correction, moved) == by_ring(mirror, dial, correction, pass)

  prove every at in 0..pass.readings.size {
    (moved.readings[at] - moved.readings[0]).floor_mod(dial.divisions)
      == (pass.readings[at] - pass.readings[0]).floor_mod(dial.divisions)
  }

  prove zeroed(moved.readings, dial.divisions) == zeroed(pass.readings, dial.divisions)
}
