// Restores the whole turns that the dial's last digits leave out. Positions are in divisions.
import ./combine { Series }
import ./guide
import ./notebook { Dial, Divisions, Mirror, Pass, Percent, Reading, Session }

pub fn expected_correction(session: Session) -> Percent { session.expected_correction else 100 }

spec fn shows(position: Int, digits: Int, divisions: Int) -> Bool {
  (position - digits).floor_mod(divisions) == 0
}

// The position fits the digits, and any other that does is over a division farther from the guess.
spec fn is_most_plausible(position: Int, digits: Int, guess: Int, divisions: Int) -> Bool {
  shows(position, digits, divisions) and every other: Int {
    if other != position and shows(other, digits, divisions) {
      (other - guess).abs() > (position - guess).abs() + 1
    }
  }
}

// Whole turns make no difference to what the dial shows.
proof fn turns_are_hidden(digits: Int, divisions: Divisions) {
  claim every position: Int {
    shows(position, digits.floor_mod(divisions), divisions) == shows(position, digits, divisions)
  }
}

// Returns the position nearest to `guess` at which the dial shows `digits`. Returns none if the
// next nearest is just as near, to within the one division that the dial can show.
fn nearest_position(digits: Int, guess: Int, divisions: Divisions) -> Int? {
  claim every position: Int {
    (result is some(found) and found == position)
      == is_most_plausible(position, digits, guess, divisions)
  }

  claim every real: Int {
    if shows(real, digits, divisions) and 2 * (real - guess).abs() + 1 < divisions {
      result is some(found) and found == real
    }
  }

  ahead = (digits - guess).floor_mod(divisions)
  behind = divisions - ahead
  (above, below) = (guess + ahead, guess - behind)

  // No other position that fits the digits is as near as these two.
  prove shows(above, digits, divisions) and shows(below, digits, divisions)
  prove every other: Int {
    if shows(other, digits, divisions) { other >= above or other <= below }
  }

  if ahead + 1 < behind { return above }
  if behind + 1 < ahead { return below }

  none
}

// Returns what the dial would have shown if it had been set to 0 at the first reading.
fn zeroed(readings: [Reading], divisions: Divisions) -> List<Int> {
  claim result.size == readings.size
  claim every at, digits in result {
    shows(digits, readings[at].digits - readings[0].digits, divisions)
  }

  readings.map(reading => (reading.digits - readings[0].digits).floor_mod(divisions))
}

// Returns how far the knife should move between two places, to the nearest division. Rounding the
// two places instead could put the step a whole division out, which is enough to hide a tie.
fn expected_step(from: F64, to: F64) -> Int? {
  // The first rounding keeps float error from deciding which way a half goes.
  (to - from).round_to(6).round().to_int()
}

// The number and the position of the last reading that was kept.
spec fn last_kept(positions: [Int?]) -> (Int, Int) {
  claim 0 <= result.0 <= max(positions.size - 1, 0)

  if positions.size == 0 { return (0, 0) }
  last = positions.size - 1
  if positions[last] is some(position) { (last, position) } else { last_kept(positions[..last]) }
}

// Where the reading that follows these is expected.
spec fn guess_after(positions: [Int?], places: [F64]) -> Int {
  if positions.size >= places.size { return 0 }
  (from, start) = last_kept(positions)
  start + (expected_step(places[from], places[positions.size]) else 0)
}

// The knife could really have been at these positions, and no step to a short reading was near half
// a turn from the expected one.
spec fn is_gentle(real: [Int], digits: [Int], pins: [Int?], places: [F64], divisions: Int) -> Bool {
  real.size == digits.size == pins.size == places.size
    and real.size > 0
    and real[0] == (pins[0] else digits[0])
    and (every at in 0..real.size { shows(real[at], digits[at], divisions) })
    and every at in 1..real.size {
      step = expected_step(places[at - 1], places[at]) else 0
      if pins[at] is some(pin) {
        real[at] == pin
      } else {
        2 * (real[at] - real[at - 1] - step).abs() + 1 < divisions
      }
    }
}

spec fn is_gentle_both_ways(
  real: [Int],
  digits: [Int],
  pins: [Int?],
  places: [F64],
  divisions: Int,
) -> Bool {
  is_gentle(real, digits, pins, places, divisions)
    and is_gentle(real.reversed(), digits.reversed(), pins.reversed(), places.reversed(), divisions)
}

// Each guess starts from the last reading that was kept, so a flagged one can't mislead the rest.
// A reading with a pin is kept right there.
fn unwrap(digits: [Int], pins: [Int?], places: [F64], divisions: Divisions) -> List<Int?> {
  require digits.size == pins.size == places.size, digits.size > 0

  claim result.size == digits.size and result[0] == (pins[0] else digits[0])
  claim every at, position in result {
    if position is some(found) { position == pins[at] or shows(found, digits[at], divisions) }
  }

  claim every at in 1..digits.size {
    result[at]
      == (pins[at] else nearest_position(digits[at], guess_after(result[..at], places), divisions))
  }

  claim every real: [Int] {
    if is_gentle(real, digits, pins, places, divisions) {
      every at in 0..real.size { result[at] is some(found) and found == real[at] }
    }
  }

  var from = 0, start = pins[0] else digits[0]
  var positions: List<Int?> = [start]
  for at in 1..digits.size {
    invariant positions.size == at and positions[0] == (pins[0] else digits[0]) and 0 <= from < at
    invariant (from, start) == last_kept(positions)
    invariant every done in 1..at {
      positions[done]
        == (pins[done]
          else nearest_position(digits[done], guess_after(positions[..done], places), divisions))
    }

    invariant every real: [Int] {
      if is_gentle(real, digits, pins, places, divisions) {
        from == at - 1
          and start == real[at - 1]
          and every done in 0..at { positions[done] is some(found) and found == real[done] }
      }
    }

    step = expected_step(places[from], places[at])
      else panic("the notebook's ranges keep this in an Int")

    position = pins[at] else nearest_position(digits[at], start + step, divisions)
    if position is some(kept) {
      from = at
      start = kept
    }

    positions.push(position)
  }

  positions
}

// Counts from the last reading to the first. All the lists are still in the order taken.
fn unwrap_back(digits: [Int], pins: [Int?], places: [F64], divisions: Divisions) -> List<Int?> {
  unwrap(digits.reversed(), pins.reversed(), places.reversed(), divisions).reversed()
}

// Keeps a reading just when the count onward and the count back put it on the same turn.
fn unwrap_both_ways(
  digits: [Int],
  pins: [Int?],
  places: [F64],
  divisions: Divisions,
) -> List<Int?> {
  claim result.size == digits.size
  claim every at, position in result {
    if position is some(found) { position == pins[at] or shows(found, digits[at], divisions) }
  }

  claim every at, pin in pins {
    if pin is not none { result[at] == pin }
  }

  claim every at in 0..digits.size {
    forth = unwrap(digits, pins, places, divisions)[at]
    again =
      unwrap(digits.reversed(), pins.reversed(), places.reversed(), divisions)[digits.size - 1 - at]
    every position: Int {
      (result[at] is some(found) and found == position)
        == (forth is some(one) and again is some(other) and one == position == other)
    }
  }

  claim every real: [Int] {
    if is_gentle_both_ways(real, digits, pins, places, divisions) {
      every at in 0..real.size { result[at] is some(found) and found == real[at] }
    }
  }

  onward = unwrap(digits, pins, places, divisions)
  back = unwrap_back(digits, pins, places, divisions)
  List.filled_by(digits.size, at => if onward[at] == back[at] { onward[at] } else { none })
}

// Returns the position of each reading, in the order taken and counting from the first. A flagged
// reading has none. A pinned pass has no need of its series' guide.
pub fn restore(mirror: Mirror, dial: Dial, series_guide: [F64], pass: Pass) -> List<Int?> {
  spec places = pass.direction.reorder(copy series_guide)
  claim result.size == pass.readings.size and result[0] == 0

  // Whatever is kept fits the digits.
  claim every at, reading in pass.readings {
    if result[at] is some(found) {
      shows(found, reading.digits - pass.readings[0].digits, dial.divisions)
    }
  }

  // Full readings are never left out, and any two are just as far apart as they were written.
  claim every one, first in pass.readings {
    every other, second in pass.readings {
      if first.turns is some(from) and second.turns is some(to) {
        result[one] is some(start)
          and result[other] is some(end)
          and end - start == (to - from) * dial.divisions + second.digits - first.digits
      }
    }
  }

  // A pinned pass is counted both ways, by its own guide.
  claim if pass.is_pinned() {
    full = pass.pins(dial.divisions)
    own_places = pass.direction.reorder(guide.from_pins(mirror, pass.mask, pass.direction, full))
    result
      == unwrap_both_ways(zeroed(pass.readings, dial.divisions), full, own_places, dial.divisions)
  }

  // In a pass that isn't pinned, each later reading gets its most plausible position, and is
  // flagged just when it has none.
  claim if not pass.is_pinned() {
    every at in 1..pass.readings.size {
      every position: Int {
        (result[at] is some(found) and found == position) == is_most_plausible(
          position,
          pass.readings[at].digits - pass.readings[0].digits,
          guess_after(result[..at], places),
          dial.divisions,
        )
      }
    }
  }

  claim every real: [Int] {
    if not pass.is_pinned()
        and is_gentle(
          real,
          zeroed(pass.readings, dial.divisions),
          pass.pins(dial.divisions),
          places,
          dial.divisions,
        ) {
      every at in 0..real.size { result[at] is some(found) and found == real[at] }
    }
  }

  (from_first, pins) = (zeroed(pass.readings, dial.divisions), pass.pins(dial.divisions))
  prove every at, reading in pass.readings {
    every position: Int {
      every guess: Int {
        is_most_plausible(position, from_first[at], guess, dial.divisions) == is_most_plausible(
          position,
          reading.digits - pass.readings[0].digits,
          guess,
          dial.divisions,
        )
      }
    }
  } by {
    turns_are_hidden(reading.digits - pass.readings[0].digits, dial.divisions)
  }

  if pass.is_pinned() {
    own = guide.from_pins(mirror, pass.mask, pass.direction, pins)
    return unwrap_both_ways(from_first, pins, pass.direction.reorder(own), dial.divisions)
  }

  unwrap(from_first, pins, pass.direction.reorder(copy series_guide), dial.divisions)
}

// Returns each pass's positions, as `restore` gives them. Every command counts its turns here, so
// they all go by the same guide.
pub fn count(mirror: Mirror, dial: Dial, correction: Percent, series: Series) -> List<List<Int?>> {
  claim result.size == series.passes.size
  claim every at, pass in series.passes { result[at].size == pass.readings.size }
  claim every at, pass in series.passes {
    result[at] == restore(mirror, dial, guide.for_series(mirror, dial, correction, series), pass)
  }

  series_guide = guide.for_series(mirror, dial, correction, series)
  series.passes.map(pass => restore(mirror, dial, series_guide, pass))
}

// `moved` is the same pass with `offset` added to every reading, as the dial would show it. That
// carries into the turns of a full one.
pub spec fn is_offset(pass: Pass, moved: Pass, offset: Int, divisions: Int) -> Bool {
  moved.mask == pass.mask
    and moved.direction == pass.direction
    and moved.readings.size == pass.readings.size
    and every at in 0..pass.readings.size {
      sum = pass.readings[at].digits + offset
      moved.readings[at].digits == sum.floor_mod(divisions)
        and match (pass.readings[at].turns, moved.readings[at].turns) {
          (some(turns), some(carried)) => carried == turns + sum.floor_div(divisions)
          (none, none) => true
          else => false
        }
    }
}

pub proof fn offset_is_ignored(
  mirror: Mirror,
  dial: Dial,
  series_guide: [F64],
  pass: Pass,
  moved: Pass,
  offset: Int,
) {
  require is_offset(pass, moved, offset, dial.divisions)
  claim restore(mirror, dial, series_guide, moved) == restore(mirror, dial, series_guide, pass)
  claim moved.by_ring(restore(mirror, dial, series_guide, moved))
    == pass.by_ring(restore(mirror, dial, series_guide, pass))

  prove every at in 0..pass.readings.size {
    (moved.readings[at].digits - moved.readings[0].digits).floor_mod(dial.divisions)
      == (pass.readings[at].digits - pass.readings[0].digits).floor_mod(dial.divisions)
  }

  prove zeroed(moved.readings, dial.divisions) == zeroed(pass.readings, dial.divisions)

  offset_keeps_pins(pass, moved, offset, dial.divisions)
}

proof fn offset_keeps_pins(pass: Pass, moved: Pass, offset: Int, divisions: Divisions) {
  require is_offset(pass, moved, offset, divisions)
  claim moved.is_pinned() == pass.is_pinned() and moved.pins(divisions) == pass.pins(divisions)
}
