// Restores the whole turns that the dial's last digits leave out. Positions are in divisions.
import ./notebook { Dial, Digits, Divisions, Mirror, Pass, Percent, Session }
import ./parabola

pub fn expected_correction(session: Session) -> Percent { session.expected_correction else 100 }

// Returns the position nearest to `guess` at which the dial shows `digits`. Returns none if the
// next nearest is just as near, to within the one division that the dial can show.
fn nearest_position(digits: Int, guess: Int, divisions: Divisions) -> Int? {
  ahead = (digits - guess).floor_mod(divisions)
  behind = divisions - ahead
  if ahead + 1 < behind { return guess + ahead }
  if behind + 1 < ahead { return guess - behind }
  none
}

// Returns what the dial would have shown if it had been set to 0 at the first reading.
fn zeroed(readings: [Digits], divisions: Divisions) -> List<Int> {
  readings.map(digits => (digits - readings[0]).floor_mod(divisions))
}

// Each guess starts from the last reading that was kept, so a flagged one can't mislead the rest.
fn unwrap(digits: [Int], expected: [Int], divisions: Divisions) -> List<Int?> {
  require digits.size == expected.size > 0

  var positions = List<Int?>(), drift = digits[0] - expected[0]
  for at, shown in digits {
    position = nearest_position(shown, expected[at] + drift, divisions)
    if position is some(kept) { drift = kept - expected[at] }
    positions.push(position)
  }

  positions
}

// Returns where each of the pass's readings would be on a mirror with this much correction.
fn expected_positions(mirror: Mirror, dial: Dial, correction: Percent, pass: Pass) -> List<Int> {
  List.filled_by(pass.readings.size, at => {
    focus = parabola.focus(mirror, pass.mask, pass.ring_at(at)) * F64(correction) / 100.0
    (focus / dial.step()).round().to_int() else panic("the notebook's ranges keep this in an Int")
  })
}

// Returns the position of each reading, in the order taken and counting from the first. A flagged
// reading has none.
pub fn restore(mirror: Mirror, dial: Dial, correction: Percent, pass: Pass) -> List<Int?> {
  expected = expected_positions(mirror, dial, correction, pass)
  unwrap(zeroed(pass.readings, dial.divisions), expected, dial.divisions)
}

// Returns the same positions as `restore`, from the center out.
pub fn by_ring(mirror: Mirror, dial: Dial, correction: Percent, pass: Pass) -> List<Int?> {
  positions = restore(mirror, dial, correction, pass)
  match pass.direction {
    :outward => positions
    :inward => positions.reversed()
  }
}
