// Says where each ring is expected, so that its turns can be counted. Places are in divisions and
// from the center out. Only the steps between them matter.
import ./notebook { Dial, Direction, Mask, Mirror, Percent }
import ./parabola

// Returns the places on a mirror with this much correction.
pub fn from_correction(mirror: Mirror, dial: Dial, correction: Percent, mask: Mask) -> List<F64> {
  claim result.size == mask.ring_count()

  List.filled_by(mask.ring_count(), ring => {
    parabola.focus(mirror, mask, ring) * F64(correction) / 100.0 / dial.step()
  })
}

// Returns a pinned pass's own guide. The pins are in the order taken.
pub fn from_pins(mirror: Mirror, mask: Mask, direction: Direction, pins: [Int?]) -> List<F64> {
  require pins.size == mask.ring_count(), pins[0] is not none, pins[pins.size - 1] is not none
  claim result.size == mask.ring_count()

  var places = List<F64>()
  for ring, pin in direction.reorder(copy pins) {
    end = F64(pin else continue)
    if places.last() is some(start) {
      // The rings since the last pin share out the way to this one as a parabola's foci do.
      from = places.size - 1
      (inner, outer) = (parabola.focus(mirror, mask, from), parabola.focus(mirror, mask, ring))
      for between in from + 1..ring {
        fraction = (parabola.focus(mirror, mask, between) - inner) / (outer - inner)
        places.push(start + fraction * (end - start))
      }
    }

    places.push(end)
  }

  places
}
