// Says where each ring is expected, so that its turns can be counted. Places are in divisions and
// from the center out. Only the steps between them matter.
import ./combine { Series }
import ./notebook { Dial, Direction, Mask, Mirror, Pass, Percent }
import ./parabola

// Returns the places on a mirror with this much correction.
fn from_correction(mirror: Mirror, dial: Dial, correction: Percent, mask: Mask) -> List<F64> {
  claim result.size == mask.ring_count()

  List.filled_by(mask.ring_count(), ring => {
    parabola.focus(mirror, mask, ring) * F64(correction) / 100.0 / dial.step()
  })
}

// Returns a pinned pass's own guide. The pins are in the order taken.
pub fn from_pins(mirror: Mirror, mask: Mask, direction: Direction, pins: [Int?]) -> List<F64> {
  require pins.size == mask.ring_count(), pins[0] is not none, pins[pins.size - 1] is not none
  claim result.size == mask.ring_count()

  var places = List<F64>()
  for ring, pin in direction.reorder(copy pins) {
    end = F64(pin else continue)
    if places.last() is some(start) {
      // The rings since the last pin share out the way to this one as a parabola's foci do.
      from = places.size - 1
      (inner, outer) = (parabola.focus(mirror, mask, from), parabola.focus(mirror, mask, ring))
      for between in from + 1..ring {
        fraction = (parabola.focus(mirror, mask, between) - inner) / (outer - inner)
        places.push(start + fraction * (end - start))
      }
    }

    places.push(end)
  }

  places
}

// Returns the guide of each pass that's pinned.
fn own_guides(mirror: Mirror, dial: Dial, passes: [Pass]) -> List<List<F64>> {
  passes.filter_map(pass => {
    if not pass.is_pinned() { return none }
    some(from_pins(mirror, pass.mask, pass.direction, pass.pins(dial.divisions)))
  })
}

fn average(guides: [List<F64>], rings: Int) -> List<F64> {
  List.filled_by(rings, ring => guides.sum(places => places[ring]) / F64(guides.size))
}

// Returns the places that a series' unpinned passes go by. The correction is only a guess, so it's
// ignored if any pass is pinned.
pub fn for_series(mirror: Mirror, dial: Dial, correction: Percent, series: Series) -> List<F64> {
  claim result.size == series.mask.ring_count()

  if not series.is_pinned() {
    return from_correction(mirror, dial, correction, series.mask)
  }

  average(own_guides(mirror, dial, series.passes), series.mask.ring_count())
}
