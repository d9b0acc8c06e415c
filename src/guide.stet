// Says where each ring is expected, so that its turns can be counted. Places are in divisions and
// from the center out. Only the steps between them matter.
import ./combine { Series }
import ./notebook { Dial, Direction, Divisions, Mask, Mirror, Pass, Percent }
import ./parabola

// Returns the places on a mirror with this much correction.
fn from_correction(mirror: Mirror, dial: Dial, correction: Percent, mask: Mask) -> List<F64> {
  claim result.size == mask.ring_count()

  List.filled_by(mask.ring_count(), ring => {
    parabola.focus(mirror, mask, ring) * F64(correction) / 100.0 / dial.step()
  })
}

// Returns a pinned pass's own guide. The pins are in the order taken.
pub fn from_pins(mirror: Mirror, mask: Mask, direction: Direction, pins: [Int?]) -> List<F64> {
  require pins.size == mask.ring_count(), pins[0] is not none, pins[pins.size - 1] is not none
  claim result.size == mask.ring_count()

  // A ring with a full reading is expected right there.
  claim every ring, pin in direction.reorder(copy pins) {
    if pin is some(position) { identical(result[ring], F64(position)) }
  }

  by_ring = direction.reorder(copy pins)
  var places = List<F64>()
  for ring, pin in by_ring {
    invariant places.size <= ring and (places.size == 0) == (ring == 0)
    invariant every done in 0..ring {
      if by_ring[done] is some(position) {
        done < places.size and identical(places[done], F64(position))
      }
    }

    end = F64(pin else continue)
    if places.last() is some(start) {
      // The rings since the last pin share out the way to this one as a parabola's foci do.
      from = places.size - 1
      (inner, outer) = (parabola.focus(mirror, mask, from), parabola.focus(mirror, mask, ring))
      for between in from + 1..ring {
        fraction = (parabola.focus(mirror, mask, between) - inner) / (outer - inner)
        places.push(start + fraction * (end - start))
      }
    }

    places.push(end)
  }

  places
}

fn own_guides(mirror: Mirror, dial: Dial, pinned: [Pass]) -> List<List<F64>> {
  pinned.map(pass => from_pins(mirror, pass.mask, pass.direction, pass.pins(dial.divisions)))
}

fn average(guides: [List<F64>], rings: Int) -> List<F64> {
  List.filled_by(rings, ring => guides.sum(places => places[ring]) / F64(guides.size))
}

// Returns the places that a series' unpinned passes go by. The correction is only a guess, so it's
// ignored if any pass is pinned.
pub fn for_series(mirror: Mirror, dial: Dial, correction: Percent, series: Series) -> List<F64> {
  claim result.size == series.mask.ring_count()
  claim if not series.passes.any(pass => pass.is_pinned()) {
    identical(result, from_correction(mirror, dial, correction, series.mask))
  }

  pinned = series.passes.filter(pass => pass.is_pinned())
  if pinned.is_empty() {
    return from_correction(mirror, dial, correction, series.mask)
  }

  average(own_guides(mirror, dial, pinned), series.mask.ring_count())
}

// The passes have their full readings at the same rings and equally far apart.
pub spec fn have_same_pins(passes: [Pass], others: [Pass], divisions: Divisions) -> Bool {
  others.size == passes.size and every at, pass in passes {
    others[at].mask == pass.mask
      and others[at].direction == pass.direction
      and others[at].is_pinned() == pass.is_pinned()
      and others[at].pins(divisions) == pass.pins(divisions)
  }
}

// No short reading sways a guide, and nor does a pass's zero.
pub proof fn only_pins_matter(
  mirror: Mirror,
  dial: Dial,
  correction: Percent,
  series: Series,
  other: Series,
) {
  require other.mask == series.mask, have_same_pins(series.passes, other.passes, dial.divisions)

  // The proof says nothing of a call that panics.
  require for_series(mirror, dial, correction, series) returns _
  require for_series(mirror, dial, correction, other) returns _

  claim identical(
    for_series(mirror, dial, correction, other),
    for_series(mirror, dial, correction, series),
  )

  same_pinned(series.passes, other.passes, dial.divisions)
  prove identical(
    own_guides(mirror, dial, other.passes.filter(pass => pass.is_pinned())),
    own_guides(mirror, dial, series.passes.filter(pass => pass.is_pinned())),
  )
}

pub proof fn same_pinned(passes: [Pass], others: [Pass], divisions: Divisions) {
  require have_same_pins(passes, others, divisions)
  claim have_same_pins(
    passes.filter(pass => pass.is_pinned()),
    others.filter(pass => pass.is_pinned()),
    divisions,
  )

  if passes.size > 0 {
    same_pinned(passes[..passes.size - 1], others[..passes.size - 1], divisions)
  }
}
