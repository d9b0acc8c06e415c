// Decides which rings still need polishing.
import ./figure { Figure, Ring }

// The goal is a wavefront that's right to within 1/Wave of a wave of green light.
pub type Wave = Int where 1 <= it <= 275

pub const wavelength_nm = 550

// Returns the height that a ring may have, in nanometers. Reflection doubles a fault in the glass.
pub fn allowance(wave: Wave) -> Int { wavelength_nm / (2 * wave) }

pub fn is_high(ring: Ring, wave: Wave) -> Bool {
  ring.measured is not none and ring.height() > allowance(wave)
}

pub type Side = inner | outer | both

// Returns which side of a high ring to polish. Polishing an edge that meets the goal would only
// lower glass that's low enough already.
pub fn side_to_polish(ring: Ring, wave: Wave) -> Side {
  // The side that's spared meets the goal, and all that's polished misses it.
  claim if misses_goal(ring, wave) {
    (result is not :outer) == is_too_high(ring.inner, wave)
      and (result is not :inner) == is_too_high(ring.outer, wave)
  }

  if ring.outer <= allowance(wave) { return :inner }
  if ring.inner <= allowance(wave) { :outer } else { :both }
}

// A pass that slips by a whole turn is about half a turn or more from the others at some ring. A
// quarter turn is far beyond ordinary scatter, and also catches a badly misread dial.
pub fn is_disputed(ring: Ring) -> Bool {
  claim result == (ring.measured is not none and not passes_agree(ring))

  ring.measured is some(measured) and measured.spread > 0.25
}

// The ring has a reading, and its passes don't differ by over a quarter of a turn.
pub spec fn passes_agree(ring: Ring) -> Bool {
  ring.measured is some(measured) and not (measured.spread > 1.0 / 4.0)
}

pub fn has_unsure_step(ring: Ring) -> Bool {
  ring.measured is some(measured) and measured.has_unsure_step
}

pub spec fn is_settled(ring: Ring) -> Bool {
  passes_agree(ring) and ring.measured is some(measured) and not measured.has_unsure_step
}

pub fn is_doubtful(ring: Ring) -> Bool {
  claim result == not is_settled(ring)

  ring.measured is none or is_disputed(ring) or has_unsure_step(ring)
}

// One doubtful ring tilts all the others, and turn counts that were only assumed may all be wrong.
pub fn is_sound(figure: Figure, assumes_parabola: Bool) -> Bool {
  not assumes_parabola and not figure.rings.any(ring => is_doubtful(ring))
}

// The lists hold rings, counting from 0.
pub type Verdict = finished | polish(List<Int>) | measure_again(List<Int>) | add_expect_line

pub spec fn is_too_high(height: Int, wave: Wave) -> Bool { 2 * height * wave > 550 }

pub spec fn misses_goal(ring: Ring, wave: Wave) -> Bool { is_too_high(ring.height(), wave) }

pub spec fn high_rings(figure: Figure, wave: Wave) -> [Int] {
  range_list(0, figure.rings.size).filter(at => misses_goal(figure.rings[at], wave))
}

pub spec fn unsettled_rings(figure: Figure) -> [Int] {
  range_list(0, figure.rings.size).filter(at => not is_settled(figure.rings[at]))
}

fn rings_where(rings: [Ring], is_wanted: fn(Ring) -> Bool) -> List<Int> {
  var found = List<Int>()
  for at, ring in rings {
    if is_wanted(ring) { found.push(at) }
  }

  found
}

// Glass can't be put back, so a doubt comes before any advice to polish.
pub fn decide(figure: Figure, assumes_parabola: Bool, wave: Wave) -> Verdict {
  // The mirror is finished just when nothing is in doubt, and every ring meets the goal.
  claim (result is :finished)
    == (not assumes_parabola
      and every ring in figure.rings { is_settled(ring) and 2 * ring.height() * wave <= 550 })

  // Polishing is only advised if nothing is in doubt, and then for just the rings that miss the
  // goal.
  claim if result is :polish(high) {
    not assumes_parabola and (every ring in figure.rings { is_settled(ring) }) and every at: Int {
      high.has(at) == (0 <= at < figure.rings.size and 2 * figure.rings[at].height() * wave > 550)
    }
  }

  claim (result is :measure_again(_)) == any ring in figure.rings { not is_settled(ring) }

  claim if result is :polish(rings) { rings == high_rings(figure, wave) and rings.size > 0 }
  claim if result is :measure_again(rings) { rings == unsettled_rings(figure) }

  if not is_sound(figure, assumes_parabola) {
    doubtful = rings_where(figure.rings, ring => is_doubtful(ring))
    return if doubtful.is_empty() { :add_expect_line } else { :measure_again(doubtful) }
  }

  high = rings_where(figure.rings, ring => is_high(ring, wave))
  if high.is_empty() { :finished } else { :polish(high) }
}
