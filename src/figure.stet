// Works out the mirror's shape, which opticians call its figure, by comparing it with a parabola.
import ./combine { Average, Series }
import ./notebook { Dial, Mask, Mirror }
import ./parabola

// `focus` and `ideal` are in millimeters beyond the innermost measured ring, and `spread` is in
// turns of the dial.
pub data Measured { focus: F64, ideal: F64, spread: F64, readings: Int, has_unsure_step: Bool }

pub data Ring {
  measured: Measured?,
  slope: F64,  // microradians by which the glass climbs toward the edge, against the best parabola
  inner: Int,  // nanometers by which the ring's inner edge stands above the lowest glass
  outer: Int,  // the same for its outer edge
}

pub fn Ring.height(self) -> Int {
  claim result >= @inner and result >= @outer and (result == @inner or result == @outer)

  max(@inner, @outer)
}

pub data Figure {
  rings: List<Ring>,
  profile: List<F64>,  // the height at each of the mask's edges, in nanometers
  correction: F64,     // a percentage, which is 0 for a sphere and 100 for a parabola
}

// Returns the peak-to-valley error of the surface, in nanometers.
pub fn Figure.peak(self) -> Int {
  claim @rings.any(ring => ring.height() == result) and @rings.all(ring => ring.height() <= result)

  @rings.map(ring => ring.height()).max() else panic("a mask has rings")
}

data Point { x: F64, y: F64, weight: F64 = 1.0 }

// Returns the gradient of the least-squares line through the points.
fn gradient(points: [Point]) -> F64 {
  total = points.sum(p => p.weight)
  x = points.sum(p => p.weight * p.x) / total
  y = points.sum(p => p.weight * p.y) / total
  points.sum(p => p.weight * (p.x - x) * (p.y - y)) / points.sum(p => p.weight * (p.x - x).powi(2))
}

// Returns how much too far each ring focuses. An unmeasured ring takes after its neighbors, only so
// that the profile can cross it.
fn focus_errors(mask: Mask, rings: [Measured?]) -> List<F64> {
  var known = List<Point>()
  for at, ring in rings {
    if ring is some(measured) {
      known.push(Point { x: parabola.ring_middle(mask, at), y: measured.focus - measured.ideal })
    }
  }

  List.filled_by(rings.size, at => interpolate(known, parabola.ring_middle(mask, at)))
}

// The points are in order of x. Beyond either end, the line is level.
fn interpolate(points: [Point], x: F64) -> F64 {
  next = points.partition_point(point => point.x <= x)
  if next == 0 { return points[0].y }
  inner = points[next - 1]
  outer = points.get(next) else return inner.y
  inner.y + (outer.y - inner.y) * (x - inner.x) / (outer.x - inner.x)
}

// The lowest of the heights is 0, unless the arithmetic has overflowed.
spec fn counts_from_lowest(heights: [F64]) -> Bool {
  if heights.all(height => height.is_finite()) {
    heights.all(height => height >= 0.0) and heights.any(height => height == 0.0)
  } else {
    true
  }
}

// Adds up the slope errors to give the height at each edge, in nanometers above the lowest.
fn profile(mirror: Mirror, mask: Mask, errors: [F64]) -> List<F64> {
  claim result.size == mask.edges.size
  claim counts_from_lowest(result)

  // With a fixed source, the knife moves twice as far as the center of curvature does.
  travel = match mirror.source {
    :fixed => 2.0
    :moving => 1.0
  }

  radius = F64(mirror.radius)

  // Each x is an edge's radius squared, and each weight is the area of the rings beside it.
  var points = mask.edges.map(edge => Point { x: F64(edge).powi(2), y: 0.0, weight: 0.0 })
  for ring, error in errors {
    // A ring that focuses too far is too flat, so it falls away from the parabola going outward.
    area = points[ring + 1].x - points[ring].x
    points[ring + 1].y = points[ring].y - error / travel * area / (2.0 * radius * radius) * 1e6
    points[ring].weight += area
    points[ring + 1].weight += area
  }

  // A multiple of x only changes the focal length, so take out the one that fits best.
  refocus = gradient(points)
  heights = points.map(point => point.y - refocus * point.x)
  lowest = heights.min() else panic("a mask has edges")
  heights.map(height => height - lowest)
}

fn whole_nanometers(height: F64) -> Int {
  height.round().to_int() else panic("the notebook's ranges keep this in an Int")
}

// The ring's edges have these heights, to the nearest nanometer.
spec fn has_edges(ring: Ring, inner: F64, outer: F64) -> Bool {
  inner.round().to_int() == ring.inner and outer.round().to_int() == ring.outer
}

fn from_averages(mirror: Mirror, dial: Dial, mask: Mask, averages: [Average?]) -> Figure {
  claim result.rings.size == averages.size and result.profile.size == mask.edges.size
  claim counts_from_lowest(result.profile)
  claim every at, ring in result.rings {
    (ring.measured is none) == (averages[at] is none)
      and if ring.measured is some(measured) and averages[at] is some(average) {
        measured.readings == average.readings
          and measured.has_unsure_step == average.has_unsure_step
          and identical(measured.spread, average.spread / F64(dial.divisions))
      }
  }

  claim every at, ring in result.rings {
    has_edges(ring, result.profile[at], result.profile[at + 1])
  }

  innermost = averages.find_where(ring => ring is not none) else panic("two rings were measured")
  measured = List.filled_by(averages.size, at => averages[at].map(average => Measured {
    focus: average.position * dial.step(),
    ideal: parabola.focus(mirror, mask, at) - parabola.focus(mirror, mask, innermost),
    spread: average.spread / F64(dial.divisions),
    readings: average.readings,
    has_unsure_step: average.has_unsure_step,
  }))

  heights = profile(mirror, mask, focus_errors(mask, measured))
  rings = List.filled_by(measured.size, at => Ring {
    measured: measured[at],
    slope: (heights[at + 1] - heights[at]) / F64(mask.edges[at + 1] - mask.edges[at]),
    inner: whole_nanometers(heights[at]),
    outer: whole_nanometers(heights[at + 1]),
  })

  points = measured.filter_map(ring => ring.map(each => Point { x: each.ideal, y: each.focus }))
  Figure { rings, profile: heights, correction: 100.0 * gradient(points) }
}

// Takes the positions that `turns.count` gives. Returns none if too many readings were left out to
// compare any rings.
pub fn measure(mirror: Mirror, dial: Dial, series: Series, positions: [List<Int?>]) -> Figure? {
  proved require positions.size == series.passes.size
  proved require every at, pass in series.passes { positions[at].size == pass.readings.size }

  // Each ring is made from the readings that count, and never from a flagged one.
  claim if result is some(figure) {
    figure.rings.size == series.mask.ring_count() and every at, ring in figure.rings {
      used = series.rows(positions).count(row => combine.counts_toward(row, at))
      (ring.measured?.readings else 0) == used and (ring.measured is none) == (used == 0)
    }
  }

  claim if result is some(figure) {
    figure.profile.size == figure.rings.size + 1
      and counts_from_lowest(figure.profile)
      and every at, ring in figure.rings {
        has_edges(ring, figure.profile[at], figure.profile[at + 1])
      }
  }

  // A ring's spread is that of its own readings, in turns of the dial.
  claim if result is some(figure) {
    combine.average(series.rows(positions)) is some(fits) and every at, ring in figure.rings {
      identical(ring.measured?.spread, fits[at].map(fit => fit.spread / F64(dial.divisions)))
    }
  }

  // A measured ring has an unsure step just when the step to either of its neighbors is unsure.
  claim if result is some(figure) {
    rows = series.rows(positions)
    every at, ring in figure.rings {
      if ring.measured is some(measured) {
        measured.has_unsure_step
          == (combine.is_unsure_step(rows, at - 1) or combine.is_unsure_step(rows, at))
      }
    }
  }

  // So a step that no pass kept leaves one of its rings unmeasured, or else unsure.
  claim if result is some(figure) {
    every at in 0..figure.rings.size - 1 {
      series.rows(positions).any(row => combine.has_step(row, at))
        or figure.rings[at + 1].measured is none
        or (figure.rings[at].measured?.has_unsure_step else true)
    }
  }

  claim (result is none) == (combine.average(series.rows(positions)) is none)

  averages = try combine.average(series.rows(positions))
  from_averages(mirror, dial, series.mask, averages)
}

// The shape depends only on the positions that were kept, and so never on a flagged reading's
// digits.
pub proof fn only_positions_matter(
  mirror: Mirror,
  dial: Dial,
  series: Series,
  positions: [List<Int?>],
  other: Series,
  other_positions: [List<Int?>],
) {
  require other.mask == series.mask, other.rows(other_positions) == series.rows(positions)

  // The proof says nothing of a call that panics.
  require measure(mirror, dial, series, positions) returns _
  require measure(mirror, dial, other, other_positions) returns _

  claim identical(
    measure(mirror, dial, series, positions),
    measure(mirror, dial, other, other_positions),
  )
}
