// Combines repeated passes into one focus position for each ring.
import ./notebook { Mask, Pass }

// Passes that may be averaged together. Only `with_mask` makes one.
pub type Series { pub readonly mask: Mask, pub readonly passes: List<Pass> }
  claim every pass in @passes { pass.mask == @mask }

pub fn with_mask(passes: [Pass], mask: Mask) -> Series {
  claim result.mask == mask and result.passes == passes.filter(pass => pass.mask == mask)

  Series { mask, passes: passes.filter(pass => pass.mask == mask) }
}

// The masks that the passes use, once each and in the order of first use.
pub spec fn masks_used(passes: [Pass]) -> [Mask] {
  claim every mask: Mask {
    result.count_of(mask) == if passes.any(pass => pass.mask == mask) { 1 } else { 0 }
  }

  last = passes.last() else return []
  before = masks_used(passes[..passes.size - 1])
  if before.has(last.mask) { before } else { before + [last.mask] }
}

// Returns a series for each mask, in the order of first use.
pub fn by_mask(passes: [Pass]) -> List<Series> {
  // Every pass is used, and it's combined with all the others that have its mask.
  claim every pass in passes { result.count(series => series.mask == pass.mask) == 1 }
  claim every series in result {
    series.passes == passes.filter(pass => pass.mask == series.mask)
  }

  claim result.map(series => series.mask) == masks_used(passes)

  var masks = List<Mask>()
  for at, pass in passes {
    invariant masks == masks_used(passes[..at])

    masks.push_unique(pass.mask)
  }

  masks.map(mask => with_mask(passes, mask))
}

// One ring's position, in divisions beyond the innermost ring that has one. `spread` is how far
// apart its readings are, once their passes are lined up. It has an unsure step if a neighbor has a
// position too, but no pass kept both of them.
pub data Average { position: F64, spread: F64, readings: Int, has_unsure_step: Bool }

// A row has one pass's position for each ring, from the center out, or none for a flagged reading.
type Row = List<Int?>

// Returns a row for each pass, from its positions in the order taken.
pub fn Series.rows(self, positions: [List<Int?>]) -> List<List<Int?>> {
  claim result.size == @passes.size
  claim every at, pass in @passes { result[at] == pass.by_ring(positions[at]) }

  List.filled_by(@passes.size, at => @passes[at].by_ring(positions[at]))
}

// The row has a reading for the ring, and another to compare it with.
pub spec fn counts_toward(row: [Int?], ring: Int) -> Bool {
  0 <= ring < row.size
    and row[ring] is not none
    and row.count(position => position is not none) >= 2
}

// The row has readings for both the ring and the next one out.
pub spec fn has_step(row: [Int?], ring: Int) -> Bool {
  0 <= ring < row.size - 1 and row[ring] is not none and row[ring + 1] is not none
}

// The ring and the next one out each have a reading that counts, but never in the same row.
pub spec fn is_unsure_step(rows: [List<Int?>], ring: Int) -> Bool {
  rows.any(row => counts_toward(row, ring))
    and rows.any(row => counts_toward(row, ring + 1))
    and not rows.any(row => has_step(row, ring))
}

fn kept(row: Row) -> List<(Int, F64)> {
  // These are all the readings that weren't flagged, once each, and nothing else.
  claim every (ring, position) in result {
    0 <= ring < row.size and row[ring] is some(value) and identical(position, F64(value))
  }

  claim result.size == row.count(position => position is not none)
  claim every ring: Int {
    result.count(reading => reading.0 == ring)
      == if 0 <= ring < row.size and row[ring] is not none { 1 } else { 0 }
  }

  var readings = List<(Int, F64)>()
  for ring, position in row {
    if position is some(value) { readings.push((ring, F64(value))) }
  }

  readings
}

spec fn reading_count(passes: [List<(Int, F64)>], ring: Int) -> Int {
  passes.sum(pass => pass.count(reading => reading.0 == ring))
}

// A reading means nothing without another in its pass to compare it with.
fn usable(rows: [Row]) -> List<List<(Int, F64)>> {
  claim every ring: Int {
    reading_count(result, ring) == rows.count(row => counts_toward(row, ring))
  }

  rows.map(row => kept(row)).filter(pass => pass.size >= 2)
}

// Returns whether every pass can be lined up with every other, through rings that they share.
fn are_linked(passes: [List<(Int, F64)>]) -> Bool {
  var reached = Set.of(passes[0].map(((ring, _)) => ring))
  loop {
    size_before = reached.size
    for pass in passes {
      if pass.any(((ring, _)) => reached.has(ring)) {
        reached.extend(pass.map(((ring, _)) => ring))
      }
    }

    if reached.size == size_before { break }
  }

  passes.all(pass => reached.has(pass[0].0))
}

// Solves linear equations, each of which has its right-hand side last. Their matrix has to be
// positive definite, which is why no rows need swapping.
fn solve(take equations: List<List<F64>>) -> List<F64> {
  size = equations.size
  for pivot in 0..size {
    known = copy equations[pivot]
    for other in 0..size {
      if other == pivot { continue }
      edit equation = equations[other]
      factor = equation[pivot] / known[pivot]
      for column in pivot..=size { equation[column] -= factor * known[column] }
    }
  }

  List.filled_by(size, at => equations[at][size] / equations[at][at])
}

// Finds the ring positions that fit best by least squares, when each pass may have its own zero. If
// no reading is missing, that's the plain mean. A plain mean of what's left would be bent by
// backlash wherever one is.
fn best_positions(passes: [List<(Int, F64)>], is_measured: [Bool]) -> List<F64> {
  rings = is_measured.size
  var equations = List.filled(rings, List.filled(rings + 1, 0.0))
  for pass in passes {
    share = 1.0 / F64(pass.size)
    mean = pass.sum(((_, position)) => position) * share
    for (ring, position) in pass {
      edit equation = equations[ring]
      equation[ring] += 1.0
      for (other, _) in pass { equation[other] -= share }
      equation[rings] += position - mean
    }
  }

  // Nothing says where zero is, so put the innermost measured ring there, and any unmeasured ones.
  innermost = is_measured.find(true)
  for ring in 0..rings {
    if ring == innermost or not is_measured[ring] { equations[ring][ring] += 1.0 }
  }

  solve(equations)
}

// Returns each ring's readings, with each pass moved to the zero that fits the positions best.
fn line_up(passes: [List<(Int, F64)>], positions: [F64]) -> List<List<F64>> {
  claim result.size == positions.size
  claim every ring, readings in result { readings.size == reading_count(passes, ring) }

  var lined_up = List.filled(positions.size, List<F64>())
  for done, pass in passes {
    zero = pass.sum(((ring, position)) => position - positions[ring]) / F64(pass.size)
    for next, (ring, position) in pass {
      invariant every at, readings in lined_up {
        readings.size
          == reading_count(passes[..done], at) + pass[..next].count(reading => reading.0 == at)
      }

      lined_up[ring].push(position - zero)
    }
  }

  lined_up
}

// Returns whether the step out from this ring is known only by way of other rings. Every pass had a
// tie at one end of it, so the turn counts that bridge it can't be trusted.
fn is_bridged(rows: [Row], lined_up: [List<F64>], ring: Int) -> Bool {
  proved require every at, readings in lined_up {
    readings.size == rows.count(row => counts_toward(row, at))
  }

  claim result == (0 <= ring < lined_up.size - 1 and is_unsure_step(rows, ring))

  0 <= ring < lined_up.size - 1
    and not lined_up[ring].is_empty()
    and not lined_up[ring + 1].is_empty()
    and rows.all(row => row[ring] is none or row[ring + 1] is none)
}

// Returns each ring's average, which is none if no pass measured it. The whole result is none if
// the readings that were kept can't be compared with each other.
pub fn average(rows: [List<Int?>]) -> List<Average?>? {
  require every row in rows { row.size == rows[0].size }

  // Each ring's average takes in the readings that count, and never a flagged one.
  claim if result is some(averages) {
    averages.size == rows[0].size and every ring, average in averages {
      (average?.readings else 0) == rows.count(row => counts_toward(row, ring))
        and (average is none) == not rows.any(row => counts_toward(row, ring))
    }
  }

  claim if result is some(averages) {
    every ring, average in averages {
      if average is some(found) {
        found.has_unsure_step == (is_unsure_step(rows, ring - 1) or is_unsure_step(rows, ring))
      }
    }
  }

  passes = usable(rows)
  if passes.is_empty() or not are_linked(passes) { return none }

  rings = rows[0].size
  var is_measured = List.filled(rings, false)
  for pass in passes {
    for (ring, _) in pass { is_measured[ring] = true }
  }

  positions = best_positions(passes, is_measured)
  lined_up = line_up(passes, positions)
  some(List.filled_by(rings, ring => {
    readings = lined_up[ring]

    // Without this rounding, the float error from lining up can push a spread that's exactly at
    // its limit over it.
    spread = ((try readings.max()) - (try readings.min())).round_to(6)
    has_unsure_step = is_bridged(rows, lined_up, ring - 1) or is_bridged(rows, lined_up, ring)
    some(Average { position: positions[ring], spread, readings: readings.size, has_unsure_step })
  }))
}
