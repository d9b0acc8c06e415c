import ./helpers { short_readings }

fn positions(rows: [List<Int?>]) -> Text {
  averages = average(rows) else return "none"
  averages.map(each => each.map(ring => ring.position.round_to(2).to_fixed(2)) else "?").join(" ")
}

test "whole passes give their mean, whatever their zeros" {
  expect positions([[0, 10, 40], [-60, -40, 0]]) == "0.00 15.00 50.00"
}

test "backlash doesn't bend the shape where a reading is missing" {
  expect positions([[0, 10, 40], [1000, none, 1040]]) == "0.00 10.00 40.00"
}

test "passes are lined up through the rings that they share" {
  expect positions([[0, 5, none, none], [none, none, 9, 0], [none, 7, 8, none]])
    == "0.00 5.00 6.00 -3.00"
}

test "a long chain of passes is lined up, even from its far end" {
  rows = [0, 4, 3, 2, 1].map(first => {
    List.filled_by(6, ring => if first <= ring <= first + 1 { some(ring - first) } else { none })
  })

  expect positions(rows) == "0.00 1.00 2.00 3.00 4.00 5.00"
}

test "a ring with no reading, or only a lone one, has no position" {
  expect positions([[0, none, 40]]) == "0.00 ? 40.00"
  expect positions([[0, none, none], [none, -7, 0]]) == "? 0.00 7.00"
}

test "readings that can't be compared give nothing" {
  expect positions([[0, none]]) == "none"
  expect positions([[0, 5, none, none], [none, none, 9, 0]]) == "none"
}

test "the spread is what's left once passes are lined up" {
  rings = average([[0, 10, 20], [500, 516, 520], [0, none, 20]]) else panic("they're linked")
  middle = rings[1] else panic("it's measured")
  expect middle.readings == 2 and middle.spread.to_fixed(2) == "4.00"
}

test "exact passes give the real positions" (real: [i16; 4], passes: List<(i16, [Bool; 4])>) {
  var rows: List<List<Int?>> = [real.map(position => some(Int(position)))]
  for (zero, is_kept) in passes {
    rows.push(List.filled_by(4, at => if is_kept[at] { some(Int(real[at]) + zero) } else { none }))
  }

  expect positions(rows) == real.map(position => "{Int(position) - real[0]}.00").join(" ")
}

// This checks what least squares has to achieve, so it solves no equations of its own.
test "scattered passes with gaps get the best fit to what was kept" (drawn: List<[i8?; 4]>) {
  rows = drawn.first_items(5).map(row => row.map(reading => reading.map(value => Int(value))))
  passes = rows.filter(row => row.count(reading => reading is not none) >= 2)

  // Each pass as a set of rings, in bits. They can't be compared if some set of rings parts them.
  sets = passes.map(row => [0, 1, 2, 3].sum(ring => if row[ring] is none { 0 } else { 1 << ring }))
  is_parted = any side in 1..15 {
    inside = sets.count(set => (set & side) == set)
    0 < inside < sets.size and inside + sets.count(set => (set & side) == 0) == sets.size
  }

  found = average(rows)
  expect (found is none) == (passes.is_empty() or is_parted)
  averages = found else return
  expect (averages.filter_map(each => each)[0].position).abs() < 1e-9

  var misses = List.filled(4, List<F64>())
  for row in passes {
    var gaps = List<(Int, F64)>()
    for ring, reading in row {
      value = reading else continue
      gaps.push((ring, F64(value) - (averages[ring]?.position else panic("it was measured"))))
    }

    zero = gaps.sum(((_, gap)) => gap) / F64(gaps.size)
    for (ring, gap) in gaps { misses[ring].push(gap - zero) }
  }

  for ring, each in averages {
    fit = each else continue
    sorted = misses[ring].sorted_by(miss => miss)
    expect sorted.size == fit.readings and sorted.sum().abs() < 1e-9
    expect (sorted[sorted.size - 1] - sorted[0] - fit.spread).abs() < 1e-6
  }
}

test "masks are kept apart, even if they have the same rings" {
  masks = [
    Mask { name: "a", edges: [0, 1, 2] },
    Mask { name: "b", edges: [0, 1, 2] },
    Mask { name: "a", edges: [0, 1, 2] },
    Mask { name: "c", edges: [0, 1, 3] },
  ]

  passes = List.filled_by(4, line => {
    Pass { line, mask: masks[line], direction: :inward, readings: short_readings([0, 0]) }
  })

  expect "{by_mask(passes).map(series => series.passes.map(pass => pass.line))}"
    == "[[0, 2], [1], [3]]"
}
