fn positions(rows: [List<Int?>]) -> Text {
  averages = average(rows) else return "none"
  averages.map(each => each.map(ring => ring.position.round_to(2).to_fixed(2)) else "?").join(" ")
}

test "whole passes give their mean, whatever their zeros" {
  expect positions([[0, 10, 40], [-60, -40, 0]]) == "0.00 15.00 50.00"
}

test "backlash doesn't bend the shape where a reading is missing" {
  expect positions([[0, 10, 40], [1000, none, 1040]]) == "0.00 10.00 40.00"
}

test "passes are lined up through the rings that they share" {
  expect positions([[0, 5, none, none], [none, none, 9, 0], [none, 7, 8, none]])
    == "0.00 5.00 6.00 -3.00"
}

test "a ring with no reading, or only a lone one, has no position" {
  expect positions([[0, none, 40]]) == "0.00 ? 40.00"
  expect positions([[0, none, none], [none, -7, 0]]) == "? 0.00 7.00"
}

test "readings that can't be compared give nothing" {
  expect positions([[0, none]]) == "none"
  expect positions([[0, 5, none, none], [none, none, 9, 0]]) == "none"
}

test "the spread is what's left once passes are lined up" {
  rings = average([[0, 10, 20], [500, 516, 520], [0, none, 20]]) else panic("they're linked")
  middle = rings[1] else panic("it's measured")
  expect middle.readings == 2 and middle.spread.to_fixed(2) == "4.00"
}

test "exact passes give the real positions" (real: [i16; 4], passes: List<(i16, [Bool; 4])>) {
  var rows: List<List<Int?>> = [real.map(position => some(Int(position)))]
  for (zero, is_kept) in passes {
    rows.push(List.filled_by(4, at => if is_kept[at] { some(Int(real[at]) + zero) } else { none }))
  }

  expect positions(rows) == real.map(position => "{Int(position) - real[0]}.00").join(" ")
}

test "masks are kept apart, even if they have the same rings" {
  masks = [
    Mask { name: "a", edges: [0, 1, 2] },
    Mask { name: "b", edges: [0, 1, 2] },
    Mask { name: "a", edges: [0, 1, 2] },
    Mask { name: "c", edges: [0, 1, 3] },
  ]

  passes = List.filled_by(4, line => {
    Pass { line, mask: masks[line], direction: :inward, readings: [0, 0] }
  })

  expect "{by_mask(passes).map(series => series.passes.map(pass => pass.line))}"
    == "[[0, 2], [1], [3]]"
}
