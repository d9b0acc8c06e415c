import ./notebook { Direction, Source }
import ./old_reader { OldReader }

type Width = Int where 1 <= it <= 20
type Radius = Int where 500 <= it <= 5000

// No step between two of these is near half a turn, so every session that they make is simple.
type Reading = Int where 0 <= it <= 400

test "the real Python reader agrees on simple sessions" (
  source: Source,
  radius: Radius,
  hole: Width,
  widths: [Width; 4],
  first: (Direction, [Reading; 4]),
  others: List<(Direction, [Reading; 4])>,
) {
  var text = "mirror M\ndiameter 201\nradius {radius}\nsource {source.name}\ndial 1000 2.54\nmask m"
  for at in 0..=4 { text.add(" {hole + widths[..at].sum()}.25") }
  text.add("\nsession 2026-11-02\nexpect 0")
  for (direction, readings) in List.filled(1, first) + others {
    text.add("\npass m {direction.name} {readings.map(each => "{each}").join(" ")}")
  }

  expect compare_all(notebook.parse(text), OldReader.read(text)).text
    == "2026-11-02 agrees\n1 agreed, 0 differed, 0 skipped\n"
}

const example: Str = embed "../examples/eight-inch.txt"

test "any difference from the old reader is noticed" {
  book = notebook.parse(example)
  var theirs = OldReader.read(example)
  expect compare_all(book, theirs).all_agree

  match each(0..6) {
    0 => theirs[0].focus[2] += 0.0001
    1 => theirs[0].profile[5] += 0.01
    2 => theirs[0].profile[0] = F64.infinity() - F64.infinity()
    3 => theirs[0].focus.clear()
    4 => theirs[1].date = "2026-11-10"
    else => theirs.truncate(3)
  }

  expect not compare_all(book, theirs).all_agree
}

test "a difference of under a millionth is let pass" {
  expect are_close([0.0, 200.0], [0.00019, 200.0]) and not are_close([0.0, 200.0], [0.00021, 200.0])
  expect are_close([0.0, 0.1], [0.9e-6, 0.1]) and not are_close([0.0, 0.1], [1.1e-6, 0.1])
}
