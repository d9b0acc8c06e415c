import ./notebook { Direction, Source, Turns }
import ./old_reader { OldReader }

type Width = Int where 1 <= it <= 20
type Radius = Int where 500 <= it <= 5000

// No step between two of these is near half a turn, so every session that they make is simple.
type Reading = Int where 0 <= it <= 400

test "the real Python reader agrees on simple sessions" (
  source: Source,
  radius: Radius,
  hole: Width,
  widths: [Width; 4],
  first: (Direction, [Reading; 4]),
  others: List<(Direction, [Reading; 4])>,
) {
  var text = "mirror M\ndiameter 201\nradius {radius}\nsource {source.name}\ndial 1000 2.54\nmask m"
  for at in 0..=4 { text.add(" {hole + widths[..at].sum()}.25") }
  text.add("\nsession 2026-11-02\nexpect 0")
  for (direction, readings) in List.filled(1, first) + others {
    text.add("\npass m {direction.name} {readings.map(each => "{each}").join(" ")}")
  }

  expect compare_all(notebook.parse(text), OldReader.read(text)).text
    == "2026-11-02 agrees\n1 agreed, 0 differed, 0 skipped\n"
}

test "the real Python reader agrees on passes that are all full" (
  source: Source,
  first: (Direction, [(Turns, u8); 3]),
  others: List<(Direction, [(Turns, u8); 3])>,
) {
  var text = "mirror M\ndiameter 200\nradius 2400\nsource {source.name}\ndial 256 0.635\n"
  text.add("mask m 0 58 82 100\nsession 2026-11-02")
  for (direction, readings) in List.filled(1, first) + others {
    words = readings.map(((turns, digits)) => "{turns}:{digits}")
    text.add("\npass m {direction.name} {words.join(" ")}")
  }

  expect compare_all(notebook.parse(text), OldReader.read(text)).text
    == "2026-11-02 agrees\n1 agreed, 0 differed, 0 skipped\n"
}

const example: Str = embed "../examples/eight-inch.txt"

test "any difference from the old reader is noticed" {
  book = notebook.parse(example)
  var theirs = OldReader.read(example)
  expect compare_all(book, theirs).all_agree

  match each(0..6) {
    0 => theirs[0].focus[2] += 0.0001
    1 => theirs[0].profile[5] += 0.01
    2 => theirs[0].profile[0] = F64.infinity() - F64.infinity()
    3 => theirs[0].focus.clear()
    4 => theirs[1].date = "2026-11-10"
    else => theirs.truncate(3)
  }

  expect not compare_all(book, theirs).all_agree
}

test "a difference of under a millionth is let pass" {
  expect are_close([0.0, 200.0], [0.00019, 200.0]) and not are_close([0.0, 200.0], [0.00021, 200.0])
  expect are_close([0.0, 0.1], [0.9e-6, 0.1]) and not are_close([0.0, 0.1], [1.1e-6, 0.1])
}

fn we_accept(text: Str) -> Bool {
  _ = notebook.parse(text) catch _ { return false }
  true
}

fn python_accepts(text: Str) -> Bool {
  _ = OldReader.read(text) catch _ { return false }
  true
}

const short = """
  mirror M
  diameter 200
  radius 2400
  source fixed
  dial 25 0.635
  mask m 0 50.5 100
  session 2026-11-02 a note
  expect 50
  pass m inward 7 24

  """

// This takes in all of Unicode's spaces and line breaks, and the characters around them.
fn is_odd(code: Int) -> Bool {
  code is 0..=0xaf | 0x1680 | 0x180e | 0x2000..=0x206f | 0x3000 | 0x3001 | 0xfeff
}

test "the readers agree on which characters they pass over" {
  var parted = List<Int>()
  for code in 0..=0xffff {
    if not is_odd(code) { continue }
    odd = Char.of(u32(code)) else panic("it isn't a surrogate")
    texts: List<Text> = [
      "{short}{odd}\n",
      "{short} {odd}\t{odd}\r\n",
      "{short}{odd}# a comment\n",
      "{odd}{short}",
      "{odd}{odd}{short}",
      short.replace("7 24", "7{odd}24"),
      short.replace("7 24", "7 24{odd}"),
    ]

    if texts.any(text => we_accept(text) != python_accepts(text)) { parted.push(code) }
  }

  expect parted == []
}

const odd_words = """
  0 00 +1 -0 -1 1_0 1e2 0x1 \u{663} . 1. .5 1.00000 1.00001 1,5 25 1001 100001 1000000 1000001 nan
  # m outward 0000-01-01 0001-01-01 9999-12-31 2026-02-29 2028-02-29 20261102 2026-W45-1
  : 1: :1 1:1 -0:-0 +1:+01 1:-1 1:25 1:1:1 1.0:1 1_0:1 -999:24 999:0 1000:0 -1000:0
  """

test "the readers agree on which words they take, in every place" {
  pinned = "mask n 0 1 2 3\npass n inward 1:2 3 4:5\npass n inward 1 2 3"
  lines = "{short}{pinned}".lines().map(line => line.words().map(word => Text(word)))
  var parted = List<Text>()
  for row, line in lines {
    for column in 0..line.size {
      for odd in odd_words.words() {
        var changed = copy lines
        changed[row][column] = odd
        text = changed.map(words => words.join(" ")).join("\n")
        if we_accept(text) != python_accepts(text) { parted.push(changed[row].join(" ")) }
      }
    }
  }

  expect parted == []
}
