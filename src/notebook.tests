import ./helpers { short_readings }

const header = "mirror My  #2\ndiameter 200\nradius 2400\nsource fixed\ndial 25 0.635\n"
const opening = "{header}mask m 10 50.5 100\nsession 2026-11-02 first light\n"

test "a notebook is read" {
  book = parse("\u{feff}# A comment\r\n{opening}\n\tpass m inward 07 24\r\nexpect -20")
  expect book.mirror == Mirror { name: "My #2", diameter: 200, radius: 2400, source: :fixed }
  expect book.dial == Dial { divisions: 25, turn: 0.635 }

  [session] = book.sessions else panic("there's one session")
  mask = Mask { name: "m", edges: [10, 50.5, 100] }
  expect "{session.date} {session.note}" == "2026-11-02 first light"
  expect session.expected_correction == -20
  expect session.passes
    == [Pass { line: 10, mask, direction: :inward, readings: short_readings([7, 24]) }]
}

fn refusal(text: Str) -> Text {
  _ = parse(text) catch e { return "{e.line}: {e.message}" }
  "accepted"
}

table Mistake    | text: Str             | message: Str {
  few_readings   | "pass m inward 1"     | "expected 2 readings, but found 1"
  many_readings  | "pass m inward 1 2 3" | "expected 2 readings, but found 3"
  off_the_dial   | "pass m inward 1 25"  | "\"25\" isn't a whole number from 0 to 24"
  negative       | "pass m inward -1 2"  | "\"-1\" isn't a whole number from 0 to 24"
  unknown_mask   | "pass n inward 1 2"   | "no mask named \"n\" comes before this line"
  no_direction   | "pass m 1 2"          | "\"1\" isn't inward or outward"
  second_mask    | "mask m 0 1 2"        | "there's already a mask named \"m\""
  one_ring       | "mask n 0 1"          | "expected: mask NAME EDGE EDGE EDGE..., for two rings or more"
  empty_ring     | "mask n 0 5 5"        | "each edge has to be farther out than the one before it"
  off_the_mirror | "mask n 0 5 101"      | "the edge at 101 mm from the center is off the mirror"
  no_such_day    | "session 2026-02-30"  | "\"2026-02-30\" isn't a date such as 2026-11-02"
  wild_guess     | "expect 1001"         | "\"1001\" isn't a whole number from -1000 to 1000"
  unknown_word   | "polish 20"           | "expected mask, session, expect or pass"
}

test "a mistake is refused with its line" {
  mistake = each(Mistake.all)
  expect refusal("{opening}{mistake.text}") == "8: {mistake.message}"
}

test "full readings are read" {
  book = parse("{opening}mask n 0 1 2 3 4\npass n inward -999:07 3 -0:24 +999:0")
  expect book.sessions[0].passes[0].readings == [
    Reading { turns: -999, digits: 7 },
    Reading { digits: 3 },
    Reading { turns: 0, digits: 24 },
    Reading { turns: 999, digits: 0 },
  ]
}

test "a malformed full reading is refused with its line" {
  word = each("1:", ":1", ":", "1:2:3", "1000:0", "-1000:0", "1:25", "1:-1", "1.5:0")
  expect refusal("{opening}pass m inward 0:0 {word}")
    == "8: \"{word}\" isn't TURNS:DIGITS, with turns from -999 to 999 and digits from 0 to 24"
}

test "a full reading in a pass that isn't pinned is refused with its line" {
  readings = each("1:1 2 3", "1 1:2 3", "1 2 1:3", "1:1 1:2 3", "1 1:2 1:3")
  expect refusal("{opening}mask n 0 1 2 3\npass n inward {readings}")
    == "9: a pass with a full reading has to begin and end with one"
}

test "lines that are missing, repeated or out of place are refused" {
  expect refusal("").starts_with("1: a notebook begins with")
  expect refusal(header.replace("radius", "focus")) == "3: expected: radius MM"
  expect refusal("{header}expect 5") == "6: expected a session line first"
  expect refusal("{opening}expect 5\nexpect 5") == "9: this session already has an expect line"
}

test "impossible sizes are refused" {
  expect refusal(header.replace("200", "0")) == "2: the diameter can't be 0"
  expect refusal(header.replace("2400", "99")).starts_with("3: the radius of curvature")
  expect refusal(header.replace("0.635", "0")) == "5: a turn can't be 0 mm"
  expect refusal(header.replace("25", "1")).starts_with("5: \"1\" isn't a whole number")

  length = each("1e3", "-1", "0.00001", "1000001", ".")
  expect refusal(header.replace("2400", length)).starts_with("3: \"{length}\" isn't a length")
}
