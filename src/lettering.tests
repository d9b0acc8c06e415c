// At this size a digit is 7.68 pixels wide, and a space is 3.84.
const plain = Style.plain

expect plain.wrap("", 50.0) == []
expect plain.wrap("12 345 6789", 50.0) == ["12 345 ", "6789"]
expect plain.wrap("123456 7", 47.0) == ["123456 ", "7"]
expect plain.wrap("1 23456789012345 6", 50.0) == ["1 ", "234567", "890123", "45 6"]
expect plain.padding("e\u{301} o\u{308}") == 0
expect plain.padding("e\u{301}\u{301}\u{301} o\u{308}\u{308}") == 8

test "a hyphen, a slash or a no-break space isn't a place to break" {
  word = "23{each("-", "/", "\u{a0}")}45"
  expect plain.wrap("111 {word}", 55.0) == ["111 ", word]
}

test "a character that's made of several stays whole" {
  expect plain.wrap("123🇫🇷", 50.0) == ["123", "🇫🇷"]
}

type Room = Int where 41 <= it <= 300

test "each line fits, and only a word that's too long is broken" (
  style: Style,
  words: List<Text>,
  pixels: Room,
) {
  (text, room) = (words.join(" "), F64(pixels))
  lines = style.wrap(text, room)
  for at, line in lines {
    expect style.width(line.trim_chars(" ")) <= room
    rest = lines[at + 1..].join("")
    if not rest.is_empty() {
      expect style.width(line + rest.cut(' ').0) > room
      if not line.ends_with(" ") { expect not line.has(' ') }
    }
  }
}
