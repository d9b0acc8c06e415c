// What a notebook holds, and the reader of its text. README.md describes the format.
import time

pub type Millimeters = Decimal(4)

// These ranges are far beyond any real test. They keep a position, in divisions, inside an Int.
pub type Length = Millimeters where 0 <= it <= 1_000_000
pub type Divisions = Int where 2 <= it <= 100_000
pub type Digits = Int where 0 <= it < 100_000
pub type Turns = Int where -999 <= it <= 999
pub type Percent = Int where -1000 <= it <= 1000

// Whether the light stays still or travels with the knife.
pub type Source = fixed | moving

// `radius` is the radius of curvature, which is twice the focal length.
pub data Mirror { name: Text, diameter: Length, radius: Length, source: Source }
  where 0 < diameter <= radius * 2

// `turn` is how far the knife travels in one turn.
pub data Dial { divisions: Divisions, turn: Length } where turn > 0

// Each ring lies between two neighboring edges, which are distances from the center.
pub data Mask { name: Text, edges: List<Length> } where edges.size >= 3

// An outward pass begins at the innermost ring, and an inward one at the outermost.
pub type Direction = outward | inward

// A full reading has its whole turns, and a short one has only the digits.
pub data Reading { digits: Digits, turns: Turns? = none }

// The readings are in the order in which they were taken.
pub data Pass { line: Int, mask: Mask, direction: Direction, readings: List<Reading> }
  where readings.size == mask.edges.size - 1,
    has_full_ends(readings) or readings.all(reading => not reading.is_full())

pub data Session {
  date: time.Date,
  note: Text,
  expected_correction: Percent? = none,
  passes: List<Pass> = [],
}

pub data Notebook { mirror: Mirror, dial: Dial, sessions: List<Session> }

pub data BadLine { line: Int, message: Text }

// Returns how many millimeters one division is.
pub fn Dial.step(self) -> F64 { F64(@turn) / F64(@divisions) }

pub fn Mask.ring_count(self) -> Int { @edges.size - 1 }

pub fn Reading.is_full(self) -> Bool { @turns is not none }

// Returns the position as it's written, in divisions. That puts a short reading on turn 0.
pub fn Reading.face_value(self, divisions: Divisions) -> Int {
  (@turns else 0) * divisions + @digits
}

fn has_full_ends(readings: [Reading]) -> Bool {
  readings.size > 0 and readings[0].is_full() and readings[readings.size - 1].is_full()
}

pub fn Pass.is_pinned(self) -> Bool { has_full_ends(@readings) }

// Returns the position of each full reading, in divisions from the first. A short one has none.
pub fn Pass.pins(self, divisions: Divisions) -> List<Int?> {
  first = @readings[0].face_value(divisions)
  @readings.map(reading => {
    if reading.is_full() { some(reading.face_value(divisions) - first) } else { none }
  })
}

// Puts values for the rings in the order in which a pass takes them, or puts them back.
pub fn Direction.reorder<T: Copy>(self, take values: List<T>) -> List<T> {
  if self is :inward { values.reverse() }
  values
}

// Returns the ring of the pass's reading number `at`. Both count from 0.
pub fn Pass.ring_at(self, at: Int) -> Int {
  match @direction {
    :outward => at
    :inward => @readings.size - 1 - at
  }
}

// Takes a position for each reading in the order taken, and returns them from the center out.
pub fn Pass.by_ring(self, positions: [Int?]) -> List<Int?> {
  claim result.size == positions.size
  claim if positions.size == @readings.size {
    every at, position in positions { result[@ring_at(at)] == position }
  }

  @direction.reorder(copy positions)
}

type Line { number: Int, words: List<Text> }

fn Line.error(self, message: Str) -> BadLine { BadLine { line: @number, message } }

fn Line.length(self, word: Str) -> Length {
  if word.bytes.all(c => c is '0'..='9' | '.') and Millimeters.read(word) is some(value) {
    if Length.of(value) is some(length) { return length }
  }

  fail @error("\"{word}\" isn't a length from 0 to 1000000 mm, with up to 4 decimal places")
}

fn Line.integer(self, word: Str, low: Int, high: Int) -> Int {
  if word.to_int() is some(number) and low <= number <= high { return number }
  fail @error("\"{word}\" isn't a whole number from {low} to {high}")
}

fn Line.reading(self, word: Str, dial: Dial) -> Reading {
  highest = dial.divisions - 1
  (before, some(after)) = word.cut(':') else return Reading { digits: @integer(word, 0, highest) }
  (Reading { turns: @integer(before, -999, 999), digits: @integer(after, 0, highest) }) catch _ {
    fail @error(
      "\"{word}\" isn't TURNS:DIGITS, with turns from -999 to 999 and digits from 0 to {highest}"
    )
  }
}

// Returns a file's bytes as text, or fails with the first line that isn't UTF-8.
pub fn decode(bytes: [u8]) -> Text {
  if bytes.utf8() is some(text) { return text }
  at = bytes.split('\n').list().find_where(line => line.utf8() is none)
    else panic("no character spans a line break")

  fail BadLine { line: at + 1, message: "this line isn't UTF-8 text" }
}

// Leaves out blank lines and comments.
fn meaningful_lines(text: Str) -> List<Line> {
  var lines = List<Line>()
  for at, line in text.lines() {
    if line.is_blank() or line.trim_start().starts_with("#") { continue }
    lines.push(Line { number: at + 1, words: line.words().map(word => Text(word)) })
  }

  lines
}

const header_lines = 5

fn parse_header(lines: [Line]) -> (Mirror, Dial) {
  [title, width, curve, light, scale, ..] = lines else fail BadLine {
    line: lines.last()?.number else 1,
    message: "a notebook begins with the lines mirror, diameter, radius, source and dial",
  }

  ["mirror", _, ..] = title.words else fail title.error("expected: mirror NAME")
  ["diameter", diameter_word] = width.words else fail width.error("expected: diameter MM")
  ["radius", radius_word] = curve.words else fail curve.error("expected: radius MM")
  source: Source = match light.words {
    ["source", "fixed"] => :fixed
    ["source", "moving"] => :moving
    else => fail light.error("expected: source fixed, or source moving")
  }

  (diameter, radius) = (width.length(diameter_word), curve.length(radius_word))
  if diameter == 0 { fail width.error("the diameter can't be 0") }
  if radius * 2 < diameter {
    fail curve.error("the radius of curvature can't be less than half the diameter")
  }

  (Mirror { name: title.words[1..].join(" "), diameter, radius, source }, parse_dial(scale))
}

fn parse_dial(line: Line) -> Dial {
  ["dial", divisions, travel] = line.words else fail line.error("expected: dial DIVISIONS MM")
  turn = line.length(travel)
  if turn == 0 { fail line.error("a turn can't be 0 mm") }
  Dial { divisions: line.integer(divisions, 2, 100_000), turn }
}

fn parse_mask(line: Line, mirror: Mirror) -> Mask {
  [_, name, _, _, _, ..] =
    line.words else fail line.error("expected: mask NAME EDGE EDGE EDGE..., for two rings or more")

  var edges = List<Length>()
  for word in line.words[2..] {
    edge = line.length(word)
    if edges.last() is some(inner) and edge <= inner {
      fail line.error("each edge has to be farther out than the one before it")
    }

    if edge * 2 > mirror.diameter {
      fail line.error("the edge at {word} mm from the center is off the mirror")
    }

    edges.push(edge)
  }

  Mask { name, edges }
}

fn parse_session(line: Line) -> Session {
  [_, day, ..] = line.words else fail line.error("expected: session YYYY-MM-DD NOTE")

  // Python's dates begin with the year 1.
  if time.Date.parse(day) is some(date) and date.year >= 1 {
    return Session { date, note: line.words[2..].join(" ") }
  }

  fail line.error("\"{day}\" isn't a date such as 2026-11-02")
}

fn parse_pass(line: Line, masks: Map<Text, Mask>, dial: Dial) -> Pass {
  [_, name, way, ..] = line.words else fail line.error("expected: pass MASK DIRECTION READING...")
  mask = masks.get(name) else fail line.error("no mask named \"{name}\" comes before this line")
  direction = Direction.from_name(way) else fail line.error("\"{way}\" isn't inward or outward")

  readings = line.words[3..].map(word => line.reading(word, dial))
  if readings.size != mask.ring_count() {
    fail line.error("expected {mask.ring_count()} readings, but found {readings.size}")
  }

  if readings.any(reading => reading.is_full()) and not has_full_ends(readings) {
    fail line.error("a pass with a full reading has to begin and end with one")
  }

  Pass { line: line.number, mask, direction, readings }
}

fn Session.add_expectation(edit self, line: Line) {
  [_, percent] = line.words else fail line.error("expected: expect PERCENT")
  if @expected_correction is not none { fail line.error("this session already has an expect line") }
  @expected_correction = line.integer(percent, -1000, 1000)
}

pub fn parse(text: Str) -> Notebook {
  lines = meaningful_lines(text)
  (mirror, dial) = parse_header(lines)
  var masks = Map<Text, Mask>(), sessions = List<Session>()
  for line in lines[header_lines..] {
    match line.words[0] {
      "mask" => {
        mask = parse_mask(line, mirror)
        if masks.has(mask.name) {
          fail line.error("there's already a mask named \"{mask.name}\"")
        }

        masks[mask.name] = mask
      }
      "session" => sessions.push(parse_session(line))
      "expect" | "pass" if sessions.is_empty() => fail line.error("expected a session line first")
      "expect" => sessions[sessions.size - 1].add_expectation(line)
      "pass" => sessions[sessions.size - 1].passes.push(parse_pass(line, masks, dial))
      else => fail line.error("expected mask, session, expect or pass")
    }
  }

  Notebook { mirror, dial, sessions }
}
