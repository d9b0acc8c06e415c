// Measures and wraps the chart's text, as DejaVu Sans would draw it. Lengths are in pixels.
import unicode
import ./dejavu_sans

pub table Style | size: Int | is_bold: Bool | line_height: Int {
  name          | 20        | true          | 26
  title         | 15        | true          | 20
  strong        | 12        | true          | 16
  plain         | 12        | false         | 16
}

// A character that isn't listed counts as the font's widest, so that its line is sure to fit.
fn Style.advance(self, letter: Char) -> F64 {
  hundredths: Int = if @is_bold {
    dejavu_sans.bold.get(Int(letter)) else dejavu_sans.widest_bold
  } else {
    dejavu_sans.regular.get(Int(letter)) else dejavu_sans.widest_regular
  }

  F64(hundredths * @size) / 100.0
}

pub fn Style.width(self, text: Str) -> F64 {
  var total = 0.0
  for letter in text.chars { total += @advance(letter) }
  total
}

// Returns how much more room a line needs, both above and below, for accents that stack up. The
// line height allows for one, and each of the others takes under a third of an em.
pub fn Style.padding(self, line: Str) -> Int {
  var stacked = 0, most = 1
  for letter in line.chars {
    stacked = if unicode.category(letter) is :nonspacing_mark { stacked + 1 } else { 0 }
    most = max(most, stacked)
  }

  (most - 1) * @size.ceil_div(3)
}

// Returns how many bytes go on the first line. That's at least one character.
fn Style.first_line_size(self, text: Str, room: F64) -> Int {
  var used = 0.0, after_space = 0
  for (at, letter) in unicode.char_indices(text) {
    used += @advance(letter)
    if letter == ' ' {
      after_space = at + 1
    } else if used > room and at > 0 {
      if after_space > 0 { return after_space }

      // A letter stays with its accents, unless they fill the line by themselves. The search
      // would read on to the last of them, so it's only shown this line.
      start = unicode.grapheme_start(text[..at + letter.utf8_size()], at)
      return if start > 0 { start } else { at }
    }
  }

  text.size
}

// Breaks at spaces, or within a word that's too long for a line. A line keeps the space that ends
// it.
pub fn Style.wrap(self, text: Str, room: F64) -> List<Text> {
  // Nothing is lost, added or moved.
  claim result.join("") == text

  var lines = List<Text>(), done = 0
  while done < text.size {
    end = done + @first_line_size(text[done..], room)
    lines.push(text[done..end])
    done = end
  }

  lines
}
