// Lists every reading with its turns restored.
import unicode
import ./combine
import ./notebook { Dial, Notebook, Pass, Session }
import ./turns

// Returns the positions for each of the session's passes, by the pass's line.
fn positions_by_line(book: Notebook, session: Session) -> Map<Int, List<Int?>> {
  correction = turns.expected_correction(session)
  var by_line = Map<Int, List<Int?>>()
  for _, passes in session.passes.group_by(pass => pass.mask.name) {
    series = combine.with_mask(passes, passes[0].mask)
    for at, positions in take turns.count(book.mirror, book.dial, correction, series) {
      by_line[series.passes[at].line] = positions
    }
  }

  by_line
}

fn pass_table(dial: Dial, pass: Pass, positions: [Int?]) -> Text {
  var rows: List<List<Text>> = [["ring", "digits", "turns", "mm"]]
  for at, position in positions {
    reading = pass.readings[at]
    var row: List<Text> = ["{pass.ring_at(at) + 1}", "{reading.digits}"]
    if position is some(from_first) {
      from_zero = pass.readings[0].face_value(dial.divisions) + from_first
      row.push("{from_zero.floor_div(dial.divisions)}")
      row.push((F64(from_zero) * dial.step()).to_fixed(3))
      if reading.is_full() { row.push("full") }
    } else {
      row += ["?", "?", "left out: two turn counts are equally plausible"]
    }

    rows.push(row)
  }

  unicode.format_table(rows, [:right, :right, :right, :right])
}

pub fn text(book: Notebook) -> Text {
  var blocks = List<Text>()
  for session in book.sessions {
    positions = positions_by_line(book, session)
    for pass in session.passes {
      title = "{session.date}, line {pass.line}: {pass.direction.name} with mask {pass.mask.name}"
      blocks.push("{title}\n{pass_table(book.dial, pass, positions[pass.line])}")
    }
  }

  blocks.join("\n")
}
