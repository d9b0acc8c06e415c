// Lists every reading with its turns restored.
import unicode
import ./notebook { Notebook, Pass, Session }
import ./turns

fn pass_table(book: Notebook, session: Session, pass: Pass) -> Text {
  var rows: List<List<Text>> = [["ring", "digits", "turns", "mm"]]
  positions = turns.restore(book.mirror, book.dial, turns.expected_correction(session), pass)
  for at, position in positions {
    reading = pass.readings[at]
    var row: List<Text> = ["{pass.ring_at(at) + 1}", "{reading.digits}"]
    if position is some(from_first) {
      from_zero = pass.readings[0].face_value(book.dial.divisions) + from_first
      row.push("{from_zero.floor_div(book.dial.divisions)}")
      row.push((F64(from_zero) * book.dial.step()).to_fixed(3))
      if reading.is_full() { row.push("full") }
    } else {
      row += ["?", "?", "left out: two turn counts are equally plausible"]
    }

    rows.push(row)
  }

  unicode.format_table(rows, [:right, :right, :right, :right])
}

pub fn text(book: Notebook) -> Text {
  var blocks = List<Text>()
  for session in book.sessions {
    for pass in session.passes {
      title = "{session.date}, line {pass.line}: {pass.direction.name} with mask {pass.mask.name}"
      blocks.push("{title}\n{pass_table(book, session, pass)}")
    }
  }

  blocks.join("\n")
}
