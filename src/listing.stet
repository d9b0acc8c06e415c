// Lists every reading with its turns restored.
import unicode
import ./combine
import ./notebook { Dial, Notebook, Pass, Session }
import ./turns

// Returns the positions for each of the session's passes, in the notebook's order.
fn count_session(book: Notebook, session: Session) -> List<List<Int?>> {
  correction = turns.expected_correction(session)
  indexes = List.filled_by(session.passes.size, at => at)
  var all = List.filled(session.passes.size, List<Int?>())
  for _, with_one_mask in indexes.group_by(at => session.passes[at].mask.name) {
    passes = with_one_mask.map(at => session.passes[at])
    series = combine.with_mask(passes, passes[0].mask)
    for done, positions in take turns.count(book.mirror, book.dial, correction, series) {
      all[with_one_mask[done]] = positions
    }
  }

  all
}

fn pass_table(dial: Dial, pass: Pass, positions: [Int?]) -> Text {
  var rows: List<List<Text>> = [["ring", "digits", "turns", "mm"]]
  for at, position in positions {
    reading = pass.readings[at]
    var row: List<Text> = ["{pass.ring_at(at) + 1}", "{reading.digits}"]
    if position is some(from_first) {
      from_zero = pass.readings[0].face_value(dial.divisions) + from_first
      row.push("{from_zero.floor_div(dial.divisions)}")
      row.push((F64(from_zero) * dial.step()).to_fixed(3))
      if reading.is_full() { row.push("full") }
    } else {
      row += ["?", "?", "left out: two turn counts are equally plausible"]
    }

    rows.push(row)
  }

  unicode.format_table(rows, [:right, :right, :right, :right])
}

pub fn text(book: Notebook) -> Text {
  var blocks = List<Text>()
  for session in book.sessions {
    positions = count_session(book, session)
    for at, pass in session.passes {
      title = "{session.date}, line {pass.line}: {pass.direction.name} with mask {pass.mask.name}"
      blocks.push("{title}\n{pass_table(book.dial, pass, positions[at])}")
    }
  }

  blocks.join("\n")
}
