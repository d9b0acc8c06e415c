// Lists every reading with its turns restored.
import unicode
import ./combine
import ./guide
import ./notebook { Notebook, Pass, Session }
import ./turns

// Returns the guide for each mask that the session uses, by the mask's name.
fn guides(book: Notebook, session: Session) -> Map<Text, List<F64>> {
  correction = turns.expected_correction(session)
  var by_name = Map<Text, List<F64>>()
  for name, passes in session.passes.group_by(pass => pass.mask.name) {
    series = combine.with_mask(passes, passes[0].mask)
    by_name[name] = guide.for_series(book.mirror, book.dial, correction, series)
  }

  by_name
}

fn pass_table(book: Notebook, expected: [F64], pass: Pass) -> Text {
  var rows: List<List<Text>> = [["ring", "digits", "turns", "mm"]]
  positions = turns.restore(book.mirror, book.dial, expected, pass)
  for at, position in positions {
    reading = pass.readings[at]
    var row: List<Text> = ["{pass.ring_at(at) + 1}", "{reading.digits}"]
    if position is some(from_first) {
      from_zero = pass.readings[0].face_value(book.dial.divisions) + from_first
      row.push("{from_zero.floor_div(book.dial.divisions)}")
      row.push((F64(from_zero) * book.dial.step()).to_fixed(3))
      if reading.is_full() { row.push("full") }
    } else {
      row += ["?", "?", "left out: two turn counts are equally plausible"]
    }

    rows.push(row)
  }

  unicode.format_table(rows, [:right, :right, :right, :right])
}

pub fn text(book: Notebook) -> Text {
  var blocks = List<Text>()
  for session in book.sessions {
    expected = guides(book, session)
    for pass in session.passes {
      title = "{session.date}, line {pass.line}: {pass.direction.name} with mask {pass.mask.name}"
      blocks.push("{title}\n{pass_table(book, expected[pass.mask.name], pass)}")
    }
  }

  blocks.join("\n")
}
