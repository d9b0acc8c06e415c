// Checks this program against the old reader, on the sessions that are simple enough for it.
import ./combine
import ./figure
import ./notebook { Notebook, Pass, Session }
import ./old_reader { OldSession }
import ./turns

pub table Skip | reason: Str {
  no_passes    | "it has no passes"
  mixed_masks  | "it uses more than one mask"
  part_full    | "a pass has both full and short readings"
  flagged      | "a reading was left out"
  turned       | "the dial passed zero"
}

fn is_part_full(pass: Pass) -> Bool {
  pass.is_pinned() and not pass.readings.all(reading => reading.is_full())
}

// The old reader takes readings at face value, so that has to be right for every one of them.
fn why_not_simple(book: Notebook, session: Session) -> Skip? {
  // No simple session escapes the comparison.
  spec has_one_mask = session.passes.all(pass => pass.mask == session.passes[0].mask)
  claim (result is none)
    == (session.passes.size > 0 and has_one_mask and every done, pass in session.passes {
      series = combine.with_mask(session.passes, session.passes[0].mask)
      positions = turns.count(book.mirror, book.dial, session.expected_correction else 100, series)
      every at, reading in pass.readings {
        (reading.turns is none) == (pass.readings[0].turns is none)
          and (reading.turns is not none
            or (positions[done][at] is some(from_first)
              and from_first == reading.digits - pass.readings[0].digits))
      }
    })

  // Only a second mask comes ahead of a pass with both kinds of reading.
  claim (result is some(:part_full))
    == (has_one_mask and session.passes.any(pass => {
      pass.readings.any(reading => reading.turns is none)
        and pass.readings.any(reading => reading.turns is not none)
    }))

  first = session.passes.first() else return :no_passes
  if session.passes.any(pass => pass.mask != first.mask) { return :mixed_masks }
  if session.passes.any(pass => is_part_full(pass)) { return :part_full }

  series = combine.with_mask(session.passes, first.mask)
  positions = turns.count(book.mirror, book.dial, turns.expected_correction(session), series)
  for done, pass in session.passes {
    // It's all full, so its face values are its positions.
    if pass.is_pinned() { continue }
    for at, position in positions[done] {
      from_first = position else return :flagged
      if pass.readings[0].digits + from_first != pass.readings[at].digits { return :turned }
    }
  }

  none
}

// The two readers round differently, so they only have to agree to a millionth of the largest
// value.
fn are_close(ours: [F64], theirs: [F64]) -> Bool {
  if ours.size != theirs.size { return false }
  var largest = 1.0
  for value in ours { largest = max(largest, value.abs()) }
  every at in 0..ours.size { (ours[at] - theirs[at]).abs() <= largest * 1e-6 }
}

pub type Outcome = agrees | skipped(Skip) | differs(Text)

fn compare(book: Notebook, session: Session, theirs: OldSession) -> Outcome {
  claim if result is :skipped(_) { why_not_simple(book, session) is not none }

  // What agrees is the shape that the report shows.
  claim if result is :agrees {
    series = combine.with_mask(session.passes, session.passes[0].mask)
    positions = turns.count(book.mirror, book.dial, session.expected_correction else 100, series)
    figure.measure(book.mirror, book.dial, series, positions) is some(shape)
      and are_close(shape.rings.filter_map(ring => ring.measured?.focus), theirs.focus)
      and are_close(shape.profile, theirs.profile)
  }

  if theirs.date != "{session.date}" { return :differs("the old reader's date is {theirs.date}") }
  if why_not_simple(book, session) is some(skip) { return :skipped(skip) }

  series = combine.by_mask(session.passes)[0]
  positions = turns.count(book.mirror, book.dial, turns.expected_correction(session), series)
  ours = figure.measure(book.mirror, book.dial, series, positions)
    else panic("whole passes always give a shape")

  focus = ours.rings.filter_map(ring => ring.measured?.focus)
  if not are_close(focus, theirs.focus) {
    return :differs("focus is {focus} mm, but the old reader has {theirs.focus}")
  }

  if not are_close(ours.profile, theirs.profile) {
    return :differs("heights are {ours.profile} nm, but the old reader has {theirs.profile}")
  }

  :agrees
}

pub data Comparison { text: Text, all_agree: Bool }

pub fn compare_all(book: Notebook, theirs: [OldSession]) -> Comparison {
  claim result.all_agree
    == (theirs.size == book.sessions.size and every at, session in book.sessions {
      compare(book, session, theirs[at]) is not :differs(_)
    })

  if theirs.size != book.sessions.size {
    text = "The old reader found {theirs.size} sessions, and not {book.sessions.size}.\n"
    return Comparison { text, all_agree: false }
  }

  outcomes = List.filled_by(theirs.size, at => compare(book, book.sessions[at], theirs[at]))
  var out = ""
  for at, outcome in outcomes {
    words: Text = match outcome {
      :agrees => "agrees"
      :skipped(skip) => "skipped, since {skip.reason}"
      :differs(how) => "DIFFERS: {how}"
    }

    out.add("{book.sessions[at].date} {words}\n")
  }

  agreed = outcomes.count(outcome => outcome is :agrees)
  differed = outcomes.count(outcome => outcome is :differs(_))
  out.add("{agreed} agreed, {differed} differed, {outcomes.size - agreed - differed} skipped\n")
  Comparison { text: out, all_agree: differed == 0 }
}
