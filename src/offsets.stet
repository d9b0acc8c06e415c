// Proves that adding an offset to the readings changes nothing that's found in a notebook.
part of survey

// The same passes, each with an offset of its own added to every reading.
spec fn are_offset(passes: [Pass], moved: [Pass], divisions: Divisions) -> Bool {
  moved.size == passes.size and every at, pass in passes {
    moved[at].line == pass.line
      and any offset: Int { turns.is_offset(pass, moved[at], offset, divisions) }
  }
}

spec fn are_offset_sessions(sessions: [Session], moved: [Session], divisions: Divisions) -> Bool {
  moved.size == sessions.size and every at, session in sessions {
    Session { ..moved[at], passes: session.passes } == session
      and are_offset(session.passes, moved[at].passes, divisions)
  }
}

spec fn places(flags: [Flag]) -> [(Int, Int)] { flags.map(flag => (flag.line, flag.ring)) }

// The findings are the same in all but the digits that they quote for readings left out.
spec fn are_alike(a: Finding, b: Finding) -> Bool {
  places(a.flags) == places(b.flags) and identical(Finding { ..a, flags: b.flags }, b)
}

pub proof fn offsets_change_no_finding(book: Notebook, moved: Notebook) {
  require moved.mirror == book.mirror, moved.dial == book.dial
  require are_offset_sessions(book.sessions, moved.sessions, book.dial.divisions)

  // The proof says nothing of a call that panics.
  require findings(book) returns _, findings(moved) returns _

  claim findings(moved).size == findings(book).size
  claim every at, finding in findings(book) { are_alike(finding, findings(moved)[at]) }

  (sessions, others) = (by_date(book.sessions), by_date(moved.sessions))
  prove book.sessions.map(session => session.date) == moved.sessions.map(session => session.date)
  same_headings(sessions, others, book.dial.divisions)

  (found, also) = (findings(book), findings(moved))
  prove every at, finding in found {
    are_alike(Finding { ..finding, effect: none }, Finding { ..also[at], effect: none })
  } by {
    prove also[at].session == finding.session and also[at].mask == finding.mask
    (session, other) = (sessions[finding.session - 1], others[finding.session - 1])
    same_selection(session.passes, other.passes, finding.mask, book.dial.divisions)
    same_examination(
      book,
      moved,
      finding.session,
      session,
      other,
      combine.with_mask(session.passes, finding.mask),
      combine.with_mask(other.passes, finding.mask),
    )
  }

  same_effects(found, also)
}

proof fn same_masks(passes: [Pass], moved: [Pass], divisions: Divisions) {
  require are_offset(passes, moved, divisions)
  claim combine.masks_used(passes) == combine.masks_used(moved)

  if passes.size > 0 {
    same_masks(passes[..passes.size - 1], moved[..passes.size - 1], divisions)
  }
}

proof fn same_headings(sessions: [Session], moved: [Session], divisions: Divisions) {
  require are_offset_sessions(sessions, moved, divisions)
  claim headings(sessions) == headings(moved)

  if sessions.size > 0 {
    last = sessions.size - 1
    same_headings(sessions[..last], moved[..last], divisions)
    same_masks(sessions[last].passes, moved[last].passes, divisions)
  }
}

proof fn same_selection(passes: [Pass], moved: [Pass], mask: Mask, divisions: Divisions) {
  require are_offset(passes, moved, divisions)
  claim are_offset(
    passes.filter(pass => pass.mask == mask),
    moved.filter(pass => pass.mask == mask),
    divisions,
  )

  if passes.size > 0 {
    same_selection(passes[..passes.size - 1], moved[..passes.size - 1], mask, divisions)
  }
}

proof fn same_turns(
  mirror: Mirror,
  dial: Dial,
  series_guide: [F64],
  passes: [Pass],
  moved: [Pass],
) {
  require are_offset(passes, moved, dial.divisions)
  claim every at, pass in passes {
    turns.restore(mirror, dial, series_guide, moved[at])
      == turns.restore(mirror, dial, series_guide, pass)
  }

  prove every at, pass in passes {
    every offset: Int {
      if turns.is_offset(pass, moved[at], offset, dial.divisions) {
        turns.restore(mirror, dial, series_guide, moved[at])
          == turns.restore(mirror, dial, series_guide, pass)
      }
    }
  } by {
    turns.offset_is_ignored(mirror, dial, series_guide, pass, moved[at], offset)
  }
}

proof fn same_pins(passes: [Pass], moved: [Pass], divisions: Divisions) {
  require are_offset(passes, moved, divisions)
  claim guide.have_same_pins(passes, moved, divisions)
}

proof fn same_positions(
  mirror: Mirror,
  dial: Dial,
  correction: Percent,
  series: Series,
  other: Series,
) {
  require other.mask == series.mask, are_offset(series.passes, other.passes, dial.divisions)
  require turns.count(mirror, dial, correction, series) returns _
  require turns.count(mirror, dial, correction, other) returns _
  claim turns.count(mirror, dial, correction, other)
    == turns.count(mirror, dial, correction, series)

  guide.only_pins_matter(mirror, dial, correction, series, other)
  series_guide = guide.for_series(mirror, dial, correction, series)
  same_turns(mirror, dial, series_guide, series.passes, other.passes)
}

proof fn same_places(pass: Pass, moved: Pass, positions: [Int?]) {
  require moved.line == pass.line, moved.direction == pass.direction
  require moved.readings.size == pass.readings.size
  claim places(left_out(pass, positions)) == places(left_out(moved, positions))
}

proof fn same_flags(passes: [Pass], moved: [Pass], positions: [List<Int?>], divisions: Divisions) {
  require are_offset(passes, moved, divisions), passes.size <= positions.size
  claim places(all_left_out(passes, positions)) == places(all_left_out(moved, positions))

  if passes.size > 0 {
    last = passes.size - 1
    same_flags(passes[..last], moved[..last], positions, divisions)
    same_places(passes[last], moved[last], positions[last])
  }
}

proof fn same_examination(
  book: Notebook,
  moved: Notebook,
  number: Int,
  session: Session,
  other: Session,
  series: Series,
  moved_series: Series,
) {
  require moved.mirror == book.mirror, moved.dial == book.dial
  require Session { ..other, passes: session.passes } == session
  require moved_series.mask == series.mask
  require are_offset(series.passes, moved_series.passes, book.dial.divisions)
  require examine(book, number, session, series) returns _
  require examine(moved, number, other, moved_series) returns _
  claim are_alike(
    examine(book, number, session, series),
    examine(moved, number, other, moved_series),
  )

  (a, b) = (examine(book, number, session, series), examine(moved, number, other, moved_series))
  correction = turns.expected_correction(session)
  same_positions(book.mirror, book.dial, correction, series, moved_series)
  if session.expected_correction is none {
    same_positions(book.mirror, book.dial, 0, series, moved_series)
  }

  positions = turns.count(book.mirror, book.dial, correction, series)
  figure.only_positions_matter(book.mirror, book.dial, series, positions, moved_series, positions)
  same_flags(series.passes, moved_series.passes, positions, book.dial.divisions)
  same_pins(series.passes, moved_series.passes, book.dial.divisions)
  prove a.title == b.title
}

proof fn same_effects(found: [Finding], also: [Finding]) {
  require found.size == also.size
  require every at, finding in found {
    are_alike(Finding { ..finding, effect: none }, Finding { ..also[at], effect: none })
  }

  require every at, finding in found { is_right_effect(finding.effect, found[..at], finding) }
  require every at, finding in also { is_right_effect(finding.effect, also[..at], finding) }
  claim every at, finding in found { are_alike(finding, also[at]) }
}
