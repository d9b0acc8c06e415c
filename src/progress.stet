// The report at a glance, with a line for each of its sections.
import ./notebook { Mask, Mirror, Notebook }
import ./rating
import ./survey { Finding }
import ./verdict { Wave }

table Standing   | words: Str {
  meets_goal     | "meets the goal"
  keep_polishing | "keep polishing"
  cant_tell      | "can't tell"
}

table Closing | line: Str {
  finished    | "The mirror is finished.\n"
  unmeasured  | "Measure the whole mirror before calling it finished.\n"
  unfinished  | "The mirror isn't finished yet.\n"
  unknown     | "Can't tell yet whether the mirror is finished.\n"
}

// This goes by the report's verdict and not by the peak alone, since a shape that's in doubt tells
// nobody to polish or to stop.
fn standing(finding: Finding, wave: Wave) -> Standing {
  claim (result is :cant_tell) == not survey.is_trusted(finding)
  claim if survey.is_trusted(finding) and finding.figure is some(figure) {
    (result is :keep_polishing) == verdict.is_too_high(figure.peak(), wave)
  }

  figure = finding.figure else return :cant_tell
  match verdict.decide(figure, finding.assumes_parabola, wave) {
    :finished => :meets_goal
    :polish(_) => :keep_polishing
    :measure_again(_) | :add_expect_line => :cant_tell
  }
}

fn label(finding: Finding) -> Text {
  "Session {finding.session}, {finding.date}, mask {finding.mask.name}: "
}

fn line(finding: Finding, wave: Wave) -> Text {
  // The nanometers are the same peak that the report shows, and the rating is of those.
  claim result
    == label(finding).bytes
      + if finding.figure is some(figure) {
        signed_decimal(figure.peak())
          + " nm, "
          + rating.text(figure.peak())
          + ", "
          + standing(finding, wave).words
          + "\n"
      } else {
        "can't tell\n".bytes
      }

  var out = label(finding)
  if finding.figure?.peak() is some(peak) { out.add("{peak} nm, {rating.text(peak)}, ") }
  out + standing(finding, wave).words + "\n"
}

spec fn has_high_ring(finding: Finding, wave: Wave) -> Bool {
  finding.figure is some(figure) and any ring in figure.rings { verdict.misses_goal(ring, wave) }
}

// Goes by the last finding. But all of a session's masks show the same glass, so one of them can't
// finish the mirror while another has a ring that's high or in doubt.
fn overall(findings: [Finding], wave: Wave) -> Standing {
  require findings.size > 0

  // The mirror is finished just when no ring of the last session is high or in doubt.
  claim (result is :meets_goal) == every finding in findings {
    if finding.session == findings[findings.size - 1].session {
      survey.is_trusted(finding) and not has_high_ring(finding, wave)
    }
  }

  // It's only called unfinished for a high ring in one of that session's trusted shapes.
  claim if result is :keep_polishing {
    any finding in findings {
      finding.session == findings[findings.size - 1].session
        and survey.is_trusted(finding)
        and has_high_ring(finding, wave)
    }
  }

  claim if standing(findings[findings.size - 1], wave) is not :meets_goal {
    result == standing(findings[findings.size - 1], wave)
  }

  last = findings[findings.size - 1]
  if standing(last, wave) is not :meets_goal { return standing(last, wave) }

  standings =
    findings.filter(each => each.session == last.session).map(each => standing(each, wave))
  if standings.has(:keep_polishing) { return :keep_polishing }
  if standings.has(:cant_tell) { :cant_tell } else { :meets_goal }
}

// How far from the center to the rim a mask has to begin and end, to span the mirror. These allow
// for a diagonal over the center, and a bevel at the rim.
const latest_start_percent = 30
const earliest_end_percent = 95

fn spans(mask: Mask, mirror: Mirror) -> Bool {
  (hole_diameter, outer_diameter) = (mask.edges[0] * 2, mask.edges[mask.ring_count()] * 2)
  hole_diameter * 100 <= mirror.diameter * latest_start_percent
    and outer_diameter * 100 >= mirror.diameter * earliest_end_percent
}

// The last session, even if it has no passes, has one whose mask begins within 30% of the way to
// the rim, and ends at 95% or beyond.
spec fn last_session_spans_mirror(book: Notebook) -> Bool {
  survey.by_date(book.sessions).last() is some(session) and any pass in session.passes {
    edges = pass.mask.edges
    edges[0] * 2 * 100 <= book.mirror.diameter * 30
      and edges[edges.size - 1] * 2 * 100 >= book.mirror.diameter * 95
  }
}

// Returns whether one of the last session's findings has a mask that spans the mirror.
fn has_spanning_finding(book: Notebook, findings: [Finding]) -> Bool {
  proved require survey.findings(book) returns _ and identical(findings, survey.findings(book))
  claim result == last_session_spans_mirror(book)

  // So it's that very session that `overall` goes by.
  claim if result {
    findings.size > 0 and findings[findings.size - 1].session == book.sessions.size
  }

  prove every mask: Mask {
    (any each in findings { each.session == book.sessions.size and each.mask == mask })
      == (survey.by_date(book.sessions).last() is some(last)
        and any pass in last.passes { pass.mask == mask })
  } by {
    survey.last_session_is_found(book, mask)
  }

  if findings.size > 0 {
    proof survey.last_session_is_found(book, findings[0].mask)
  }

  findings.any(each => each.session == book.sessions.size and spans(each.mask, book.mirror))
}

table closing_for(outcome: Standing, is_spanned: Bool) -> Closing {
  :meets_goal     | true  => :finished
  :meets_goal     | false => :unmeasured
  :keep_polishing | _     => :unfinished
  :cant_tell      | _     => :unknown
}

fn with_closing_line(lines: Str, outcome: Standing, is_spanned: Bool) -> Text {
  claim result == lines + closing_for(outcome, is_spanned).line
  claim result.ends_with("The mirror is finished.\n") == (outcome is :meets_goal and is_spanned)

  closing = closing_for(outcome, is_spanned)
  out = "{lines}{closing.line}"

  // Only one closing line ends in those words. None is shorter than they are, so the lines above it
  // have no part in the match.
  prove every each: Closing {
    each.line.ends_with(Closing.finished.line) == (each is :finished)
  }

  out
}

pub fn text(book: Notebook, wave: Wave) -> Text {
  // Nobody is told that the mirror is finished on the strength of glass that wasn't measured.
  claim if result.ends_with("The mirror is finished.\n") { last_session_spans_mirror(book) }

  // The list is a line for each finding, and then the closing line.
  spec found = survey.findings(book)
  claim if found.size > 0 {
    result
      == found.map(finding => line(finding, wave)).join("")
        + closing_for(overall(found, wave), last_session_spans_mirror(book)).line
  }

  findings = survey.findings(book)
  if findings.is_empty() { return "There are no passes yet.\n" }
  lines = findings.map(finding => line(finding, wave))
  with_closing_line(lines.join(""), overall(findings, wave), has_spanning_finding(book, findings))
}
