// The report at a glance, with a line for each of its sections.
import ./notebook { Mask, Mirror, Notebook }
import ./rating
import ./survey { Finding }
import ./verdict { Wave }

table Standing   | words: Str       | closing_line: Str {
  meets_goal     | "meets the goal" | "The mirror is finished."
  keep_polishing | "keep polishing" | "The mirror isn't finished yet."
  cant_tell      | "can't tell"     | "Can't tell yet whether the mirror is finished."
}

// This goes by the report's verdict and not by the peak alone, since a shape that's in doubt tells
// nobody to polish or to stop.
fn standing(finding: Finding, wave: Wave) -> Standing {
  claim (result is :cant_tell) == not survey.is_trusted(finding)
  claim if survey.is_trusted(finding) and finding.figure is some(figure) {
    (result is :keep_polishing) == verdict.is_too_high(figure.peak(), wave)
  }

  figure = finding.figure else return :cant_tell
  match verdict.decide(figure, finding.assumes_parabola, wave) {
    :finished => :meets_goal
    :polish(_) => :keep_polishing
    :measure_again(_) | :add_expect_line => :cant_tell
  }
}

fn label(finding: Finding) -> Text {
  "Session {finding.session}, {finding.date}, mask {finding.mask.name}: "
}

fn line(finding: Finding, wave: Wave) -> Text {
  // The nanometers are the same peak that the report shows, and the rating is of those.
  claim result
    == label(finding).bytes
      + if finding.figure is some(figure) {
        signed_decimal(figure.peak())
          + " nm, "
          + rating.text(figure.peak())
          + ", "
          + standing(finding, wave).words
          + "\n"
      } else {
        "can't tell\n".bytes
      }

  var out = label(finding)
  if finding.figure?.peak() is some(peak) { out.add("{peak} nm, {rating.text(peak)}, ") }
  out + standing(finding, wave).words + "\n"
}

spec fn has_high_ring(finding: Finding, wave: Wave) -> Bool {
  finding.figure is some(figure) and any ring in figure.rings { verdict.misses_goal(ring, wave) }
}

// Goes by the last finding. But all of a session's masks show the same glass, so one of them can't
// finish the mirror while another has a ring that's high or in doubt.
fn overall(findings: [Finding], wave: Wave) -> Standing {
  require findings.size > 0

  // The mirror is finished just when no ring of the last session is high or in doubt.
  claim (result is :meets_goal) == every finding in findings {
    if finding.session == findings[findings.size - 1].session {
      survey.is_trusted(finding) and not has_high_ring(finding, wave)
    }
  }

  // It's only called unfinished for a high ring in one of that session's trusted shapes.
  claim if result is :keep_polishing {
    any finding in findings {
      finding.session == findings[findings.size - 1].session
        and survey.is_trusted(finding)
        and has_high_ring(finding, wave)
    }
  }

  claim if standing(findings[findings.size - 1], wave) is not :meets_goal {
    result == standing(findings[findings.size - 1], wave)
  }

  last = findings[findings.size - 1]
  if standing(last, wave) is not :meets_goal { return standing(last, wave) }

  standings =
    findings.filter(each => each.session == last.session).map(each => standing(each, wave))
  if standings.has(:keep_polishing) { return :keep_polishing }
  if standings.has(:cant_tell) { :cant_tell } else { :meets_goal }
}

// The limits allow for a diagonal over the center, and a bevel at the rim.
fn spans(mask: Mask, mirror: Mirror) -> Bool {
  (first, last) = (mask.edges[0], mask.edges[mask.ring_count()])
  first * 20 <= mirror.diameter * 3 and last * 40 >= mirror.diameter * 19
}

// The last session, even if it has no passes, has one whose mask begins within 30% of the way to
// the rim, and ends at 95% or beyond.
spec fn was_last_measured_whole(book: Notebook) -> Bool {
  survey.by_date(book.sessions).last() is some(session) and any pass in session.passes {
    edges = pass.mask.edges
    edges[0] * 2 * 100 <= book.mirror.diameter * 30
      and edges[edges.size - 1] * 2 * 100 >= book.mirror.diameter * 95
  }
}

fn is_measured_whole(book: Notebook, findings: [Finding]) -> Bool {
  proved require survey.findings(book) returns _ and identical(findings, survey.findings(book))
  claim result == was_last_measured_whole(book)

  // So it's that very session that `overall` goes by.
  claim if result {
    findings.size > 0 and findings[findings.size - 1].session == book.sessions.size
  }

  prove every mask: Mask {
    (any each in findings { each.session == book.sessions.size and each.mask == mask })
      == (survey.by_date(book.sessions).last() is some(last)
        and any pass in last.passes { pass.mask == mask })
  } by {
    survey.last_session_is_found(book, mask)
  }

  if findings.size > 0 {
    proof survey.last_session_is_found(book, findings[0].mask)
  }

  findings.any(each => each.session == book.sessions.size and spans(each.mask, book.mirror))
}

fn closing_line(outcome: Standing, is_whole: Bool) -> Str {
  if outcome is :meets_goal and not is_whole {
    "Measure the whole mirror before calling it finished."
  } else {
    outcome.closing_line
  }
}

fn with_closing_line(lines: Str, outcome: Standing, is_whole: Bool) -> Text {
  claim result == lines + closing_line(outcome, is_whole) + "\n"
  claim result.ends_with("The mirror is finished.\n") == (outcome is :meets_goal and is_whole)

  out = "{lines}{closing_line(outcome, is_whole)}\n"

  // The T of "The" and the s of "is" tell that line from the other three.
  prove if out.ends_with("The mirror is finished.\n") {
    out[out.size - 24] == 'T' and out[out.size - 12] == 's'
  }

  out
}

pub fn text(book: Notebook, wave: Wave) -> Text {
  // Nobody is told that the mirror is finished on the strength of glass that wasn't measured.
  claim if result.ends_with("The mirror is finished.\n") { was_last_measured_whole(book) }

  // The list is a line for each finding, and then the closing line.
  spec found = survey.findings(book)
  claim if found.size > 0 {
    result
      == found.map(finding => line(finding, wave)).join("")
        + closing_line(overall(found, wave), was_last_measured_whole(book))
        + "\n"
  }

  findings = survey.findings(book)
  if findings.is_empty() { return "There are no passes yet.\n" }
  lines = findings.map(finding => line(finding, wave))
  with_closing_line(lines.join(""), overall(findings, wave), is_measured_whole(book, findings))
}
