// The report at a glance, with a line for each of its sections.
import ./rating
import ./survey { Finding }
import ./verdict { Wave }

table Standing   | words: Str       | closing_line: Str {
  meets_goal     | "meets the goal" | "The mirror is finished."
  keep_polishing | "keep polishing" | "The mirror isn't finished yet."
  cant_tell      | "can't tell"     | "Can't tell yet whether the mirror is finished."
}

// This goes by the report's verdict and not by the peak alone, since a shape that's in doubt tells
// nobody to polish or to stop.
fn standing(finding: Finding, wave: Wave) -> Standing {
  claim (result is :cant_tell) == not survey.is_trusted(finding)
  claim if survey.is_trusted(finding) and finding.figure is some(figure) {
    (result is :keep_polishing) == verdict.is_too_high(figure.peak(), wave)
  }

  figure = finding.figure else return :cant_tell
  match verdict.decide(figure, finding.assumes_parabola, wave) {
    :finished => :meets_goal
    :polish(_) => :keep_polishing
    :measure_again(_) | :add_expect_line => :cant_tell
  }
}

fn line(finding: Finding, wave: Wave) -> Text {
  var out = "Session {finding.session}, {finding.date}, mask {finding.mask.name}: "
  if finding.figure?.peak() is some(peak) { out.add("{peak} nm, {rating.text(peak)}, ") }
  out + standing(finding, wave).words + "\n"
}

// Goes by the last finding. But all of a session's masks show the same glass, so one of them can't
// finish the mirror while another has a ring that's high or in doubt.
fn overall(findings: [Finding], wave: Wave) -> Standing {
  require findings.size > 0

  last = findings[findings.size - 1]
  if standing(last, wave) is not :meets_goal { return standing(last, wave) }

  standings =
    findings.filter(each => each.session == last.session).map(each => standing(each, wave))
  if standings.has(:keep_polishing) { return :keep_polishing }
  if standings.has(:cant_tell) { :cant_tell } else { :meets_goal }
}

pub fn text(findings: [Finding], wave: Wave) -> Text {
  if findings.is_empty() { return "There are no passes yet.\n" }
  lines = findings.map(finding => line(finding, wave))
  "{lines.join("")}{overall(findings, wave).closing_line}\n"
}
