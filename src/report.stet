// The report in text, with a bar chart of the rings for each session.
import unicode
import ./figure { Figure, Ring }
import ./notebook { Length, Mask, Mirror }
import ./survey { Effect, Finding }
import ./verdict { Side, Wave }

const bar_width = 20

pub const parabola_warning =
  "The turn counts assume a near parabola. If it isn't one yet, add an expect line."

pub fn length(value: Length) -> Text { value.text().without_trailing_zeros() }

// Adding 0 turns a negative zero into a plain one.
pub fn fixed(value: F64, places: Int) -> Text { (value.round_to(places) + 0.0).to_fixed(places) }

fn bar(value: Int, longest: Int) -> Text {
  "#".repeat(value.mul_div(bar_width, longest, :up) else panic("no bar is beyond the longest"))
}

pub fn describe_mirror(mirror: Mirror) -> Text {
  "{length(mirror.diameter)} mm, radius of curvature {length(mirror.radius)} mm, "
    + "{mirror.source.name} source"
}

pub fn describe_goal(wave: Wave) -> Text {
  "Goal: 1/{wave} wave, so no ring more than {verdict.allowance(wave)} nm above the lowest glass"
}

pub fn describe_finding(finding: Finding) -> Text {
  claim if finding.figure is some(figure) {
    result.bytes.ends_with(" ".bytes + signed_decimal(figure.peak()) + " nm peak to valley")
  }

  var passes = "Mask {finding.mask.name}, {finding.pass_count.with_noun("pass", "passes")}"
  if finding.pinned_count > 0 { passes.add(", {finding.pinned_count} pinned") }
  figure = finding.figure else return passes
  "{passes}: {fixed(figure.correction, 0)}% corrected, {figure.peak()} nm peak to valley"
}

// The rings as they're written in advice, where they count from 1.
spec fn named(rings: [Int]) -> [u8] {
  (if rings.size == 1 { "ring " } else { "rings " }).bytes
    + rings.map(ring => signed_decimal(ring + 1)).join(", ")
}

// The same, but where just one of a ring's edges misses the goal, that side follows its number.
spec fn named_with_sides(rings: [Int], figure: Figure, wave: Wave) -> [u8] {
  (if rings.size == 1 { "ring " } else { "rings " }).bytes
    + rings.map(at => signed_decimal(at + 1) + high_side(figure.rings[at], wave)).join(", ")
}

spec fn high_side(ring: Ring, wave: Wave) -> Str {
  match (verdict.is_too_high(ring.inner, wave), verdict.is_too_high(ring.outer, wave)) {
    (true, false) => " (inner side)"
    (false, true) => " (outer side)"
    else => ""
  }
}

fn ring_list(names: [Text]) -> Text {
  noun = if names.size == 1 { "ring" } else { "rings" }
  "{noun} {names.join(", ")}"
}

fn ring_names(rings: [Int]) -> Text {
  claim result == named(rings)

  ring_list(rings.map(ring => "{ring + 1}"))
}

table side_words(side: Side) -> Str {
  :inner => " (inner side)"
  :outer => " (outer side)"
  :both  => ""
}

fn names_to_polish(rings: [Int], figure: Figure, wave: Wave) -> Text {
  proved require every at in rings {
    0 <= at < figure.rings.size and verdict.misses_goal(figure.rings[at], wave)
  }

  claim result == named_with_sides(rings, figure, wave)

  ring_list(rings.map(at => "{at + 1}{side_words(verdict.side_to_polish(figure.rings[at], wave))}"))
}

spec fn right_advice(finding: Finding, wave: Wave) -> [u8] {
  figure = finding.figure else return "Measure again: too few readings are left to give a shape."
  (unsettled, high) = (verdict.unsettled_rings(figure), verdict.high_rings(figure, wave))
  if unsettled.size > 0 {
    return "Measure ".bytes + named(unsettled) + " again before trusting this shape."
  }

  if finding.assumes_parabola { return "Add an expect line before trusting this shape." }
  if high.size > 0 {
    "Polish ".bytes + named_with_sides(high, figure, wave) + "."
  } else {
    "Every ring of this mask meets the goal."
  }
}

pub fn advice(finding: Finding, wave: Wave) -> Text {
  claim result == right_advice(finding, wave)

  // Nobody is told to polish, or to stop, by a shape that's in doubt.
  claim if not survey.is_trusted(finding) {
    result.starts_with("Measure") or result.starts_with("Add")
  }

  // Turn counts that were only assumed never tell anyone to polish, or to stop.
  claim if finding.assumes_parabola {
    result.starts_with("Measure") or result == "Add an expect line before trusting this shape."
  }

  figure = finding.figure else return "Measure again: too few readings are left to give a shape."
  match verdict.decide(figure, finding.assumes_parabola, wave) {
    :finished => "Every ring of this mask meets the goal."
    :polish(rings) => "Polish {names_to_polish(rings, figure, wave)}."
    :measure_again(rings) => "Measure {ring_names(rings)} again before trusting this shape."
    :add_expect_line => "Add an expect line before trusting this shape."
  }
}

fn remark(ring: Ring, wave: Wave) -> Str {
  claim (result == "high") == (verdict.is_settled(ring) and verdict.misses_goal(ring, wave))
  claim (result == "passes disagree")
    == (ring.measured is not none and not verdict.passes_agree(ring))
  claim (result == "step unsure") == (verdict.passes_agree(ring) and not verdict.is_settled(ring))

  if verdict.is_disputed(ring) { return "passes disagree" }
  if verdict.has_unsure_step(ring) { return "step unsure" }
  if verdict.is_high(ring, wave) { "high" } else { "" }
}

fn ring_row(mask: Mask, at: Int, ring: Ring, wave: Wave, tallest: Int) -> List<Text> {
  claim result.size == 8 and result[0] == signed_decimal(at + 1)
  claim result[2] == signed_decimal(ring.measured?.readings else 0)
  claim if ring.measured is not none { result[6] == signed_decimal(ring.height()) }
  claim result[7].ends_with("high")
    == (verdict.is_settled(ring) and verdict.misses_goal(ring, wave))

  var row: List<Text> = ["{at + 1}", "{length(mask.edges[at])}-{length(mask.edges[at + 1])}"]
  if ring.measured is some(measured) {
    row += ["{measured.readings}", fixed(measured.focus, 3), fixed(measured.ideal, 3)]
    row += [fixed(ring.slope, 2), "{ring.height()}"]
    row.push("{bar(ring.height(), tallest)} {remark(ring, wave)}".trim())
  } else {
    row += ["0", "?", "?", "?", "?", "not measured"]
  }

  row
}

fn ring_table(finding: Finding, figure: Figure, wave: Wave, tallest: Int) -> Text {
  var rows: List<List<Text>> = [
    ["ring", "radius", "used", "focus", "parabola", "slope", "height"],
    ["", "mm", "", "mm", "mm", "nm/mm", "nm"],
  ]

  for at, ring in figure.rings { rows.push(ring_row(finding.mask, at, ring, wave, tallest)) }
  unicode.format_table(rows, [:right, :right, :right, :right, :right, :right, :right])
}

pub fn signed(change: Int) -> Text {
  if change > 0 { "+{change}" } else { "{change}" }
}

pub fn describe_effect(effect: Effect, now: Figure) -> Text {
  claim result.ends_with("better") == (now.peak() < effect.before.peak())
  claim result.ends_with("worse") == (now.peak() > effect.before.peak())

  (was, peak) = (effect.before.peak(), now.peak())
  outcome = if peak < was { "better" } else if peak > was { "worse" } else { "no different" }
  "Since session {effect.since}: {was} to {peak} nm peak to valley, {outcome}"
}

// A ring that came down has its bar on the left, and one that stands higher has it on the right.
fn effect_table(effect: Effect, tallest: Int) -> Text {
  var rows: List<List<Text>> = [["ring", "nm", "{"lower".pad_start(bar_width)}|higher"]]
  for at, change in effect.changes {
    lower = bar(max(-change, 0), tallest).pad_start(bar_width)
    rows.push(["{at + 1}", signed(change), "{lower}|{bar(max(change, 0), tallest)}"])
  }

  unicode.format_table(rows, [:right, :right])
}

fn section(finding: Finding, wave: Wave, tallest: Int) -> Text {
  claim result.bytes.ends_with(right_advice(finding, wave) + "\n")

  var out = "Session {finding.session}: {finding.title}\n"
  out.add("{describe_finding(finding)}\n")
  if finding.figure is some(figure) {
    out.add(ring_table(finding, figure, wave, tallest))
    if finding.effect is some(effect) {
      out.add("{describe_effect(effect, figure)}\n{effect_table(effect, tallest)}")
    }
  }

  for flag in finding.flags {
    out.add("Left out: {flag.digits} for ring {flag.ring + 1} on line {flag.line}, ")
    out.add("since two turn counts are equally plausible.\n")
  }

  if finding.assumes_parabola { out.add("{parabola_warning}\n") }
  out + advice(finding, wave) + "\n"
}

// Returns the top of the scale that all sessions share, so that they can be compared by eye.
pub fn tallest(findings: [Finding], wave: Wave) -> Int {
  peaks = findings.filter_map(finding => finding.figure?.peak())
  (peaks + [verdict.allowance(wave)]).max() else panic("the list has the allowance")
}

fn heading(mirror: Mirror, wave: Wave) -> Text {
  "{mirror.name}: {describe_mirror(mirror)}\n{describe_goal(wave)}\n"
}

pub fn text(mirror: Mirror, findings: [Finding], wave: Wave) -> Text {
  // After the heading, the report is a section for each finding and nothing else.
  claim if findings.size > 0 {
    result
      == heading(mirror, wave)
        + "\n"
        + findings.map(finding => section(finding, wave, tallest(findings, wave))).join("\n")
  }

  var blocks: List<Text> = [heading(mirror, wave)]
  if findings.is_empty() { blocks.push("There are no passes yet.\n") }
  scale = tallest(findings, wave)
  for finding in findings { blocks.push(section(finding, wave, scale)) }
  blocks.join("\n")
}
