// The report as an SVG picture. Each finding has a row, with a cross-section of the glass on the
// left and the session's effect on the right.
import markup
import ./figure { Figure, Ring }
import ./lettering { Style }
import ./notebook { Length, Mask, Mirror }
import ./report
import ./survey { Effect, Finding }
import ./verdict { Wave }

const page_width = 960
const margin = 20
const right_margin = page_width - margin

// These heights, and the others below, are for text that doesn't wrap. Each line more adds to them.
const heading_height = 100
const row_height = 290

const effect_left = 535

// Both plots have this size. Their tops are measured from the top of the row.
const plot_width = 400.0
const plot_height = 140.0
const plot_top = 80.0
const plot_bottom = plot_top + plot_height

const high_color = "#e08a3c"
const level_color = "#a9c7dd"
const doubtful_color = "#d9d9d9"
const lowered_color = "#3c7fb1"
const goal_color = "#2b7a4b"

// All the plots share one scale, so that sessions can be compared by eye.
data Scale { outer_edge: F64, tallest: F64 }

fn Scale.x(self, edge: Length) -> F64 { F64(edge) / @outer_edge * plot_width }

fn Scale.y(self, height: F64) -> F64 { plot_bottom - height / @tallest * plot_height }

fn pixel(value: F64) -> Text { report.fixed(value, 1) }

fn label(x: F64, y: F64, anchor: Str, text: Str) -> Html {
  "<text x='{pixel(x)}' y='{pixel(y)}' text-anchor='{anchor}'>{text}</text>"
}

// Text that's drawn in lines, and how much taller it is than one plain line.
data Paragraph { lines: List<Html>, overhang: Int }

fn paragraph(
  text: Str,
  style: Style,
  y: Int,
  left: Int = margin,
  right: Int = right_margin,
) -> Paragraph {
  weight = if style.is_bold { "bold" } else { "normal" }
  var lines = List<Html>(), overhang = 0
  for at, line in style.wrap(text, F64(right - left)) {
    padding = style.padding(line)
    overhang += padding + if at > 0 { style.line_height } else { 0 }
    words = line.trim_suffix(" ")
    lines.push(
      "<text x='{left}' y='{y + overhang}' font-size='{style.size}' font-weight='{weight}'>{words}</text>"
    )

    overhang += padding
  }

  Paragraph { lines, overhang }
}

// Parts that are drawn downward from y = 0.
data Band { parts: List<Html>, height: Int }

fn ring_color(finding: Finding, ring: Ring, wave: Wave) -> Str {
  // The chart's heading says that gray rings are in doubt, and that orange ones are high.
  spec is_known = not finding.assumes_parabola and verdict.is_settled(ring)
  claim (result == "#d9d9d9") == not is_known
  claim (result == "#e08a3c") == (is_known and verdict.misses_goal(ring, wave))

  if finding.assumes_parabola or verdict.is_doubtful(ring) { return doubtful_color }
  if verdict.is_high(ring, wave) { high_color } else { level_color }
}

// How far a label may reach from a plot's left side. For the right plot, that's the picture's edge.
const label_reach = F64(page_width - effect_left - 1)

data EdgeLabel { text: Text, left: F64, right: F64 }

fn EdgeLabel.new(scale: Scale, edge: Length) -> EdgeLabel {
  text = report.length(edge)
  width = Style.plain.width(text)
  right = min(scale.x(edge) + width / 2.0, label_reach)
  EdgeLabel { text, left: right - width, right }
}

fn EdgeLabel.is_clear_of(self, next: EdgeLabel) -> Bool {
  @right + Style.plain.width(" ") <= next.left
}

// Returns the first label, the last if it fits too, and as many others as can stand apart.
fn uncrowded(labels: [EdgeLabel]) -> List<EdgeLabel> {
  [first, .., last] = labels else panic("a mask has three edges or more")
  has_last = first.is_clear_of(last)
  var kept: List<EdgeLabel> = [first]

  // Taking the one that ends soonest leaves the most room for the rest.
  for each in labels[1..labels.size - 1].sorted_by(each => each.right) {
    if kept[kept.size - 1].is_clear_of(each) and (not has_last or each.is_clear_of(last)) {
      kept.push(each)
    }
  }

  if has_last { kept.push(last) }
  kept
}

fn edge_labels(scale: Scale, mask: Mask) -> List<Html> {
  var labels = List<Html>()
  for each in uncrowded(mask.edges.map(edge => EdgeLabel(scale, edge))) {
    labels.push(label((each.left + each.right) / 2.0, plot_bottom + 34.0, "middle", each.text))
  }

  labels
}

fn outline(scale: Scale, mask: Mask, figure: Figure) -> List<Text> {
  List.filled_by(mask.edges.size, at => {
    "{pixel(scale.x(mask.edges[at]))},{pixel(scale.y(figure.profile[at]))}"
  })
}

fn cross_section(scale: Scale, finding: Finding, figure: Figure, wave: Wave) -> List<Html> {
  var parts = edge_labels(scale, finding.mask)
  tops = outline(scale, finding.mask, figure)

  // The glass goes on below its lowest point, which leaves room for the ring's number.
  floor = pixel(plot_bottom + 20.0)
  for at, ring in figure.rings {
    (left, right) = (scale.x(finding.mask.edges[at]), scale.x(finding.mask.edges[at + 1]))
    points = "{pixel(left)},{floor} {tops[at]} {tops[at + 1]} {pixel(right)},{floor}"
    color = ring_color(finding, ring, wave)
    parts.push("<polygon points='{points}' fill='{color}' stroke='white'/>")
    parts.push(label((left + right) / 2.0, plot_bottom + 15.0, "middle", "{at + 1}"))
  }

  if finding.effect is some(effect) {
    before = outline(scale, finding.mask, effect.before).join(" ")
    parts.push("<polyline points='{before}' fill='none' stroke='#666' stroke-dasharray='5 4'/>")
  }

  allowance = verdict.allowance(wave)
  goal = scale.y(F64(allowance))
  parts.push("<path d='M0 {pixel(goal)}h{pixel(plot_width)}' stroke='{goal_color}'/>")
  parts.push(label(plot_width + 6.0, goal + 4.0, "start", "goal"))
  parts.push(label(-6.0, plot_bottom + 4.0, "end", "0"))
  parts.push(label(-6.0, plot_top + 4.0, "end", "{scale.tallest} nm"))
  parts.push("<path d='M0 {pixel(plot_top)}V{floor}' stroke='#999'/>")
  parts
}

// The bars go both ways from the middle of the plot, so they have half the cross-section's scale.
fn effect_bars(scale: Scale, mask: Mask, effect: Effect) -> List<Html> {
  var parts = edge_labels(scale, mask)
  level = plot_top + plot_height / 2.0
  for at, change in effect.changes {
    (left, right) = (scale.x(mask.edges[at]), scale.x(mask.edges[at + 1]))
    tip = level - F64(change) / scale.tallest * plot_height / 2.0
    path = "M{pixel(left)} {pixel(level)}V{pixel(tip)}H{pixel(right)}V{pixel(level)}Z"
    color = if change > 0 { high_color } else { lowered_color }
    parts.push("<path d='{path}' fill='{color}' stroke='white'/>")

    beyond_tip = if change > 0 { tip - 5.0 } else { tip + 14.0 }
    parts.push(label((left + right) / 2.0, beyond_tip, "middle", report.signed(change)))
  }

  parts.push("<path d='M0 {pixel(level)}h{pixel(plot_width)}' stroke='#999'/>")
  parts
}

fn row(scale: Scale, finding: Finding, wave: Wave) -> Band {
  var notes = report.advice(finding, wave)
  if not finding.flags.is_empty() {
    notes.add(" Left out {finding.flags.size.with_noun("reading", "readings")}.")
  }

  title = paragraph("Session {finding.session}: {finding.title}", :title, 24)
  var parts: List<Html> = ["<path d='M{margin} 0H{right_margin}' stroke='#ddd'/>"]
  parts += title.lines

  // The summary shares its lines with the effect, if there is one.
  summary_right = if finding.effect is none { right_margin } else { effect_left - margin }
  summary =
    paragraph(report.describe_finding(finding), :plain, 44 + title.overhang, right: summary_right)
  var since = ""
  if finding.figure is some(figure) and finding.effect is some(effect) {
    since = report.describe_effect(effect, figure)
  }

  outcome = paragraph(since, :plain, 44 + title.overhang, left: effect_left)
  above_advice = title.overhang + max(summary.overhang, outcome.overhang)
  advice = paragraph(notes, :strong, 62 + above_advice)
  parts += summary.lines + outcome.lines + advice.lines

  drop = above_advice + advice.overhang
  if finding.figure is some(figure) {
    parts.push(
      "<g transform='translate(70 {drop})'>{cross_section(scale, finding, figure, wave)}</g>"
    )
    if finding.assumes_parabola {
      parts.push(label(F64(margin), F64(276 + drop), "start", report.parabola_warning))
    }

    if finding.effect is some(effect) {
      bars = effect_bars(scale, finding.mask, effect)
      parts.push("<g transform='translate({effect_left} {drop})'>{bars}</g>")
    }
  }

  Band { parts, height: row_height + drop }
}

const legend = [
  "Left: the glass above a parabola, by mm from the center. Right: the change in each ring's height, in nm.",
  "Orange rings are high, gray ones are in doubt, and dashes show the earlier shape.",
]

fn heading(mirror: Mirror, wave: Wave) -> Band {
  name = paragraph(mirror.name, :name, 30)
  setup = paragraph(
    "{report.describe_mirror(mirror)}. {report.describe_goal(wave)}.",
    :plain,
    50 + name.overhang,
  )
  drop = name.overhang + setup.overhang
  var parts = name.lines + setup.lines
  for at, line in legend {
    parts.push(label(F64(margin), F64(70 + 16 * at + drop), "start", line))
  }

  Band { parts, height: heading_height + drop }
}

pub fn svg(mirror: Mirror, findings: [Finding], wave: Wave) -> Text {
  scale = Scale {
    outer_edge: F64(mirror.diameter) / 2.0,
    tallest: F64(report.tallest(findings, wave)),
  }

  top = heading(mirror, wave)
  var rows = List<Html>(), height = top.height
  for finding in findings {
    band = row(scale, finding, wave)
    rows.push("<g transform='translate(0 {height})'>{band.parts}</g>\n")
    height += band.height
  }

  page: Html = """
    <svg xmlns='http://www.w3.org/2000/svg' width='{page_width}' height='{height}'
      viewBox='0 0 {page_width} {height}' font-family='sans-serif' font-size='12'>
    <rect width='100%' height='100%' fill='white'/>
    {top.parts}
    {rows}</svg>

    """

  page.xml()
}
