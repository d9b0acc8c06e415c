// The report as an SVG picture. Each finding has a row, with a cross-section of the glass on the
// left and the session's effect on the right.
import markup
import ./figure { Figure, Ring }
import ./notebook { Length, Mask, Mirror }
import ./report
import ./survey { Effect, Finding }
import ./verdict { Wave }

const page_width = 960
const heading_height = 100
const row_height = 290

// Both plots have this size. Their tops are measured from the top of the row.
const plot_width = 400.0
const plot_height = 140.0
const plot_top = 80.0
const plot_bottom = plot_top + plot_height

const high_color = "#e08a3c"
const level_color = "#a9c7dd"
const doubtful_color = "#d9d9d9"
const lowered_color = "#3c7fb1"
const goal_color = "#2b7a4b"

// All the plots share one scale, so that sessions can be compared by eye.
data Scale { outer_edge: F64, tallest: F64 }

fn Scale.x(self, edge: Length) -> F64 { F64(edge) / @outer_edge * plot_width }

fn Scale.y(self, height: F64) -> F64 { plot_bottom - height / @tallest * plot_height }

fn pixel(value: F64) -> Text { report.fixed(value, 1) }

fn label(x: F64, y: F64, anchor: Str, text: Str) -> Html {
  "<text x='{pixel(x)}' y='{pixel(y)}' text-anchor='{anchor}'>{text}</text>"
}

fn ring_color(finding: Finding, ring: Ring, wave: Wave) -> Str {
  // The chart's heading says that gray rings are in doubt, and that orange ones are high.
  spec is_known = not finding.assumes_parabola and verdict.is_settled(ring)
  claim (result == "#d9d9d9") == not is_known
  claim (result == "#e08a3c") == (is_known and verdict.misses_goal(ring, wave))

  if finding.assumes_parabola or verdict.is_doubtful(ring) { return doubtful_color }
  if verdict.is_high(ring, wave) { high_color } else { level_color }
}

fn edge_labels(scale: Scale, mask: Mask) -> List<Html> {
  var labels = List<Html>()
  for edge in mask.edges {
    labels.push(label(scale.x(edge), plot_bottom + 34.0, "middle", report.length(edge)))
  }

  labels
}

fn outline(scale: Scale, mask: Mask, figure: Figure) -> List<Text> {
  List.filled_by(mask.edges.size, at => {
    "{pixel(scale.x(mask.edges[at]))},{pixel(scale.y(figure.profile[at]))}"
  })
}

fn cross_section(scale: Scale, finding: Finding, figure: Figure, wave: Wave) -> List<Html> {
  var parts = edge_labels(scale, finding.mask)
  tops = outline(scale, finding.mask, figure)

  // The glass goes on below its lowest point, which leaves room for the ring's number.
  floor = pixel(plot_bottom + 20.0)
  for at, ring in figure.rings {
    (left, right) = (scale.x(finding.mask.edges[at]), scale.x(finding.mask.edges[at + 1]))
    points = "{pixel(left)},{floor} {tops[at]} {tops[at + 1]} {pixel(right)},{floor}"
    color = ring_color(finding, ring, wave)
    parts.push("<polygon points='{points}' fill='{color}' stroke='white'/>")
    parts.push(label((left + right) / 2.0, plot_bottom + 15.0, "middle", "{at + 1}"))
  }

  if finding.effect is some(effect) {
    before = outline(scale, finding.mask, effect.before).join(" ")
    parts.push("<polyline points='{before}' fill='none' stroke='#666' stroke-dasharray='5 4'/>")
  }

  allowance = verdict.allowance(wave)
  goal = scale.y(F64(allowance))
  parts.push("<path d='M0 {pixel(goal)}h{pixel(plot_width)}' stroke='{goal_color}'/>")
  parts.push(label(plot_width + 6.0, goal + 4.0, "start", "goal"))
  parts.push(label(-6.0, plot_bottom + 4.0, "end", "0"))
  parts.push(label(-6.0, plot_top + 4.0, "end", "{scale.tallest} nm"))
  parts.push("<path d='M0 {pixel(plot_top)}V{floor}' stroke='#999'/>")
  parts
}

// The bars go both ways from the middle of the plot, so they have half the cross-section's scale.
fn effect_bars(scale: Scale, mask: Mask, effect: Effect) -> List<Html> {
  var parts = edge_labels(scale, mask)
  level = plot_top + plot_height / 2.0
  for at, change in effect.changes {
    (left, right) = (scale.x(mask.edges[at]), scale.x(mask.edges[at + 1]))
    tip = level - F64(change) / scale.tallest * plot_height / 2.0
    path = "M{pixel(left)} {pixel(level)}V{pixel(tip)}H{pixel(right)}V{pixel(level)}Z"
    color = if change > 0 { high_color } else { lowered_color }
    parts.push("<path d='{path}' fill='{color}' stroke='white'/>")

    beyond_tip = if change > 0 { tip - 5.0 } else { tip + 14.0 }
    parts.push(label((left + right) / 2.0, beyond_tip, "middle", report.signed(change)))
  }

  parts.push("<path d='M0 {pixel(level)}h{pixel(plot_width)}' stroke='#999'/>")
  parts
}

fn row(scale: Scale, finding: Finding, wave: Wave) -> List<Html> {
  title = "Session {finding.session}: {finding.title}"
  var notes = report.advice(finding, wave)
  if not finding.flags.is_empty() {
    notes.add(" Left out {finding.flags.size.with_noun("reading", "readings")}.")
  }

  var parts: List<Html> = [
    "<path d='M20 0H{page_width - 20}' stroke='#ddd'/>",
    "<text x='20' y='24' font-size='15' font-weight='bold'>{title}</text>",
    label(20.0, 44.0, "start", report.describe_finding(finding)),
    "<text x='20' y='62' font-weight='bold'>{notes}</text>",
  ]

  figure = finding.figure else return parts
  parts.push("<g transform='translate(70)'>{cross_section(scale, finding, figure, wave)}</g>")
  if finding.assumes_parabola {
    parts.push(label(20.0, 276.0, "start", report.parabola_warning))
  }

  if finding.effect is some(effect) {
    parts.push(label(535.0, 44.0, "start", report.describe_effect(effect, figure)))
    parts.push("<g transform='translate(535)'>{effect_bars(scale, finding.mask, effect)}</g>")
  }

  parts
}

pub fn svg(mirror: Mirror, findings: [Finding], wave: Wave) -> Text {
  scale = Scale {
    outer_edge: F64(mirror.diameter) / 2.0,
    tallest: F64(report.tallest(findings, wave)),
  }

  var rows = List<Html>()
  for at, finding in findings {
    top = heading_height + at * row_height
    rows.push("<g transform='translate(0 {top})'>{row(scale, finding, wave)}</g>\n")
  }

  height = heading_height + findings.size * row_height
  page: Html = """
    <svg xmlns='http://www.w3.org/2000/svg' width='{page_width}' height='{height}'
      viewBox='0 0 {page_width} {height}' font-family='sans-serif' font-size='12'>
    <rect width='100%' height='100%' fill='white'/>
    <text x='20' y='30' font-size='20' font-weight='bold'>{mirror.name}</text>
    <text x='20' y='50'>{report.describe_mirror(mirror)}. {report.describe_goal(wave)}.</text>
    <text x='20' y='70'>Left: the glass above a parabola, by mm from the center. Right: the change in
      each ring's height, in nm.</text>
    <text x='20' y='86'>Orange rings are high, gray ones are in doubt, and dashes show the earlier
      shape.</text>
    {rows}</svg>

    """

  page.xml()
}
