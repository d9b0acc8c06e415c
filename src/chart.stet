// The report as an SVG picture. Each finding has a row, with a cross-section of the glass on the
// left and the session's effect on the right.
import markup
import ./figure { Figure, Ring }
import ./lettering { Style }
import ./notebook { Length, Mask, Mirror }
import ./report
import ./survey { Effect, Finding }
import ./verdict { Wave }

const page_width = 960
const margin = 20
const right_margin = page_width - margin

// Each gap is how far down a baseline or a plot is from the last thing above it.
const name_gap = 30
const title_gap = 24
const summary_gap = 20
const legend_gap = 20
const advice_gap = 18
const plot_gap = 18
const edge_label_gap = 34
const warning_gap = 22
const bottom_gap = 14

// Where the two plots begin, from the left of the picture.
const cross_section_left = 70
const effect_left = 535

// Both plots have this size. They're drawn for a row whose words don't wrap, and then moved down.
const plot_width = 400.0
const plot_height = 140
const unwrapped_words_height = title_gap + summary_gap + advice_gap
const plot_top = F64(unwrapped_words_height + plot_gap)
const plot_bottom = plot_top + F64(plot_height)

const high_color = "#e08a3c"
const level_color = "#a9c7dd"
const doubtful_color = "#d9d9d9"
const lowered_color = "#3c7fb1"
const goal_color = "#2b7a4b"

// All the plots share one scale, so that sessions can be compared by eye.
data Scale { outer_edge: F64, tallest: F64 }

fn Scale.x(self, edge: Length) -> F64 { F64(edge) / @outer_edge * plot_width }

fn Scale.y(self, height: F64) -> F64 { plot_bottom - height / @tallest * F64(plot_height) }

fn pixel(value: F64) -> Text { report.fixed(value, 1) }

fn label(x: F64, y: F64, anchor: Str, text: Str) -> Html {
  "<text x='{pixel(x)}' y='{pixel(y)}' text-anchor='{anchor}'>{text}</text>"
}

fn moved(x: Int, y: Int, parts: [Html]) -> Html { "<g transform='translate({x} {y})'>{parts}</g>" }

// Parts that are stacked downward from y = 0. Each one that's added moves `height` down past it.
data Band { parts: List<Html> = [], height: Int = 0 }

fn Band.add_paragraph(
  edit self,
  gap: Int,
  text: Str,
  style: Style,
  left: Int = margin,
  right: Int = right_margin,
) {
  weight = if style.is_bold { "bold" } else { "normal" }
  for at, line in style.wrap(text, F64(right - left)) {
    padding = style.padding(line)
    baseline = @height + padding + if at == 0 { gap } else { style.line_height }
    words = line.trim_suffix(" ")
    @parts.push(
      "<text x='{left}' y='{baseline}' font-size='{style.size}' font-weight='{weight}'>{words}</text>"
    )

    @height = baseline + padding
  }
}

// Adds a plain paragraph over each plot, side by side.
fn Band.add_columns(edit self, gap: Int, on_left: Str, on_right: Str) {
  top = @height
  @add_paragraph(gap, on_left, :plain, right: effect_left - margin)
  left_bottom = replace(edit @height, top)
  @add_paragraph(gap, on_right, :plain, left: effect_left)
  @height = max(@height, left_bottom)
}

// Adds one of the chart's own lines, which is known to fit.
fn Band.add_line(edit self, gap: Int, text: Str) {
  @height += gap
  @parts.push(label(F64(margin), F64(@height), "start", text))
}

fn ring_color(finding: Finding, ring: Ring, wave: Wave) -> Str {
  // The chart's heading says that gray rings are in doubt, and that orange ones are high.
  spec is_known = not finding.assumes_parabola and verdict.is_settled(ring)
  claim (result == "#d9d9d9") == not is_known
  claim (result == "#e08a3c") == (is_known and verdict.misses_goal(ring, wave))

  if finding.assumes_parabola or verdict.is_doubtful(ring) { return doubtful_color }
  if verdict.is_high(ring, wave) { high_color } else { level_color }
}

// How far a label may reach from a plot's left side. For the right plot, that's the picture's edge.
const label_reach = F64(page_width - effect_left - 1)

data EdgeLabel { text: Text, left: F64, right: F64 }

fn EdgeLabel.new(scale: Scale, edge: Length) -> EdgeLabel {
  text = report.length(edge)
  width = Style.plain.width(text)
  right = min(scale.x(edge) + width / 2.0, label_reach)
  EdgeLabel { text, left: right - width, right }
}

fn EdgeLabel.is_clear_of(self, next: EdgeLabel) -> Bool {
  @right + Style.plain.width(" ") <= next.left
}

// Returns the first label, the last if it fits too, and as many others as can stand apart.
fn uncrowded(labels: [EdgeLabel]) -> List<EdgeLabel> {
  [first, .., last] = labels else panic("a mask has three edges or more")
  has_last = first.is_clear_of(last)
  var kept: List<EdgeLabel> = [first]

  // Taking the one that ends soonest leaves the most room for the rest.
  for each in labels[1..labels.size - 1].sorted_by(each => each.right) {
    if kept[kept.size - 1].is_clear_of(each) and (not has_last or each.is_clear_of(last)) {
      kept.push(each)
    }
  }

  if has_last { kept.push(last) }
  kept
}

fn edge_labels(scale: Scale, mask: Mask) -> List<Html> {
  y = plot_bottom + F64(edge_label_gap)
  var labels = List<Html>()
  for each in uncrowded(mask.edges.map(edge => EdgeLabel(scale, edge))) {
    labels.push(label((each.left + each.right) / 2.0, y, "middle", each.text))
  }

  labels
}

fn outline(scale: Scale, mask: Mask, figure: Figure) -> List<Text> {
  List.filled_by(mask.edges.size, at => {
    "{pixel(scale.x(mask.edges[at]))},{pixel(scale.y(figure.profile[at]))}"
  })
}

fn cross_section(scale: Scale, finding: Finding, figure: Figure, wave: Wave) -> List<Html> {
  var parts = edge_labels(scale, finding.mask)
  tops = outline(scale, finding.mask, figure)

  // The glass goes on below its lowest point, which leaves room for the ring's number.
  floor = pixel(plot_bottom + 20.0)
  for at, ring in figure.rings {
    (left, right) = (scale.x(finding.mask.edges[at]), scale.x(finding.mask.edges[at + 1]))
    points = "{pixel(left)},{floor} {tops[at]} {tops[at + 1]} {pixel(right)},{floor}"
    color = ring_color(finding, ring, wave)
    parts.push("<polygon points='{points}' fill='{color}' stroke='white'/>")
    parts.push(label((left + right) / 2.0, plot_bottom + 15.0, "middle", "{at + 1}"))
  }

  if finding.effect is some(effect) {
    before = outline(scale, finding.mask, effect.before).join(" ")
    parts.push("<polyline points='{before}' fill='none' stroke='#666' stroke-dasharray='5 4'/>")
  }

  allowance = verdict.allowance(wave)
  goal = scale.y(F64(allowance))
  parts.push("<path d='M0 {pixel(goal)}h{pixel(plot_width)}' stroke='{goal_color}'/>")
  parts.push(label(plot_width + 6.0, goal + 4.0, "start", "goal"))
  parts.push(label(-6.0, plot_bottom + 4.0, "end", "0"))
  parts.push(label(-6.0, plot_top + 4.0, "end", "{scale.tallest} nm"))
  parts.push("<path d='M0 {pixel(plot_top)}V{floor}' stroke='#999'/>")
  parts
}

// The bars go both ways from the middle of the plot, so they have half the cross-section's scale.
fn effect_bars(scale: Scale, mask: Mask, effect: Effect) -> List<Html> {
  var parts = edge_labels(scale, mask)
  level = plot_top + F64(plot_height) / 2.0
  for at, change in effect.changes {
    (left, right) = (scale.x(mask.edges[at]), scale.x(mask.edges[at + 1]))
    tip = level - F64(change) / scale.tallest * F64(plot_height) / 2.0
    path = "M{pixel(left)} {pixel(level)}V{pixel(tip)}H{pixel(right)}V{pixel(level)}Z"
    color = if change > 0 { high_color } else { lowered_color }
    parts.push("<path d='{path}' fill='{color}' stroke='white'/>")

    beyond_tip = if change > 0 { tip - 5.0 } else { tip + 14.0 }
    parts.push(label((left + right) / 2.0, beyond_tip, "middle", report.signed(change)))
  }

  parts.push("<path d='M0 {pixel(level)}h{pixel(plot_width)}' stroke='#999'/>")
  parts
}

data RowWords { title: Text, summary: Text, effect: Text?, advice: Text }

fn RowWords.new(finding: Finding, wave: Wave) -> RowWords {
  var advice = report.advice(finding, wave)
  if not finding.flags.is_empty() {
    advice.add(" Left out {finding.flags.size.with_noun("reading", "readings")}.")
  }

  RowWords {
    title: "Session {finding.session}: {finding.title}",
    summary: report.describe_finding(finding),
    effect: describe_effect(finding),
    advice,
  }
}

fn describe_effect(finding: Finding) -> Text? {
  report.describe_effect(try finding.effect, try finding.figure)
}

fn Band.add_words(edit self, words: RowWords) {
  @add_paragraph(title_gap, words.title, :title)
  if words.effect is some(effect) {
    @add_columns(summary_gap, words.summary, effect)
  } else {
    @add_paragraph(summary_gap, words.summary, :plain)
  }

  @add_paragraph(advice_gap, words.advice, :strong)
}

// The plots take up the same room even if there's no shape to draw.
fn Band.add_plots(edit self, scale: Scale, finding: Finding, wave: Wave) {
  drop = @height - unwrapped_words_height
  @height += plot_gap + plot_height + edge_label_gap + warning_gap
  figure = finding.figure else return
  @parts.push(moved(cross_section_left, drop, cross_section(scale, finding, figure, wave)))
  if finding.assumes_parabola { @add_line(0, report.parabola_warning) }
  if finding.effect is some(effect) {
    @parts.push(moved(effect_left, drop, effect_bars(scale, finding.mask, effect)))
  }
}

fn row(scale: Scale, finding: Finding, wave: Wave) -> Band {
  var band = Band { parts: ["<path d='M{margin} 0H{right_margin}' stroke='#ddd'/>"] }
  band.add_words(RowWords(finding, wave))
  band.add_plots(scale, finding, wave)
  band.height += bottom_gap
  band
}

const plots_legend = "Left: the glass above a parabola, by mm from the center. Right: the change in each ring's height, in nm."

const colors_legend =
  "Orange rings are high, gray ones are in doubt, and dashes show the earlier shape."

fn heading(mirror: Mirror, wave: Wave) -> Band {
  var band = Band {}
  band.add_paragraph(name_gap, mirror.name, :name)
  setup = "{report.describe_mirror(mirror)}. {report.describe_goal(wave)}."
  band.add_paragraph(summary_gap, setup, :plain)
  band.add_line(legend_gap, plots_legend)
  band.add_line(Style.plain.line_height, colors_legend)
  band.height += bottom_gap
  band
}

pub fn svg(mirror: Mirror, findings: [Finding], wave: Wave) -> Text {
  scale = Scale {
    outer_edge: F64(mirror.diameter) / 2.0,
    tallest: F64(report.tallest(findings, wave)),
  }

  top = heading(mirror, wave)
  var rows = List<Html>(), height = top.height
  for finding in findings {
    band = row(scale, finding, wave)
    rows.push("<g transform='translate(0 {height})'>{band.parts}</g>\n")
    height += band.height
  }

  page: Html = """
    <svg xmlns='http://www.w3.org/2000/svg' width='{page_width}' height='{height}'
      viewBox='0 0 {page_width} {height}' font-family='sans-serif' font-size='12'>
    <rect width='100%' height='100%' fill='white'/>
    {top.parts}
    {rows}</svg>

    """

  page.xml()
}
