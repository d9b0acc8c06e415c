// Simulates mirrors from a sphere to a parabola, and checks the whole report and chart of each.
import ./books { header }
import ./chart
import ./helpers { last_line }
import ./listing
import ./notebook { Direction, Notebook }
import ./report
import ./survey { findings }

// Over these radii, a parabola's steps go from a small part of a turn to more than a whole one.
type Radius = Int where 1000 <= it <= 6000

type Correction = Int where 0 <= it <= 100

table Zones | first_edge: Int | width: Int {
  whole     | 20              | 20
  rim       | 80              | 5
}

// A session with one pass, over a mirror that's somewhere from a sphere to a parabola.
data Evening { correction: Correction, has_expect: Bool, zones: Zones, way: Direction, zero: u8 }

fn opening(radius: Radius) -> Text {
  var text = header(radius: radius, dial: "25 0.635")
  for zones in Zones.all {
    edges = List.filled_by(5, at => "{zones.first_edge + at * zones.width}")
    text.add("mask {zones.name} {edges.join(" ")}\n")
  }

  text
}

fn Evening.written(self, radius: Radius, expected: Correction?) -> Text {
  digits = List.filled_by(4, ring => {
    middle = F64(@zones.first_edge) + (F64(ring) + 0.5) * F64(@zones.width)
    focus = middle * middle / (2.0 * F64(radius)) * F64(@correction) / 100.0
    position = (focus / 0.0254).round().to_int() else panic("it's small")
    "{(position + @zero) % 25}"
  })

  text = "session 2026-11-02\npass {@zones.name} {@way.name} {@way.reorder(digits).join(" ")}\n"
  if expected is some(percent) { "{text}expect {percent}\n" } else { text }
}

fn Evening.alone(self, radius: Radius, expected: Correction) -> Notebook {
  notebook.parse(opening(radius) + @written(radius, expected))
}

fn notebook_of(radius: Radius, evenings: [Evening]) -> Notebook {
  var text = opening(radius)
  for evening in evenings {
    text.add(evening.written(radius, if evening.has_expect { evening.correction } else { none }))
  }

  notebook.parse(text)
}

// Returns the report and the chart, but for the digits that are quoted for readings left out.
fn all_shown(radius: Radius, evenings: [Evening]) -> List<Text> {
  book = notebook_of(radius, evenings)
  found = findings(book)
  var shown: List<Text> = [chart.svg(book.mirror, found, 8)]
  for line in report.text(book.mirror, found, 8).lines() {
    shown.push(if line.starts_with("Left out: ") { line.split_text(" for ring ")[1] } else { line })
  }

  shown
}

test "advice and effects are those of the real glass, or else are withheld" (
  radius: Radius,
  evenings: List<Evening>,
) {
  book = notebook_of(radius, evenings)
  found = findings(book)
  (page, picture) = (report.text(book.mirror, found, 8), chart.svg(book.mirror, found, 8))
  (sections, rows) = (page.split_text("\nSession "), picture.split_text(">Session "))

  var last_trusted = Map<Text, Int>()
  for at, evening in evenings {
    (section, row) = (sections[at + 1], rows[at + 1])
    advice = last_line(section)
    expect row.contains(advice)

    truth = evening.alone(radius, evening.correction)
    counted = listing.text(if evening.has_expect { truth } else { evening.alone(radius, 100) })
    is_unsettled = not evening.has_expect and counted != listing.text(evening.alone(radius, 0))
    if is_unsettled { expect row.count("fill='#d9d9d9'") == row.count("<polygon") }

    var since: Int? = none
    if counted.contains("left out") {
      expect advice.starts_with("Measure")
    } else if is_unsettled {
      expect advice == "Add an expect line before trusting this shape."
    } else {
      real = findings(truth)
      expect found[at].figure == real[0].figure
      expect advice == last_line(report.text(truth.mirror, real, 8))
      expect not advice.contains("trusting") and not row.contains("#d9d9d9")
      since = last_trusted.get(evening.zones.name)
      last_trusted[evening.zones.name] = at + 1
    }

    for shown in [section, row] {
      if since is some(session) {
        expect shown.contains("Since session {session}:")
      } else {
        expect not shown.contains("Since") and not shown.contains("<polyline")
      }
    }
  }
}

test "an offset changes neither the report nor the chart" (
  radius: Radius,
  evenings: List<Evening>,
  offset: u8,
) {
  plain = evenings.first_items(4)
  moved = plain.map(evening => Evening { ..evening, zero: evening.zero +% offset })
  expect all_shown(radius, moved) == all_shown(radius, plain)
}
