// A finding whose four rings may be in any state, for the tests of how the report and the chart
// show each one.
import ./books { header }
import ./figure { Figure, Measured, Ring }
import ./notebook
import ./survey { Finding }
import ./verdict { Wave }

// Small heights and spreads often fall near their limits. A spread is in eighths of a turn.
pub type Height = Int where 0 <= it <= 80
pub type Eighths = Int where 0 <= it <= 4
pub data Zone { inner: Height, outer: Height, spread: Eighths?, has_unsure_step: Bool }

pub table State | mark: Str         | color: Str {
  unmeasured    | "not measured"    | "#d9d9d9"
  disputed      | "passes disagree" | "#d9d9d9"
  unsure        | "step unsure"     | "#d9d9d9"
  high          | "high"            | "#e08a3c"
  level         | ""                | "#a9c7dd"
}

pub fn Zone.state(self, wave: Wave) -> State {
  match @spread {
    none => :unmeasured
    some(eighths) if eighths > 2 => :disputed
    some(_) if @has_unsure_step => :unsure
    some(_) if F64(max(@inner, @outer)) > 275.0 / F64(wave) => :high
    some(_) => :level
  }
}

// Returns the finding, and the mirror that it's of.
pub fn finding_of(zones: [Zone; 4], assumes_parabola: Bool) -> (Finding, notebook.Mirror) {
  rings = zones.map(zone => Ring {
    measured: zone.spread.map(eighths => Measured {
      focus: 0.0,
      ideal: 0.0,
      spread: F64(eighths) / 8.0,
      readings: 2,
      has_unsure_step: zone.has_unsure_step,
    }),
    slope: 0.0,
    inner: zone.inner,
    outer: zone.outer,
  })

  session = "mask m 10 20 30 40 50\nsession 2026-11-02\nexpect 0\npass m outward 0 0 0 0"
  book = notebook.parse(header() + session)
  shape = Figure { rings, profile: List.filled(5, 0.0), correction: 0.0 }
  (Finding { ..survey.findings(book)[0], figure: shape, assumes_parabola }, book.mirror)
}
