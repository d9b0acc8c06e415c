import time
import ./figure { Measured }

const mirror = Mirror { name: "M", diameter: 200, radius: 2000, source: :moving }

fn shape(profile: [Int; 3]) -> Figure {
  measured = Measured { focus: 0.0, ideal: 0.0, spread: 0.0, readings: 1, has_unsure_step: false }
  rings = List.filled_by(2, at => {
    Ring { measured, slope: 0.0, inner: profile[at], outer: profile[at + 1] }
  })

  Figure { rings, profile: profile.map(height => F64(height)), correction: 100.0 }
}

// Its peak of 140 nm makes a nanometer one pixel up from y = 220. A millimeter is four pixels.
fn finding() -> Finding {
  Finding {
    session: 2,
    date: time.Date { year: 2026, month: 11, day: 9 },
    title: "2026-11-09",
    mask: Mask { name: "m", edges: [10, 50, 100] },
    pass_count: 1,
    pinned_count: 0,
    flags: [],
    assumes_parabola: false,
    figure: shape([140, 0, 30]),
    effect: Effect { since: 1, before: shape([100, 50, 0]), changes: [40, -20] },
  }
}

test "the glass, the goal and the earlier shape are drawn to one scale" {
  picture = svg(mirror, [finding()], 8)
  expect picture.contains("points='40.0,240.0 40.0,80.0 200.0,220.0 200.0,240.0' fill='#e08a3c'")
  expect picture.contains("points='200.0,240.0 200.0,220.0 400.0,190.0 400.0,240.0' fill='#a9c7dd'")
  expect picture.contains("<path d='M0 186.0h400.0' stroke='#2b7a4b'")
    and picture.contains(">140 nm<")
  expect picture.contains("<polyline points='40.0,120.0 200.0,170.0 400.0,220.0'")
}

test "a ring that rose has its bar above the line, and one that came down has it below" {
  picture = svg(mirror, [finding()], 8)
  expect picture.contains("<path d='M40.0 150.0V130.0H200.0V150.0Z' fill='#e08a3c'")
  expect picture.contains("<path d='M200.0 150.0V160.0H400.0V150.0Z' fill='#3c7fb1'")
}

test "a shape is warned of just when its turn counts were assumed" {
  assumes_parabola = each(true, false)
  picture = svg(mirror, [Finding { ..finding(), assumes_parabola, effect: none }], 8)
  expect picture.contains("The turn counts assume a near parabola.") == assumes_parabola
}
