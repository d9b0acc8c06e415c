import time
import ./figure { Measured }
import ./helpers { last_line }
import ./zones { Zone, finding_of }

const mirror = Mirror { name: "M", diameter: 200, radius: 2000, source: :moving }

fn shape(profile: [Int; 3]) -> Figure {
  measured = Measured { focus: 0.0, ideal: 0.0, spread: 0.0, readings: 1, has_unsure_step: false }
  rings = List.filled_by(2, at => {
    Ring { measured, slope: 0.0, inner: profile[at], outer: profile[at + 1] }
  })

  Figure { rings, profile: profile.map(height => F64(height)), correction: 100.0 }
}

// Its peak of 140 nm makes a nanometer one pixel up from y = 220. A millimeter is four pixels.
fn finding() -> Finding {
  Finding {
    session: 2,
    date: time.Date { year: 2026, month: 11, day: 9 },
    title: "2026-11-09",
    mask: Mask { name: "m", edges: [10, 50, 100] },
    pass_count: 1,
    pinned_count: 0,
    flags: [],
    assumes_parabola: false,
    figure: shape([140, 0, 30]),
    effect: Effect { since: 1, before: shape([100, 50, 0]), changes: [40, -20] },
  }
}

test "the glass, the goal and the earlier shape are drawn to one scale" {
  picture = svg(mirror, [finding()], 8)
  expect picture.contains("points='40.0,240.0 40.0,80.0 200.0,220.0 200.0,240.0' fill='#e08a3c'")
  expect picture.contains("points='200.0,240.0 200.0,220.0 400.0,190.0 400.0,240.0' fill='#a9c7dd'")
  expect picture.contains("<path d='M0 186.0h400.0' stroke='#2b7a4b'")
    and picture.contains(">140 nm<")
  expect picture.contains("<polyline points='40.0,120.0 200.0,170.0 400.0,220.0'")
}

test "a ring that rose has its bar above the line, and one that came down has it below" {
  picture = svg(mirror, [finding()], 8)
  expect picture.contains("<path d='M40.0 150.0V130.0H200.0V150.0Z' fill='#e08a3c'")
  expect picture.contains("<path d='M200.0 150.0V160.0H400.0V150.0Z' fill='#3c7fb1'")
}

test "a shape is warned of just when its turn counts were assumed" {
  assumes_parabola = each(true, false)
  picture = svg(mirror, [Finding { ..finding(), assumes_parabola, effect: none }], 8)
  expect picture.contains("The turn counts assume a near parabola.") == assumes_parabola
}

test "each ring's color is its own, and the advice is the report's" (
  rings: [Zone; 4],
  is_assumed: Bool,
  wave: Wave,
) {
  (found, glass) = finding_of(rings, is_assumed)
  picture = svg(glass, [found], wave)
  expect picture.contains(">{last_line(report.text(glass, [found], wave))}</text>")

  polygons = picture.split_text("<polygon")
  expect polygons.size == 5
  for at, ring in rings {
    color = if is_assumed { "#d9d9d9" } else { ring.state(wave).color }
    expect polygons[at + 1].cut('>').0.contains("fill='{color}'")
    expect polygons[at + 1].contains(">{at + 1}</text>")
  }
}

type Center = Int where 0 <= it <= 150
type Width = Int where 4 <= it <= 40

fn stand_apart(labels: [EdgeLabel]) -> Bool {
  // A space is 3.8 pixels wide, and these labels' sides are whole pixels.
  List
    .filled_by(labels.size - 1, at => labels[at + 1].left - labels[at].right)
    .all(gap => gap >= 4.0)
}

test "no other choice of labels with those ends has more that stand apart" (
  drawn: [(Center, Width); 7],
) {
  labels = drawn.sorted().map(((center, half)) => EdgeLabel {
    text: "",
    left: F64(center - half),
    right: F64(center + half),
  })

  (first, last) = (labels[0], labels[6])
  kept = uncrowded(labels)
  expect stand_apart(kept) and kept[0] == first

  ending: List<EdgeLabel> = if stand_apart([first, last]) { [last] } else { [] }
  expect kept.last_items(ending.size) == ending
  for choice in 0..32 {
    var others: List<EdgeLabel> = [first]
    for at in 0..5 {
      if (choice >> at) & 1 == 1 { others.push(labels[at + 1]) }
    }

    if stand_apart(others + ending) { expect others.size + ending.size <= kept.size }
  }
}
