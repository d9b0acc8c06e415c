import ./notebook { Direction, Percent, Source }

type Radius = Int where 500 <= it <= 5000

// A step that misses by 12 of 25 divisions would be a tie.
type Surprise = Int where -11 <= it <= 11

// This works out the expected places from the textbook, so it checks the code's too.
test "the listing gives the digits as written, and where the knife really was" (
  source: Source,
  radius: Radius,
  correction: Percent,
  way: Direction,
  first_digits: u8,
  surprises: [Surprise; 4],
) {
  places = [10.0, 35.0, 60.0, 85.0].map(r => {
    sag = r * r / (2.0 * F64(radius))
    focus = if source is :moving { sag } else { 2.0 * sag * (1.0 + sag / F64(radius)) }
    focus * F64(correction) / 2.54
  })

  rings = if way is :outward { [1, 2, 3, 4] } else { [4, 3, 2, 1] }
  var real: List<Int> = [Int(first_digits) % 25]
  for at in 1..4 {
    step = (places[rings[at] - 1] - places[rings[at - 1] - 1]).round_to(6).round().to_int()
    real.push(real[at - 1] + (step else panic("it's small")) + surprises[at])
  }

  book = notebook.parse("""
    mirror M
    diameter 200
    radius {radius}
    source {source.name}
    dial 25 0.635
    mask m 0 20 50 70 100
    session 2026-11-02
    expect {correction}
    pass m {way.name} {real.map(position => "{position.floor_mod(25)}").join(" ")}
    """)

  output = text(book)
  rows = output.lines()
  expect rows.size == 6
  for at, position in real {
    cells = rows[2 + at].words().list()
    expect cells[..3].join(" ") == "{rings[at]} {position.floor_mod(25)} {position.floor_div(25)}"
    expect cells[3].to_float() is some(mm) and (mm - F64(position) * 0.0254).abs() < 0.00051
  }
}
