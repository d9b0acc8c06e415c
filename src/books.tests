// The pieces of notebooks that several modules' tests share. A name begins with the mirror that it
// goes with.
import ./notebook { Source }

// Returns the five lines that begin a notebook.
pub fn header(
  name: Str = "M",
  diameter: Int = 200,
  radius: Int = 2000,
  source: Source = :moving,
  dial: Str = "100 1",
) -> Text {
  "mirror {name}\ndiameter {diameter}\nradius {radius}\nsource {source.name}\ndial {dial}\n"
}

// On this mirror, a parabola's rings focus at round numbers: 10, 40, 90 and 160 divisions.
pub const round_header = header("Test") + "mask m 10 30 50 70 90\n"
pub const round_sphere = "session 2026-11-02 sphere\nexpect 0\npass m outward 5 5 5 5\n"
pub const round_parabola = "session 2026-11-09 parabola\nexpect 100\npass m outward 10 40 90 60\n"

// On this mirror, a parabola's rings focus about a turn apart, so its digits are a sphere's too.
pub const f8_header =
  header(radius: 3200, source: :fixed, dial: "25 0.635") + "mask m 20 48 65 78 90 100\n"

pub const f8_sphere = "session 2026-11-02\npass m outward 5 5 5 5 5\npass m inward 7 7 7 7 7\n"

// This is the mirror in examples/eight-inch.txt, and then the same with its mask named m.
pub const couder_header = header(radius: 2400) + "mask couder 0 45 63 77 89 100\n"
pub const m_header = couder_header.replace("couder", "m")

pub fn couder_session(passes: [Str], date: Str = "2026-11-02", correction: Int = 100) -> Text {
  "session {date}\nexpect {correction}\n{passes.map(pass => "pass couder {pass}\n").join("")}"
}

// The step between rings 2 and 3 is a tie both ways, so each pass keeps the ring that the other
// drops.
pub const couder_ties = ["outward 0 50 41 85 28", "inward 28 85 41 50 98"]
