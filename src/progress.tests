import ./notebook
import ./report

// On this mirror, a parabola's rings focus at about 10, 40, 90 and 160 divisions. Masks a and b
// span it, and c stops just short.
const opening = """
  mirror M
  diameter 189.5
  radius 2000
  source moving
  dial 100 1
  mask a 10 30 50 70 90.02
  mask b 10 30 50 70 90.02
  mask c 10 30 50 70 90

  """

type MaskName = a | b | c

// What's written for one mask. Each is a pass or two, going outward.
table Outcome | passes: Str {
  level       | "10 40 90 60"
  nearly      | "10 45 90 55"
  high        | "10 60 90 40"
  unmeasured  | "10 40 40 60"
  disputed    | "10 60 90 40,10 20 90 80"
  shapeless   | "10 90 40 10"
}

data Evening { day: Day, has_expect: Bool, masks: List<(MaskName, Outcome)> }
type Day = Int where 1 <= it <= 3
type Goal = Int where 1 <= it <= 30

fn Evening.written(self) -> Text {
  var text = "session 2027-01-0{@day} a note\n"
  if @has_expect { text.add("expect 100\n") }
  for (mask, outcome) in @masks.first_items(3) {
    for digits in outcome.passes.split(',') { text.add("pass {mask.name} outward {digits}\n") }
  }

  text
}

// Works out a line as the maker would, from the words of a section of the report.
fn by_hand(section: Str) -> Text {
  lines = section.trim().lines()
  (title, summary) = (lines[0].words().list(), lines[1].words().list())
  start = "Session {title[0].trim_suffix(":")}, {title[1]}, mask {summary[1].trim_suffix(",")}: "
  if not lines[1].ends_with("nm peak to valley") { return "{start}can't tell" }

  peak = summary[summary.size - 5].to_int() else panic("that's the peak")
  ending = match lines[lines.size - 1].cut(' ').0 {
    "Every" => "meets the goal"
    "Polish" => "keep polishing"
    else => "can't tell"
  }

  "{start}{peak} nm, {rating.text(peak)}, {ending}"
}

test "the list says what the report does" (evenings: List<Evening>, wave: Goal) {
  book = notebook.parse(opening + evenings.first_items(4).map(each => each.written()).join(""))
  found = survey.findings(book)
  sections = report.text(book.mirror, found, wave).split_text("\nSession ")
  lines = sections[1..].map(section => by_hand(section))
  if lines.is_empty() {
    expect text(book, wave) == "There are no passes yet.\n"
    return
  }

  last = lines[lines.size - 1]
  latest = lines.filter(each => each.cut(',').0 == last.cut(',').0)
  closing = if latest.all(each => each.ends_with("meets the goal")) {
    is_last_session = last.starts_with("Session {book.sessions.size},")
    if is_last_session and latest.any(each => not each.contains("mask c")) {
      "The mirror is finished."
    } else {
      "Measure the whole mirror before calling it finished."
    }
  } else if not last.ends_with("can't tell") and latest.any(each => each.ends_with("polishing")) {
    "The mirror isn't finished yet."
  } else {
    "Can't tell yet whether the mirror is finished."
  }

  expect text(book, wave) == "{lines.join("\n")}\n{closing}\n"
}

test "the closing line for any three masks in one session" {
  outcomes = [Outcome.level, Outcome.high, Outcome.unmeasured, Outcome.shapeless]
  (a, b, c) = (outcomes[each(0..4)], outcomes[each(0..4)], outcomes[each(0..4)])
  evening = Evening { day: 1, has_expect: true, masks: [(:a, a), (:b, b), (:c, c)] }
  expect overall(survey.findings(notebook.parse(opening + evening.written())), 8)
    == match (a, b, c) {
      (:level, :level, :level) => Standing.meets_goal
      (_, _, :high) | (:high, _, :level) | (_, :high, :level) => Standing.keep_polishing
      else => Standing.cant_tell
    }
}
