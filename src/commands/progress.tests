// Runs `mirror progress`.
import server/scenarios { CommandResult, run_command, write_file }
import ../books {
  couder_header, couder_session, couder_ties, f8_header, f8_sphere, header, round_header,
  round_parabola, round_sphere,
}
import ./harness { with_notebook }

const finished = "The mirror is finished."
const unfinished = "The mirror isn't finished yet."
const unknown = "Can't tell yet whether the mirror is finished."
const unmeasured = "Measure the whole mirror before calling it finished."

const six_inch_header = header(diameter: 150, radius: 2400)

const couder_parabola = "expect 100\npass couder outward 10 60 2 43 86\n"

const rim_session = "mask rim 80 90 100\nsession 2027-01-05\nexpect 0\npass rim outward 30 30\n"

fn expect_progress(book: Str, lines: [Str], options: Str = "") {
  with_notebook(book, () => {
    expect run_command("progress book {options}".trim())
      == CommandResult { stdout: lines.join("\n") + "\n" }
  })
}

// Ratings and order

test "progress rates each session, and says when the mirror is finished" with scenarios {
  sessions = """
    session 2027-01-02
    expect 0
    pass couder outward 31 33 32 35 34
    pass couder inward 39 38 37 36 36
    session 2027-01-04 20 minutes of W strokes
    expect 50
    pass couder outward 72 2 22 38 51
    pass couder inward 56 42 27 5 76
    session 2027-01-08
    expect 95
    pass couder outward 88 39 80 17 39
    pass couder inward 44 21 83 43 91
    session 2027-01-09
    pass couder outward 10 61 2 42 82
    pass couder inward 13:82 42 2 61 12:10
    """

  expect_progress(couder_header + sessions, [
    "Session 1, 2027-01-02, mask couder: 227 nm, 1/1.2 wave, keep polishing",
    "Session 2, 2027-01-04, mask couder: 132 nm, 1/2.0 wave, keep polishing",
    "Session 3, 2027-01-08, mask couder: 37 nm, 1/7.4 wave, keep polishing",
    "Session 4, 2027-01-09, mask couder: 7 nm, 1/39.2 wave, meets the goal",
    finished,
  ])
}

test "progress goes by the last session, and 34 nm just meets the goal" with scenarios {
  sessions = """
    session 2027-01-04
    pass couder outward 7:28 7:70 8:04 8:43 8:77
    session 2027-01-05
    pass couder outward 7:54 7:97 8:34 8:70 9:02
    """

  expect_progress(couder_header + sessions, [
    "Session 1, 2027-01-04, mask couder: 34 nm, 1/8.0 wave, meets the goal",
    "Session 2, 2027-01-05, mask couder: 35 nm, 1/7.8 wave, keep polishing",
    unfinished,
  ])
}

test "progress has the report's order and numbers, and follows the goal" with scenarios {
  sessions = """
    mask coarse 0 58 82 100
    session 2027-01-08
    pass couder outward 8:47 8:81 9:13 9:40 9:72
    session 2027-01-02
    expect 50
    pass couder outward 72 2 22 38 51
    pass coarse outward 40 84 18
    session 2027-01-03
    session 2027-01-05
    pass couder outward 5:31 5:65 5:99 6:24 6:55
    """

  expect_progress(
    couder_header + sessions,
    [
      "Session 1, 2027-01-02, mask couder: 132 nm, 1/2.0 wave, keep polishing",
      "Session 1, 2027-01-02, mask coarse: 114 nm, 1/2.4 wave, keep polishing",
      "Session 3, 2027-01-05, mask couder: 69 nm, 1/3.9 wave, keep polishing",
      "Session 4, 2027-01-08, mask couder: 68 nm, 1/4.0 wave, meets the goal",
      finished,
    ],
    "--wave 4",
  )
}

test "progress counts whole waves above 275 nm" with scenarios {
  book = """
    mirror M
    diameter 300
    radius 3000
    source fixed
    dial 25 0.635
    mask seven 0 57 80 98 113 127 139 150
    session 2027-01-02
    pass seven outward 6:11 6:19 6:21 7:02 7:01 7:05 7:08
    session 2027-01-03
    pass seven outward 8:18 8:21 8:23 9:04 9:07 9:10 9:08
    session 2027-01-04
    pass seven outward 7:18 8:21 9:19 10:17 11:15 12:11 13:10
    session 2027-01-05
    pass seven outward 5:19 6:20 7:19 8:14 9:16 10:14 11:11
    """

  expect_progress(book, [
    "Session 1, 2027-01-02, mask seven: 551 nm, 2.1 waves, keep polishing",
    "Session 2, 2027-01-03, mask seven: 550 nm, 2.0 waves, keep polishing",
    "Session 3, 2027-01-04, mask seven: 276 nm, 1.1 waves, keep polishing",
    "Session 4, 2027-01-05, mask seven: 275 nm, 1/1.0 wave, keep polishing",
    unfinished,
  ])
}

test "progress rates a perfect shape, and can't tell without one" with scenarios {
  book = """
    mirror M
    diameter 200
    radius 2000
    source moving
    dial 1000 1
    mask two 0 60 100
    session 2027-01-04
    pass two outward 3:100 4:475
    session 2027-01-05
    expect 0
    pass two outward 100 600
    """

  expect_progress(book, [
    "Session 1, 2027-01-04, mask two: 0 nm, 1/275.0 wave, meets the goal",
    "Session 2, 2027-01-05, mask two: can't tell",
    unknown,
  ])
}

test "progress says if there are no passes" with scenarios {
  expect_progress(couder_header + each("", "session 2027-01-04\n"), ["There are no passes yet."])
}

test "progress fails as the report does" with scenarios {
  arguments = each("book", "missing", "good --wave 0", "good --wave 276", "good --wave", "")
  book = couder_header + "session 2027-01-04\nexpect 50\npass couder outward 72 2 22 38\n"
  with_notebook(book, () => {
    write_file("good", round_header + round_sphere)
    result = run_command("progress {arguments}".trim())
    expect result.exit_code == 2 and result.stdout == ""
    expect result.stderr.replace("progress", "report")
      == run_command("report {arguments}".trim()).stderr

    if arguments == "book" { expect result.stderr.contains("line 9") }
  })
}

// Shapes that are in doubt

test "progress can't tell from turn counts that were only assumed" with scenarios {
  expect_progress(
    f8_header + f8_sphere,
    ["Session 1, 2026-11-02, mask m: 3 nm, 1/91.6 wave, can't tell", unknown],
    each("", "--wave 275"),
  )

  expect_progress(f8_header + "{f8_sphere}expect 0", [
    "Session 1, 2026-11-02, mask m: 87 nm, 1/3.1 wave, keep polishing",
    unfinished,
  ])
}

test "progress can't tell while a ring is unmeasured" with scenarios {
  expect_progress(round_header + "session 2026-11-02\nexpect 100\npass m inward 60 40 40 10", [
    "Session 1, 2026-11-02, mask m: 0 nm, 1/275.0 wave, can't tell",
    unknown,
  ])
}

test "progress can't tell while a step is unsure" with scenarios {
  expect_progress(
    couder_header + couder_session(couder_ties),
    ["Session 1, 2026-11-02, mask couder: 107 nm, 1/2.5 wave, can't tell", unknown],
    each("", "--wave 2"),
  )
}

test "progress can't tell from passes that disagree" with scenarios {
  // These two average to a parabola, though each shows high rings.
  expect_progress(
    round_header
      + "session 2026-11-02\nexpect 100\npass m outward 10 60 90 40\npass m outward 10 20 90 80",
    ["Session 1, 2026-11-02, mask m: 0 nm, 1/275.0 wave, can't tell", unknown],
  )

  // This mirror is a parabola, and one misread pass makes it look high.
  expect_progress(round_header + "{round_parabola}pass m outward 10 40 90 0", [
    "Session 1, 2026-11-09, mask m: 48 nm, 1/5.7 wave, can't tell",
    unknown,
  ])
}

// What it takes to finish the mirror

test "one mask can't finish the mirror while another of its session says otherwise" with scenarios {
  top = "{f8_header}mask rim 96 98 100\n"
  (rim, rim_line) = (
    "pass rim outward 5 5\n",
    "Session 1, 2026-11-02, mask rim: 1 nm, 1/275.0 wave, meets the goal",
  )

  high = "Session 1, 2026-11-02, mask m: 87 nm, 1/3.1 wave, keep polishing"
  expect_progress(top + "{f8_sphere}expect 0\n{rim}", [high, rim_line, unfinished])

  assumed = "Session 1, 2026-11-02, mask m: 3 nm, 1/91.6 wave, can't tell"
  expect_progress(top + "{f8_sphere}{rim}", [assumed, rim_line, unknown])

  level = "Session 1, 2026-11-02, mask m: 3 nm, 1/91.6 wave, meets the goal"
  expect_progress(top + "{f8_sphere}expect 100\n{rim}", [level, rim_line, finished])
}

test "a mask over the center alone doesn't finish the mirror" with scenarios {
  sessions = """
    mask c 0 30 60
    session 2027-01-04
    expect 0
    pass couder outward 30 30 30 30 30
    session 2027-01-05
    expect 0
    pass c outward 30 30
    """

  expect_progress(couder_header + sessions, [
    "Session 1, 2027-01-04, mask couder: 231 nm, 1/1.1 wave, keep polishing",
    "Session 2, 2027-01-05, mask c: 26 nm, 1/10.5 wave, meets the goal",
    unmeasured,
  ])
}

test "polishing that wasn't measured doesn't leave the mirror finished" with scenarios {
  expect_progress(
    couder_header + "session 2027-01-04\n{couder_parabola}session 2027-01-05 30 more minutes\n",
    ["Session 1, 2027-01-04, mask couder: 1 nm, 1/275.0 wave, meets the goal", unmeasured],
  )
}

test "narrow masks don't add up to one that spans the mirror" with scenarios {
  sessions = """
    mask c 0 30 60
    mask zone 60 70 80
    mask rim 80 90 100
    session 2027-01-04
    expect 0
    pass c outward 30 30
    pass zone outward 30 30
    pass rim outward 30 30
    """

  expect_progress(couder_header + sessions, [
    "Session 1, 2027-01-04, mask c: 26 nm, 1/10.5 wave, meets the goal",
    "Session 1, 2027-01-04, mask zone: 19 nm, 1/14.4 wave, meets the goal",
    "Session 1, 2027-01-04, mask rim: 31 nm, 1/8.8 wave, meets the goal",
    unmeasured,
  ])
}

test "a mask from exactly 30% to exactly 95% spans the mirror" with scenarios {
  sessions = """
    mask m 22.5 40 52 62 71.25
    mask rim 65 70 75
    session 2027-01-04
    expect 100
    pass m outward 30 54 78 2
    pass rim outward 5 20
    """

  lines = [
    "Session 1, 2027-01-04, mask m: 0 nm, 1/275.0 wave, meets the goal",
    "Session 1, 2027-01-04, mask rim: 0 nm, 1/275.0 wave, meets the goal",
    finished,
  ]

  expect_progress(six_inch_header + sessions, lines)
}

test "a mask that just misses either limit doesn't span the mirror" with scenarios {
  sessions = """
    mask late 22.5001 41 54 65 75
    mask short 0 36 50 62 71.2499
    session 2027-01-04
    expect 100
    pass late outward 31 57 84 12
    pass short outward 17 49 75 2
    """

  lines = [
    "Session 1, 2027-01-04, mask late: 0 nm, 1/275.0 wave, meets the goal",
    "Session 1, 2027-01-04, mask short: 1 nm, 1/275.0 wave, meets the goal",
    unmeasured,
  ]

  expect_progress(six_inch_header + sessions, lines)
}

test "the last session is the last as they're numbered" with scenarios {
  expect_progress(
    couder_header + "session 2027-01-05\nsession 2027-01-05\n{couder_parabola}session 2027-01-04\n",
    ["Session 3, 2027-01-05, mask couder: 1 nm, 1/275.0 wave, meets the goal", finished],
  )
}

test "an earlier session's mask doesn't count as spanning the mirror" with scenarios {
  lines = [
    "Session 1, 2027-01-04, mask couder: 1 nm, 1/275.0 wave, meets the goal",
    "Session 2, 2027-01-05, mask rim: 31 nm, 1/8.8 wave, meets the goal",
    unmeasured,
  ]

  expect_progress(
    couder_header + "session 2027-01-04\n{couder_parabola}{rim_session}",
    lines,
    "--wave 4",
  )
}

test "a narrow mask can still show that the mirror isn't finished" with scenarios {
  expect_progress(
    couder_header + "{rim_session}session 2027-01-06\n",
    ["Session 1, 2027-01-05, mask rim: 31 nm, 1/8.8 wave, keep polishing", unfinished],
    "--wave 10",
  )
}
