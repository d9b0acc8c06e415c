// Runs `mirror report` on readings that are left out, and rings that are in doubt.
import server/scenarios { run_command }
import ../books {
  couder_header, couder_session, couder_ties, m_header, round_header, round_parabola,
}
import ./harness { couder_report, report_on, with_notebook }

// Ties

test "a tie is reported, and another pass makes up for it" with scenarios {
  output = report_on(round_header + "{round_parabola}pass m inward 60 40 40 10")
  expect output.contains("Left out: 40 for ring 3 on line 10, since two turn counts are equally")
  expect output.contains("2 passes: 100% corrected, 0 nm") and output.contains("meets the goal")
}

test "a tie is left out, wherever the two rings fall between the dial's marks" with scenarios {
  // Rings 3 and 4 are expected at 62.5 and 122.5 divisions, so steps of 10 and 110 both miss by 50.
  top = round_header.replace("2000", "1200").replace("10 30 50 70 90", "0 20 40 60 80 100")
  output = report_on(top + "session 2026-11-02\nexpect 60\npass m outward 0 20 60 70 0")
  expect output.contains("Left out: 70 for ring 4") and output.contains("Measure ring 4 again")
}

test "a near tie is left out, and its neighbor is kept" with scenarios {
  // Rings 4 and 5 are expected at 136.34 and 176.74 divisions. A step of 90 or -10 misses by 49.6
  // or 50.4, and one of 91 or -9 by 50.6 or 49.4.
  top = round_header.replace("2000", "2400").replace("10 30 50 70 90", "0 45 63 77 89 100")
  start = "session 2026-11-02\nexpect 95\npass m outward 10 58 97 36"
  expect report_on(top + "{start} 26").contains("Left out: 26 for ring 5")
  expect not report_on(top + "{start} 27").contains("Left out")
}

test "a pass's only remaining reading isn't used or listed" with scenarios {
  output = report_on(round_header + "{round_parabola}pass m outward 10 90 40 10")
  expect output.contains("   1   10-30     1 ") and not output.contains("for ring 1")
  expect output.count("Left out") == 3
}

// Rings with no reading

test "a ring with nothing left is to be measured again" with scenarios {
  output = report_on(round_header + "session 2026-11-02\npass m inward 60 40 40 10")
  expect output.contains("not measured") and output.contains("Measure ring 3 again")
}

test "a ring with no reading doesn't put its neighbors in doubt" with scenarios {
  output = couder_report([couder_ties[0]])
  expect not output.contains("step unsure")
  expect output.ends_with("\nMeasure ring 3 again before trusting this shape.\n")
}

test "a session with no shape says so" with scenarios {
  output = report_on(round_header + "session 2026-11-02\npass m outward 10 90 40 10")
  expect output.count("Left out") == 3 and output.contains("too few readings are left")
}

// Passes that differ

test "close passes are averaged, even if each alone misses the goal" with scenarios {
  (under, over) = ("outward 12 62 91 21 63", "outward 88 38 91 45 87")
  expect couder_report([under]).contains("Polish") and couder_report([over]).contains("Polish")
  expect couder_report([under, over]).ends_with("Every ring of this mask meets the goal.\n")
}

test "passes that differ by a turn are to be measured again" with scenarios {
  output = report_on(
    round_header + "session 2026-11-02\npass m outward 10 40 39 9\npass m outward 10 40 41 11"
  )
  expect output.contains("passes disagree") and not output.contains("Polish")
}

test "just the ring whose passes disagree is to be measured again" with scenarios {
  sessions = """
    session 2027-01-04
    expect 100
    pass m outward 10 60 2 43 86
    pass m inward 90 47 46 64 14

    """

  expected = """
    M: 200 mm, radius of curvature 2400 mm, moving source
    Goal: 1/8 wave, so no ring more than 34 nm above the lowest glass

    Session 1: 2027-01-04
    Mask m, 2 passes: 100% corrected, 25 nm peak to valley
    ring  radius  used  focus  parabola  slope  height
              mm           mm        mm  nm/mm      nm
       1    0-45     2  0.000     0.000   0.23      15  #########
       2   45-63     2  0.500     0.502   0.56      25  ###############
       3   63-77     2  1.120     0.915  -1.78      25  ############### passes disagree
       4   77-89     2  1.330     1.330   0.83      10  ######
       5  89-100     2  1.760     1.755   0.87      20  ############
    Measure ring 3 again before trusting this shape.

    """

  expect report_on(m_header + sessions) == expected
}

// Unsure steps

test "a step that no pass could settle is to be measured again" with scenarios {
  expected = """
    Mask couder, 2 passes: 68% corrected, 107 nm peak to valley
    ring  radius  used  focus  parabola  slope  height
              mm           mm        mm  nm/mm      nm
       1    0-45     2  0.000     0.000  -1.21     107  #################### high
       2   45-63     1  0.507     0.502  -2.95      53  ########## step unsure
       3   63-77     1  0.423     0.915   2.22      31  ###### step unsure
       4   77-89     2  0.860     1.330   2.31      59  ############ high
       5  89-100     2  1.290     1.755   2.55      87  ################# high
    Left out: 41 for ring 3 on line 9, since two turn counts are equally plausible.
    Left out: 50 for ring 2 on line 10, since two turn counts are equally plausible.
    Measure rings 2, 3 again before trusting this shape.

    """

  expect couder_report(couder_ties).ends_with(expected)
  with_notebook(couder_header + couder_session(couder_ties), () => {
    picture = run_command("chart book").stdout
    expect picture.contains(">Measure rings 2, 3 again") and picture.count("fill='#d9d9d9'") == 2
  })
}

test "one pass that kept both rings settles their step" with scenarios {
  output = couder_report([couder_ties[0], couder_ties[1], "outward 0 48 44 86 28"])
  expect output.count("Left out") == 2 and not output.contains("step unsure")
  expect output.ends_with("\nPolish rings 1, 2 (inner side), 4 (outer side), 5.\n")
}

test "a shape with an unsure step has no effect, and is passed over" with scenarios {
  sessions = couder_session(["outward 72 2 22 38 51"], correction: 50)
    + couder_session(couder_ties, "2026-11-09")
    + couder_session(["outward 15 60 96 27 51"], "2026-11-16", 80)

  output = report_on(couder_header + sessions)
  expect output.count("Since") == 1 and output.contains("Since session 1: 132 to 58 nm")
  expect output.ends_with("\nPolish rings 1 (inner side), 5 (outer side).\n")
}
