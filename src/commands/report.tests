// Runs `mirror report` on shapes that are beyond doubt. The report_*.tests files have the rest.
import server/scenarios { run_command }
import ../books {
  couder_header, couder_session, m_header, round_header, round_parabola, round_sphere,
}
import ./harness { couder_report, report_on, with_notebook }

// Sections

test "the report charts the high rings" with scenarios {
  expected = """
    Test: 200 mm, radius of curvature 2000 mm, moving source
    Goal: 1/8 wave, so no ring more than 34 nm above the lowest glass

    Session 1: 2026-11-02 sphere
    Mask m, 1 pass: 0% corrected, 285 nm peak to valley
    ring  radius  used  focus  parabola  slope  height
              mm           mm        mm  nm/mm      nm
       1   10-30     1  0.000     0.000  -4.88     285  #################### high
       2   30-50     1  0.000     0.300  -6.75     188  ############## high
       3   50-70     1  0.000     0.800  -2.63      53  #### high
       4   70-90     1  0.000     1.500  10.50     210  ############### high
    Polish rings 1, 2, 3 (inner side), 4 (outer side).

    """

  expect report_on(round_header + round_sphere) == expected
}

test "sessions are numbered by date" with scenarios {
  titles = report_on(round_header + round_parabola + round_sphere)
    .lines()
    .filter(line => line.starts_with("Session"))
  expect titles == ["Session 1: 2026-11-02 sphere", "Session 2: 2026-11-09 parabola"]
}

test "an untidy notebook gets a tidy report, in order of date" with scenarios {
  lines = [
    "# My first mirror",
    "mirror Eight-inch  f/6",
    "diameter 200",
    "radius 2400",
    "source moving",
    "dial 100 1",
    "mask m 0 45 63 77 89 100",
    "",
    "session 2027-01-08 5 minutes  on ring #5",
    "\tpass m outward 88 39 80 17 39",
    "expect 95",
    "  # cold room",
    "session 2027-01-02 Polished out",
    "expect 0",
    "pass m outward 31 33 32 35 34",
    "session 2027-01-05 not measured",
  ]

  expected = """
    Eight-inch f/6: 200 mm, radius of curvature 2400 mm, moving source
    Goal: 1/4 wave, so no ring more than 68 nm above the lowest glass

    Session 1: 2027-01-02 Polished out
    Mask m, 1 pass: 2% corrected, 227 nm peak to valley
    ring  radius  used  focus  parabola  slope  height
              mm           mm        mm  nm/mm      nm
       1    0-45     1  0.000     0.000  -3.50     227  #################### high
       2   45-63     1  0.020     0.502  -3.87      70  ####### high
       3   63-77     1  0.010     0.915   0.12       2  #
       4   77-89     1  0.040     1.330   5.69      70  ####### high
       5  89-100     1  0.030     1.755  13.61     220  #################### high
    Polish rings 1, 2 (inner side), 4 (outer side), 5.

    Session 3: 2027-01-08 5 minutes on ring #5
    Mask m, 1 pass: 88% corrected, 38 nm peak to valley
    ring  radius  used  focus  parabola  slope  height
              mm           mm        mm  nm/mm      nm
       1    0-45     1  0.000     0.000  -0.14      21  ##
       2   45-63     1  0.510     0.502  -0.41      14  ##
       3   63-77     1  0.920     0.915  -0.49       7  #
       4   77-89     1  1.290     1.330   0.05       1  #
       5  89-100     1  1.510     1.755   3.43      38  ####
    Since session 1: 227 to 38 nm peak to valley, better
    ring    nm                 lower|higher
       1  -206   ###################|
       2   -56                 #####|
       3    +5                      |#
       4   -69               #######|
       5  -182     #################|
    Every ring of this mask meets the goal.

    """

  expect report_on(lines.join("\r\n") + "\r\n", "--wave 4") == expected
}

test "a second mask gets its own shape, and leaves the first one's alone" with scenarios {
  both = report_on(round_header + "{round_sphere}mask n 10 30 50 70 91\npass n outward 10 40 90 60")
  expect both.contains("Mask m, 1 pass: 0% corrected") and both.contains("Mask n, 1 pass")
}

test "an empty notebook says so" with scenarios {
  expect report_on(round_header + each("", "session 2026-11-02"))
    .ends_with("There are no passes yet.\n")
}

test "a session with only an expect line has no passes" with scenarios {
  expected = """
    M: 200 mm, radius of curvature 2400 mm, moving source
    Goal: 1/8 wave, so no ring more than 34 nm above the lowest glass

    There are no passes yet.

    """

  expect report_on(m_header + "session 2027-01-04\nexpect 50\n") == expected
}

// Advice

test "the goal can be changed" with scenarios {
  half_corrected = "session 2026-11-02\nexpect 50\npass m outward 5 20 45 80"
  expect report_on(round_header + half_corrected, "--wave 2")
    .contains("Polish ring 1 (inner side).")
  expect report_on(round_header + half_corrected, "--wave 1")
    .contains("Every ring of this mask meets the goal.")
}

test "a turned-down edge is polished on its inner side only" with scenarios {
  expected = """
    Mask couder, 1 pass: 118% corrected, 63 nm peak to valley
    ring  radius  used  focus  parabola  slope  height
              mm           mm        mm  nm/mm      nm
       1    0-45     1  0.000     0.000   0.18      39  ############# high
       2   45-63     1  0.500     0.502   0.45      47  ############### high
       3   63-77     1  0.910     0.915   0.62      55  ################## high
       4   77-89     1  1.330     1.330   0.65      63  #################### high
       5  89-100     1  2.150     1.755  -5.73      63  #################### high
    Polish rings 1 (outer side), 2, 3, 4, 5 (inner side).

    """

  edge = "outward 0 50 91 33 15"
  expect couder_report([edge]).ends_with(expected)
  with_notebook(couder_header + couder_session([edge]), () => {
    expect run_command("chart book").stdout
      .contains(">Polish rings 1 (outer side), 2, 3, 4, 5 (inner side).<")
  })
}

test "an edge that's exactly at the goal meets it" with scenarios {
  // The goal is 55 nm, and so is the edge between rings 3 and 4.
  expect couder_report(["outward 0 50 91 33 15"], "--wave 5")
    .ends_with("\nPolish rings 4 (outer side), 5 (inner side).\n")
}

test "a sphere isn't polished beside its lowest zone" with scenarios {
  session = couder_session(["outward 31 33 32 35 34", "inward 39 38 37 36 36"], correction: 0)
  expect report_on(couder_header + session)
    .ends_with("\nPolish rings 1, 2 (inner side), 4 (outer side), 5.\n")
}

test "each session's advice names its own sides" with scenarios {
  sessions = couder_session(["outward 0 50 91 33 5"])
    + couder_session(["outward 0 50 91 33 6"], "2026-11-09")
    + couder_session(["outward 0 50 91 33 50"], "2026-11-16")

  expect report_on(couder_header + sessions).lines().filter(line => line.starts_with("Polish")) == [
    "Polish rings 2 (outer side), 3, 4, 5 (inner side).",
    "Polish rings 2 (outer side), 3, 4, 5 (inner side).",
    "Polish ring 5 (outer side).",
  ]
}

// Effects

test "a session's effect is charted ring by ring" with scenarios {
  improved = """
    Since session 1: 285 to 0 nm peak to valley, better
    ring    nm                 lower|higher
       1  -285  ####################|
       2  -188        ##############|
       3   -53                  ####|
       4  -210       ###############|
    """

  expect report_on(round_header + round_sphere + round_parabola).contains(improved)

  spoiled = report_on(round_header + round_sphere + round_parabola.replace("11-09", "11-01"))
  expect spoiled.contains("0 to 285 nm peak to valley, worse")
  expect spoiled.contains("   3   +53                      |####\n")
}

test "a session can make the mirror worse, or no different" with scenarios {
  sessions = """
    session 2027-01-04
    expect 100
    pass m outward 10 60 2 43 86
    session 2027-01-05
    expect 100
    pass m outward 10 60 2 43 20
    session 2027-01-06
    expect 100
    pass m inward 57 80 39 97 47

    """

  expected = """
    M: 200 mm, radius of curvature 2400 mm, moving source
    Goal: 1/8 wave, so no ring more than 34 nm above the lowest glass

    Session 1: 2027-01-04
    Mask m, 1 pass: 100% corrected, 1 nm peak to valley
    ring  radius  used  focus  parabola  slope  height
              mm           mm        mm  nm/mm      nm
       1    0-45     1  0.000     0.000   0.01       0
       2   45-63     1  0.500     0.502   0.03       1  #
       3   63-77     1  0.920     0.915  -0.04       1  #
       4   77-89     1  1.330     1.330   0.02       1  #
       5  89-100     1  1.760     1.755  -0.06       1  #
    Every ring of this mask meets the goal.

    Session 2: 2027-01-05
    Mask m, 1 pass: 116% corrected, 55 nm peak to valley
    ring  radius  used  focus  parabola  slope  height
              mm           mm        mm  nm/mm      nm
       1    0-45     1  0.000     0.000   0.17      33  ############
       2   45-63     1  0.500     0.502   0.42      41  ############### high
       3   63-77     1  0.920     0.915   0.46      47  ################## high
       4   77-89     1  1.330     1.330   0.61      55  #################### high
       5  89-100     1  2.100     1.755  -4.97      55  #################### high
    Since session 1: 1 to 55 nm peak to valley, worse
    ring   nm                 lower|higher
       1  +33                      |############
       2  +40                      |###############
       3  +46                      |#################
       4  +54                      |####################
       5  +54                      |####################
    Polish rings 2 (outer side), 3, 4, 5 (inner side).

    Session 3: 2027-01-06
    Mask m, 1 pass: 116% corrected, 55 nm peak to valley
    ring  radius  used  focus  parabola  slope  height
              mm           mm        mm  nm/mm      nm
       1    0-45     1  0.000     0.000   0.17      33  ############
       2   45-63     1  0.500     0.502   0.42      41  ############### high
       3   63-77     1  0.920     0.915   0.46      47  ################## high
       4   77-89     1  1.330     1.330   0.61      55  #################### high
       5  89-100     1  2.100     1.755  -4.97      55  #################### high
    Since session 2: 55 to 55 nm peak to valley, no different
    ring  nm                 lower|higher
       1   0                      |
       2   0                      |
       3   0                      |
       4   0                      |
       5   0                      |
    Polish rings 2 (outer side), 3, 4, 5 (inner side).

    """

  expect report_on(m_header + sessions) == expected
}

test "an effect skips sessions with another mask or a doubtful shape" with scenarios {
  between = each("mask n 10 30 50 70 90\npass n outward 10 40 90 60", "pass m inward 60 40 40 10")
  output = report_on(round_header + "{round_sphere}session 2026-11-05\n{between}\n{round_parabola}")
  expect output.count("Since") == 1 and output.contains("Since session 1: 285 to 0")
}
