// Runs `mirror report` where the turn counts depend on an expect line.
import server/scenarios { run_command }
import ../books { f8_header, f8_sphere, round_header, round_sphere }
import ./harness { report_on, with_notebook }

const parabola_warning =
  "The turn counts assume a near parabola. If it isn't one yet, add an expect line."

const add_expect_line = "Add an expect line before trusting this shape."

const f8_one_pass = "session 2026-11-02\npass m outward 5 5 5 5 5\n"

const f8_opening = """
  M: 200 mm, radius of curvature 3200 mm, fixed source
  Goal: 1/8 wave, so no ring more than 34 nm above the lowest glass

  Session 1: 2026-11-02

  """

const read_as_sphere = """
  Mask m, 2 passes: 0% corrected, 87 nm peak to valley
  ring  radius  used  focus  parabola  slope  height
            mm           mm        mm  nm/mm      nm
     1   20-48     2  0.000     0.000  -2.07      87  #################### high
     2   48-65     2  0.000     0.636  -1.68      29  #######
     3   65-78     2  0.000     1.237  -0.03       0
     4   78-90     2  0.000     1.844   2.46      29  #######
     5  90-100     2  0.000     2.460   5.63      86  #################### high
  Polish rings 1 (inner side), 5 (outer side).

  """

const read_as_parabola = """
  Mask m, 2 passes: 104% corrected, 3 nm peak to valley
  ring  radius  used  focus  parabola  slope  height
            mm           mm        mm  nm/mm      nm
     1   20-48     2  0.000     0.000   0.06       2  ##
     2   48-65     2  0.635     0.636   0.10       3  ##
     3   65-78     2  1.270     1.237   0.00       3  ##
     4   78-90     2  1.905     1.844  -0.11       3  ##
     5  90-100     2  2.540     2.460  -0.22       2  ##

  """

const f8_one_pass_refused = """
  Mask m, 1 pass: 104% corrected, 3 nm peak to valley
  ring  radius  used  focus  parabola  slope  height
            mm           mm        mm  nm/mm      nm
     1   20-48     1  0.000     0.000   0.06       2  ##
     2   48-65     1  0.635     0.636   0.10       3  ##
     3   65-78     1  1.270     1.237   0.00       3  ##
     4   78-90     1  1.905     1.844  -0.11       3  ##
     5  90-100     1  2.540     2.460  -0.22       2  ##
  The turn counts assume a near parabola. If it isn't one yet, add an expect line.
  Add an expect line before trusting this shape.

  """

test "a sphere that could pass for a parabola gets a warning" with scenarios {
  expect report_on(round_header + round_sphere.replace("expect 0\n", ""))
    .contains("add an expect line")
}

test "a sphere that reads like a parabola isn't called finished" with scenarios {
  expect report_on(f8_header + f8_sphere)
    == "{f8_opening}{read_as_parabola}{parabola_warning}\n{add_expect_line}\n"
}

test "a sphere that reads like a near parabola gets no advice to polish" with scenarios {
  f6_header = f8_header.replace("3200", "2400").replace("20 48 65 78 90", "0 45 63 77 89")
  expected = """
    Mask m, 2 passes: 88% corrected, 43 nm peak to valley
    ring  radius  used  focus  parabola  slope  height
              mm           mm        mm  nm/mm      nm
       1    0-45     2  0.000     0.000   0.03      26  #############
       2   45-63     2  1.270     1.004  -1.18      26  #############
       3   63-77     2  1.905     1.832  -0.37       5  ###
       4   77-89     2  2.540     2.661   0.97      12  ######
       5  89-100     2  3.175     3.513   2.88      43  #################### high
    The turn counts assume a near parabola. If it isn't one yet, add an expect line.
    Add an expect line before trusting this shape.

    """

  expect report_on(f6_header + f8_sphere) == f8_opening.replace("3200", "2400") + expected
}

test "an expect line is believed, right or wrong" with scenarios {
  expect report_on(f8_header + "{f8_sphere}expect 0") == f8_opening + read_as_sphere
  expect report_on(f8_header + "{f8_sphere}expect 100")
    == "{f8_opening}{read_as_parabola}Every ring of this mask meets the goal.\n"
}

test "a shape that needs an expect line has no effect, and is passed over" with scenarios {
  sessions = """
    {f8_sphere}expect 0
    {f8_sphere.replace("11-02", "11-09")}
    session 2026-11-16
    expect 50
    pass m outward 5 18 4 16 4
    """

  later = """
    Session 2: 2026-11-09
    Mask m, 2 passes: 104% corrected, 3 nm peak to valley
    ring  radius  used  focus  parabola  slope  height
              mm           mm        mm  nm/mm      nm
       1   20-48     2  0.000     0.000   0.06       2  #
       2   48-65     2  0.635     0.636   0.10       3  #
       3   65-78     2  1.270     1.237   0.00       3  #
       4   78-90     2  1.905     1.844  -0.11       3  #
       5  90-100     2  2.540     2.460  -0.22       2  #
    The turn counts assume a near parabola. If it isn't one yet, add an expect line.
    Add an expect line before trusting this shape.

    Session 3: 2026-11-16
    Mask m, 1 pass: 50% corrected, 44 nm peak to valley
    ring  radius  used  focus  parabola  slope  height
              mm           mm        mm  nm/mm      nm
       1   20-48     1  0.000     0.000  -1.03      44  ########### high
       2   48-65     1  0.330     0.636  -0.87      15  ####
       3   65-78     1  0.610     1.237   0.01       0
       4   78-90     1  0.914     1.844   1.26      15  ####
       5  90-100     1  1.245     2.460   2.75      43  ########## high
    Since session 1: 87 to 44 nm peak to valley, better
    ring   nm                 lower|higher
       1  -43            ##########|
       2  -14                  ####|
       3    0                      |
       4  -14                  ####|
       5  -43            ##########|
    Polish rings 1 (inner side), 5 (outer side).

    """

  expect report_on(f8_header + sessions) == "{f8_opening}{read_as_sphere}\n{later}"
}

test "no expect line is needed if a sphere and a parabola give the same turns" with scenarios {
  sessions = """
    session 2026-11-02
    pass m outward 5 5 5 5 5
    session 2026-11-09
    pass m outward 5 11 17 23 29
    """

  expected = """
    Mask m, 1 pass: 0% corrected, 87 nm peak to valley
    ring  radius  used  focus  parabola  slope  height
              mm           mm        mm  nm/mm      nm
       1   20-48     1  0.000     0.000  -2.07      87  #################### high
       2   48-65     1  0.000     0.636  -1.68      29  #######
       3   65-78     1  0.000     1.237  -0.03       0
       4   78-90     1  0.000     1.844   2.46      29  #######
       5  90-100     1  0.000     2.460   5.63      86  #################### high
    Polish rings 1 (inner side), 5 (outer side).

    Session 2: 2026-11-09
    Mask m, 1 pass: 25% corrected, 65 nm peak to valley
    ring  radius  used  focus  parabola  slope  height
              mm           mm        mm  nm/mm      nm
       1   20-48     1  0.000     0.000  -1.56      65  ############### high
       2   48-65     1  0.152     0.636  -1.25      22  ######
       3   65-78     1  0.305     1.237  -0.02       0
       4   78-90     1  0.457     1.844   1.84      22  ######
       5  90-100     1  0.610     2.460   4.23      64  ############### high
    Since session 1: 87 to 65 nm peak to valley, better
    ring   nm                 lower|higher
       1  -22                ######|
       2   -7                    ##|
       3    0                      |
       4   -7                    ##|
       5  -22                ######|
    Polish rings 1 (inner side), 5 (outer side).

    """

  long_turn = f8_header.replace("25 0.635", "100 2.54")
  expect report_on(long_turn + sessions) == f8_opening + expected
}

test "one pass that a sphere would count differently is enough for a doubt" with scenarios {
  // A parabola's step is 30 divisions. A sphere would count 48 alike, but not 50 or 52.
  passes = "pass n outward 0 48\npass n outward 0 {each(50, 52)}\npass n inward 48 0"
  expect report_on(round_header + "mask n 10 30 50\nsession 2026-11-02\n{passes}")
    .ends_with("{add_expect_line}\n")
}

test "a doubt about turn counts leaves the session's other masks alone" with scenarios {
  rim = """
    Session 1: 2026-11-02
    Mask rim, 1 pass: 0% corrected, 1 nm peak to valley
    ring  radius  used  focus  parabola  slope  height
              mm           mm        mm  nm/mm      nm
       1   96-98     1  0.000     0.000  -0.30       1  #
       2  98-100     1  0.000     0.123   0.29       1  #
    Every ring of this mask meets the goal.

    """

  expect report_on(f8_header + "mask rim 96 98 100\n{f8_one_pass}pass rim outward 5 5")
    == "{f8_opening}{f8_one_pass_refused}\n{rim}"
}

test "with no shape, the advice is still to measure again" with scenarios {
  edge = """
    Session 1: 2026-11-02
    Mask edge, 1 pass
    Left out: 5 for ring 2 on line 10, since two turn counts are equally plausible.
    The turn counts assume a near parabola. If it isn't one yet, add an expect line.
    Measure again: too few readings are left to give a shape.

    """

  expect report_on(f8_header + "mask edge 90 95 100\n{f8_one_pass}pass edge outward 5 5")
    == "{f8_opening}{f8_one_pass_refused}\n{edge}"
}

test "a ring to measure again comes before an expect line, but every ring is gray" with scenarios {
  with_notebook(round_header + "session 2026-11-02\npass m inward 60 40 40 10", () => {
    advice = "Measure ring 3 again before trusting this shape."
    expect run_command("report book").stdout.ends_with("{parabola_warning}\n{advice}\n")

    picture = run_command("chart book").stdout
    expect picture.contains(advice) and picture.count("fill='#d9d9d9'") == 4
  })
}
