// Runs `mirror report` on pinned passes.
import server/scenarios { run_command }
import ../books { couder_header, f8_header, f8_sphere }
import ./harness { couder_report, report_on, with_notebook }

test "a pinned pass takes the place of an expect line" with scenarios {
  expect report_on(f8_header + "{f8_sphere}{each("", "expect 100\n")}pass m outward 2:5 5 5 5 2:5")
    .ends_with("high\nPolish rings 1 (inner side), 5 (outer side).\n")
}

test "a pinned pass settles a 300 mm f/5 with no expect line" with scenarios {
  book = """
    mirror M
    diameter 300
    radius 3000
    source fixed
    dial 25 0.635
    mask seven 0 57 80 98 113 127 139 150
    session 2027-01-04
    pass seven outward 8:03 10 11 11 12 10 14:11
    pass seven inward 20 19 21 20 20 19 12
    """

  expected = """
    M: 300 mm, radius of curvature 3000 mm, fixed source
    Goal: 1/8 wave, so no ring more than 34 nm above the lowest glass

    Session 1: 2027-01-04
    Mask seven, 2 passes, 1 pinned: 60% corrected, 239 nm peak to valley
    ring   radius  used  focus  parabola  slope  height
               mm           mm        mm  nm/mm      nm
       1     0-57     2  0.000     0.000  -2.13     239  #################### high
       2    57-80     2  0.813     1.294  -3.30     117  ########## high
       3    80-98     2  1.473     2.371  -2.23      41  #### high
       4   98-113     2  2.108     3.442  -0.09       1  #
       5  113-127     2  2.769     4.533   2.77      39  #### high
       6  127-139     2  3.353     5.631   6.87     121  ########### high
       7  139-150     2  4.013     6.697  10.72     239  #################### high
    Polish rings 1, 2, 3 (inner side), 5 (outer side), 6, 7.

    """

  expect report_on(book) == expected
}

test "a pinned pass leaves other masks and sessions alone, and has effects with them"
    with scenarios {
  sessions = """
    mask coarse 0 58 82 100
    session 2027-01-02
    pass couder outward 12:31 33 32 35 12:34
    pass coarse outward 40 42 41
    session 2027-01-03
    expect 50
    pass couder outward 72 2 22 38 51
    session 2027-01-04
    expect 0
    pass couder inward 44 21 83 43 91
    pass couder outward 12:88 39 80 17 14:39
    """

  expected = """
    Session 1: 2027-01-02
    Mask couder, 1 pass, 1 pinned: 2% corrected, 227 nm peak to valley
    ring  radius  used  focus  parabola  slope  height
              mm           mm        mm  nm/mm      nm
       1    0-45     1  0.000     0.000  -3.50     227  #################### high
       2   45-63     1  0.020     0.502  -3.87      70  ####### high
       3   63-77     1  0.010     0.915   0.12       2  #
       4   77-89     1  0.040     1.330   5.69      70  ####### high
       5  89-100     1  0.030     1.755  13.61     220  #################### high
    Polish rings 1, 2 (inner side), 4 (outer side), 5.

    Session 1: 2027-01-02
    Mask coarse, 1 pass: 129% corrected, 74 nm peak to valley
    ring  radius  used  focus  parabola  slope  height
              mm           mm        mm  nm/mm      nm
       1    0-58     1  0.000     0.000   1.01      66  ###### high
       2   58-82     1  1.020     0.846   0.33      74  ####### high
       3  82-100     1  2.010     1.550  -4.09      74  ####### high
    The turn counts assume a near parabola. If it isn't one yet, add an expect line.
    Add an expect line before trusting this shape.

    Session 2: 2027-01-03
    Mask couder, 1 pass: 45% corrected, 132 nm peak to valley
    ring  radius  used  focus  parabola  slope  height
              mm           mm        mm  nm/mm      nm
       1    0-45     1  0.000     0.000  -1.74     125  ############ high
       2   45-63     1  0.300     0.502  -2.29      46  ##### high
       3   63-77     1  0.500     0.915  -0.38       5  #
       4   77-89     1  0.660     1.330   3.22      39  #### high
       5  89-100     1  0.790     1.755   8.51     132  ############ high
    Since session 1: 227 to 132 nm peak to valley, better
    ring    nm                 lower|higher
       1  -102             #########|
       2   -24                   ###|
       3    +3                      |#
       4   -31                   ###|
       5   -88              ########|
    Polish rings 1, 2 (inner side), 4 (outer side), 5.

    Session 3: 2027-01-04
    Mask couder, 2 passes, 1 pinned: 88% corrected, 37 nm peak to valley
    ring  radius  used  focus  parabola  slope  height
              mm           mm        mm  nm/mm      nm
       1    0-45     2  0.000     0.000  -0.13      20  ##
       2   45-63     2  0.515     0.502  -0.43      14  ##
       3   63-77     2  0.920     0.915  -0.45       6  #
       4   77-89     2  1.295     1.330   0.03       0
       5  89-100     2  1.520     1.755   3.32      37  #### high
    Since session 2: 132 to 37 nm peak to valley, better
    ring    nm                 lower|higher
       1  -105            ##########|
       2   -32                   ###|
       3    +1                      |#
       4   -39                  ####|
       5   -95             #########|
    Polish ring 5 (outer side).

    """

  expect report_on(couder_header + sessions).ends_with(expected)
  with_notebook(couder_header + sessions, () => {
    picture = run_command("chart book").stdout
    expect picture.contains(
      ">Mask couder, 2 passes, 1 pinned: 88% corrected, 37 nm peak to valley<"
    )
    expect picture.count("pinned") == 2 and picture.count("assume a near parabola") == 1
  })
}

test "short readings that don't fit the barrel are left out" with scenarios {
  expected = """
    Mask couder, 1 pass, 1 pinned: 143% corrected, 105 nm peak to valley
    ring  radius  used  focus  parabola  slope  height
              mm           mm        mm  nm/mm      nm
       1    0-45     1  0.000     0.000   1.82      82  ################ high
       2   45-63     0      ?         ?      ?       ?  not measured
       3   63-77     0      ?         ?      ?       ?  not measured
       4   77-89     0      ?         ?      ?       ?  not measured
       5  89-100     1  2.510     1.755  -4.74      70  ############## high
    Left out: 39 for ring 2 on line 9, since two turn counts are equally plausible.
    Left out: 80 for ring 3 on line 9, since two turn counts are equally plausible.
    Left out: 17 for ring 4 on line 9, since two turn counts are equally plausible.
    Measure rings 2, 3, 4 again before trusting this shape.

    """

  expect couder_report(["outward 12:88 39 80 17 15:39"]).ends_with(expected)
}

test "full readings settle a step that was a tie both ways" with scenarios {
  expected = """
    Mask couder, 2 passes, 1 pinned: 137% corrected, 116 nm peak to valley
    ring  radius  used  focus  parabola  slope  height
              mm           mm        mm  nm/mm      nm
       1    0-45     2  0.000     0.000   1.33      60  ########### high
       2   45-63     2  0.510     0.502   3.11     116  #################### high
       3   63-77     2  1.420     0.915  -2.01     116  #################### high
       4   77-89     2  1.860     1.330  -2.75      88  ################ high
       5  89-100     2  2.290     1.755  -3.21      55  ########## high
    Polish rings 1 (outer side), 2, 3, 4, 5 (inner side).

    """

  expect couder_report(["outward 3:00 3:50 4:41 85 5:28", "inward 28 85 41 50 98"])
    .ends_with(expected)
}
