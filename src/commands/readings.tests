// Runs `mirror readings`.
import server/scenarios { CommandResult, run_command }
import ../books { couder_header, m_header, round_header }
import ./harness { with_notebook }

test "readings shows the turns and the flags" with scenarios {
  expected = """
    2026-11-02, line 8: inward with mask m
    ring  digits  turns      mm
       4      20      0   0.200
       3      50     -1  -0.500
       2      50      ?       ?  left out: two turn counts are equally plausible
       1      70     -2  -1.300

    """

  with_notebook(round_header + "session 2026-11-02\npass m inward 20 50 50 70", () => {
    expect run_command("readings book") == CommandResult { stdout: expected }
  })
}

test "an expect line changes the turn counts" with scenarios {
  pass = "pass m outward 5 5 5 5"
  book = round_header + "session 2026-11-02\n{pass}\nexpect 0\nsession 2026-11-03\n{pass}"
  with_notebook(book, () => {
    last_rings =
      run_command("readings book").stdout.lines().filter(line => line.starts_with("   4"))
    expect last_rings == ["   4       5      0  0.050", "   4       5      1  1.050"]
  })
}

test "readings counts a pinned pass's turns from what I wrote" with scenarios {
  session = """
    session 2027-01-04
    pass couder inward 0:44 21 -1:83 43 -2:91
    pass couder outward 88 39 80 17 39
    pass couder outward 7:10 60 51 43 8:85
    """

  expected = """
    2027-01-04, line 8: inward with mask couder
    ring  digits  turns      mm
       5      44      0   0.440  full
       4      21      0   0.210
       3      83     -1  -0.170  full
       2      43     -1  -0.570
       1      91     -2  -1.090  full

    2027-01-04, line 9: outward with mask couder
    ring  digits  turns     mm
       1      88      0  0.880
       2      39      1  1.390
       3      80      1  1.800
       4      17      2  2.170
       5      39      2  2.390

    2027-01-04, line 10: outward with mask couder
    ring  digits  turns     mm
       1      10      7  7.100  full
       2      60      ?      ?  left out: two turn counts are equally plausible
       3      51      ?      ?  left out: two turn counts are equally plausible
       4      43      8  8.430
       5      85      8  8.850  full

    """

  with_notebook(couder_header + session, () => {
    expect run_command("readings book") == CommandResult { stdout: expected }
  })
}

test "a full reading's sign belongs to its turns alone" with scenarios {
  session = """
    session 2027-01-04
    pass m outward -0:24 0:74 1:16 1:57 2:00
    pass m outward -1:76 26 68 9 1:52

    """

  expected = """
    2027-01-04, line 8: outward with mask m
    ring  digits  turns     mm
       1      24      0  0.240  full
       2      74      0  0.740  full
       3      16      1  1.160  full
       4      57      1  1.570  full
       5       0      2  2.000  full

    2027-01-04, line 9: outward with mask m
    ring  digits  turns      mm
       1      76     -1  -0.240  full
       2      26      0   0.260
       3      68      0   0.680
       4       9      1   1.090
       5      52      1   1.520  full

    """

  with_notebook(m_header + session, () => {
    expect run_command("readings book") == CommandResult { stdout: expected }
  })
}

test "unpinned passes go by the average of the guides" with scenarios {
  // The guides' last steps are 12 and 72 divisions, so 42 is expected.
  session = """
    session 2027-01-04
    pass couder outward 5:00 5:50 5:91 6:33 6:45
    pass couder inward 9:05 8:33 7:91 7:50 7:00
    pass couder outward 0 50 91 33 20
    pass couder outward 0 50 91 33 30
    pass couder outward 0 50 91 33 25
    """

  expected = """
    2027-01-04, line 8: outward with mask couder
    ring  digits  turns     mm
       1       0      5  5.000  full
       2      50      5  5.500  full
       3      91      5  5.910  full
       4      33      6  6.330  full
       5      45      6  6.450  full

    2027-01-04, line 9: inward with mask couder
    ring  digits  turns     mm
       5       5      9  9.050  full
       4      33      8  8.330  full
       3      91      7  7.910  full
       2      50      7  7.500  full
       1       0      7  7.000  full

    2027-01-04, line 10: outward with mask couder
    ring  digits  turns     mm
       1       0      0  0.000
       2      50      0  0.500
       3      91      0  0.910
       4      33      1  1.330
       5      20      2  2.200

    2027-01-04, line 11: outward with mask couder
    ring  digits  turns     mm
       1       0      0  0.000
       2      50      0  0.500
       3      91      0  0.910
       4      33      1  1.330
       5      30      1  1.300

    2027-01-04, line 12: outward with mask couder
    ring  digits  turns     mm
       1       0      0  0.000
       2      50      0  0.500
       3      91      0  0.910
       4      33      1  1.330
       5      25      ?      ?  left out: two turn counts are equally plausible

    """

  with_notebook(couder_header + session + each("", "\nexpect 0", "\nexpect 1000"), () => {
    expect run_command("readings book") == CommandResult { stdout: expected }
  })
}
