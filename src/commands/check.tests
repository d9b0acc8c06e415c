// Runs `mirror check`.
import glue
import server/scenarios { CommandResult, run_command }
import ../books { couder_header, m_header, round_header, round_parabola, round_sphere }
import ../old_reader { OldReader }
import ./harness { with_notebook }

test "check compares the simple sessions, and says why it skips the others" with scenarios {
  others = """
    session 2026-11-10
    session 2026-11-11
    pass m inward 60 40 40 10
    session 2026-11-12
    mask n 0 1 2
    pass m inward 5 5 5 5
    pass n inward 5 5
    """

  expected = """
    2026-11-02 agrees
    2026-11-09 skipped, since the dial passed zero
    2026-11-10 skipped, since it has no passes
    2026-11-11 skipped, since a reading was left out
    2026-11-12 skipped, since it uses more than one mask
    1 agreed, 0 differed, 4 skipped

    """

  with_notebook(round_header + round_sphere + round_parabola + others, () => {
    expect run_command("check book") == CommandResult { stdout: expected }
  })
}

test "check compares passes that are all full, and skips those that are partly so" with scenarios {
  sessions = """
    mask coarse 0 58 82 100
    session 2027-01-01
    pass couder outward 12:88 13:39 13:80 14:17 14:39
    pass couder inward 0:44 0:21 -1:83 -1:43 -2:91
    session 2027-01-02
    pass couder outward 12:31 12:33 12:32 12:35 12:34
    pass couder inward 39 38 37 36 36
    session 2027-01-03
    pass couder outward 12:88 13:39 13:80 14:17 14:39
    pass couder inward 44 21 83 43 91
    session 2027-01-04
    pass couder inward 44 21 83 43 91
    pass couder outward 12:88 39 80 17 14:39
    session 2027-01-05
    pass couder outward 12:88 39 80 17 14:39
    pass coarse outward 40 14 66
    """

  expected = """
    2027-01-01 agrees
    2027-01-02 agrees
    2027-01-03 skipped, since the dial passed zero
    2027-01-04 skipped, since a pass has both full and short readings
    2027-01-05 skipped, since it uses more than one mask
    2 agreed, 0 differed, 3 skipped

    """

  with_notebook(couder_header + sessions, () => {
    expect run_command("check book") == CommandResult { stdout: expected }
  })
}

test "check goes in the notebook's order" with scenarios {
  sessions = """
    session 2027-01-06
    session 2027-01-04
    expect 100
    pass m outward 0 50 41 85 28
    session 2027-01-05
    expect 0
    pass m outward 31 33 32 35 34
    pass m inward 39 38 37 36 36

    """

  expected = """
    2027-01-06 skipped, since it has no passes
    2027-01-04 skipped, since a reading was left out
    2027-01-05 agrees
    1 agreed, 0 differed, 2 skipped

    """

  with_notebook(m_header + sessions, () => {
    expect run_command("check book") == CommandResult { stdout: expected }
  })
}

test "both readers skip a line that only looks empty" with scenarios {
  with_notebook(round_header + "\u{a0}\n{round_sphere}", () => {
    expect run_command("check book")
      == CommandResult { stdout: "2026-11-02 agrees\n1 agreed, 0 differed, 0 skipped\n" }
  })
}

test "check exits with 1 if the old reader disagrees" with scenarios {
  with_notebook(round_header + round_sphere, () => {
    OldReader.read.answer_next([])
    expect run_command("check book") == CommandResult {
      exit_code: 1,
      stdout: "The old reader found 0 sessions, and not 1.\n",
      stderr: "mirror: the two readers disagree\n",
    }
  })
}

test "check exits with 1 if the old reader refuses the notebook" with scenarios {
  with_notebook(round_header + round_sphere, () => {
    OldReader.read.answer_next(glue.LibraryError { message: "line 3" })
    expect run_command("check book") == CommandResult {
      exit_code: 1,
      stderr: "mirror: the old reader refuses this notebook: line 3\n",
    }
  })
}
