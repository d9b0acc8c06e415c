// These tests run the real main on a simulated machine.
import server/scenarios { CommandResult, run_command }

// On this mirror, a parabola's rings focus at 10, 40, 90 and 160 divisions.
const header = """
  mirror Test
  diameter 200
  radius 2000
  source moving
  dial 100 1
  mask m 10 30 50 70 90

  """

fn with_notebook(sessions: Str, scene: fn()) {
  scenarios.run(main, autostart: false, files: [("book", header + sessions)], scene)
}

test "readings shows the turns and the flags" with scenarios {
  expected = """
    2026-11-02, line 8: inward with mask m
    ring  digits  turns      mm
       4      20      0   0.200
       3      50     -1  -0.500
       2      50      ?       ?  left out: two turn counts are equally plausible
       1      70     -2  -1.300

    """

  with_notebook("session 2026-11-02\npass m inward 20 50 50 70", () => {
    expect run_command("readings book") == CommandResult { stdout: expected }
  })
}

test "an expect line changes the turn counts" with scenarios {
  pass = "pass m outward 5 5 5 5"
  with_notebook("session 2026-11-02\n{pass}\nexpect 0\nsession 2026-11-03\n{pass}", () => {
    last_rings =
      run_command("readings book").stdout.lines().filter(line => line.starts_with("   4"))
    expect last_rings == ["   4       5      0  0.050", "   4       5      1  1.050"]
  })
}

test "a name can't control the terminal" with scenarios {
  with_notebook("mask \u{1b}c 0 1 2\nsession 2026-11-02\npass \u{1b}c inward 0 0", () => {
    result = run_command("readings book")
    expect result.exit_code == 0 and not result.stdout.has(0x1b)
  })
}

test "a notebook that can't be read exits with 2" with scenarios {
  with_notebook("session today", () => {
    message = "mirror: line 7: \"today\" isn't a date such as 2026-11-02\n"
    expect run_command("readings book") == CommandResult { exit_code: 2, stderr: message }
    expect run_command("readings x")
      == CommandResult { exit_code: 2, stderr: "mirror: \"x\": no such file or folder\n" }
  })
}
