// Tests what all the commands have in common. Each one's own tests are in commands/.
import server/scenarios { CommandResult, run_command, write_file }
import ./books { couder_header, couder_session, m_header, round_header, round_sphere }
import ./commands/harness { with_notebook }

const example: [u8] = embed "../examples/eight-inch.txt"

fn run_every_command(text: Str) {
  book = notebook.parse(text) catch _ { return }
  findings = survey.findings(book)
  _ = listing.text(book)
  _ = progress.text(book, 8)
  for output in [report.text(book.mirror, findings, 8), chart.svg(book.mirror, findings, 275)] {
    expect not output.contains("NaN") and not output.contains("Infinity")
  }
}

// What's refused

test "a bad command line exits with 2" with scenarios {
  arguments = each("report", "polish book", "report book --wave 0", "chart book --wave 276")
  with_notebook(round_header + round_sphere, () => {
    result = run_command(arguments)
    expect result.exit_code == 2 and result.stdout == ""
  })
}

test "a notebook that can't be read exits with 2" with scenarios {
  with_notebook(round_header + "session today", () => {
    message = "mirror: line 7: \"today\" isn't a date such as 2026-11-02\n"
    expect run_command("readings book") == CommandResult { exit_code: 2, stderr: message }
    expect run_command("readings x")
      == CommandResult { exit_code: 2, stderr: "mirror: \"x\": no such file or folder\n" }
  })
}

test "a note that isn't UTF-8 is refused with its line" with scenarios {
  with_notebook(round_header, () => {
    // This is how an old Windows editor saves a degree sign.
    write_file("book", concat([round_header, "session 2026-11-02 at 18", [0xb0], "C\n"]))
    expect run_command("{each("report", "chart", "progress", "readings", "check")} book")
      == CommandResult { exit_code: 2, stderr: "mirror: line 7: this line isn't UTF-8 text\n" }
  })
}

test "the year 0 is refused, as Python refuses it" with scenarios {
  with_notebook(round_header + round_sphere.replace("2026", "0000"), () => {
    message = "mirror: line 7: \"0000-11-02\" isn't a date such as 2026-11-02\n"
    expect run_command("report book") == CommandResult { exit_code: 2, stderr: message }
  })
}

test "a mask has to come before its passes" with scenarios {
  session = """
    session 2027-01-04
    expect 50
    pass late outward 1 2
    mask late 0 50 100

    """

  with_notebook(m_header + session, () => {
    message = "mirror: line 9: no mask named \"late\" comes before this line\n"
    expect run_command("chart book") == CommandResult { exit_code: 2, stderr: message }
  })
}

test "a full reading in a pass that isn't pinned refuses the notebook" with scenarios {
  with_notebook(couder_header + couder_session(["outward 12:88 39 80 14:17 39"]), () => {
    message = "mirror: line 9: a pass with a full reading has to begin and end with one\n"
    expect run_command("{each("report", "chart", "readings", "check")} book")
      == CommandResult { exit_code: 2, stderr: message }
  })
}

// Odd and damaged notebooks

test "a name can't control the terminal" with scenarios {
  book = round_header + "mask \u{1b}c 0 1 2\nsession 2026-11-02\npass \u{1b}c inward 0 0"
  with_notebook(book, () => {
    result = run_command("readings book")
    expect result.exit_code == 0 and not result.stdout.has(0x1b)
  })
}

test "a damaged notebook is read or refused" (changes: List<(u16, u8?)>) {
  var bytes = copy example
  for (position, new_byte) in changes.first_items(3) {
    at = Int(position) % bytes.size
    if new_byte is some(byte) { bytes[at] = byte } else { _ = bytes.remove(at) }
  }

  run_every_command(bytes.utf8_lossy())
}

test "a refusal names the damaged line, or a later one that relies on it" (
  position: u16,
  new_byte: u8,
) with scenarios {
  var bytes = copy example
  at = Int(position) % bytes.size
  bytes[at] = new_byte
  damaged = bytes[..at].count(byte => byte == '\n') + 1
  with_notebook(round_header, () => {
    write_file("book", bytes)
    result = run_command("readings book")
    if result.exit_code == 0 {
      expect bytes.utf8() is not none
    } else {
      named = result.stderr.strip_prefix("mirror: line ")?.cut(':').0.to_int() else 0
      expect result.exit_code == 2 and named >= damaged
      if bytes.utf8() is none { expect named == damaged }
    }
  })
}

test "the ends of every range give numbers" {
  (diameter, radius, edges) = each(
    ("0.0006", "0.0003", "0 0.0001 0.0002 0.0003"),
    ("1000000", "1000000", "0 0.0001 0.0002 0.0003"),
    ("1000000", "500000", "0 0.0001 499999.9999 500000"),
    ("1000000", "500000", "499999.9997 499999.9998 499999.9999 500000"),
  )

  text = """
    mirror Extreme
    diameter {diameter}
    radius {radius}
    source {each("fixed", "moving")}
    dial 100000 {each("0.0001", "1000000")}
    mask m {edges}
    session 0001-01-01
    expect {each(-1000, 1000)}
    pass m inward 0 49998 99996
    session 9999-12-31
    pass m outward 99999 0 49998
    session 9999-12-31
    pass m outward -999:0 {each("0", "999:99999")} {each("999:99999", "-999:0")}
    pass m inward 0 49998 99996
    """

  expect notebook.parse(text).sessions.size == 3
  run_every_command(text)
}
