// Runs `mirror chart`. A few of the report's tests also check that the chart agrees with it.
import server/scenarios { CommandResult, run_command }
import ../books { header, round_header, round_parabola, round_sphere }
import ./harness { with_notebook }

const wrapped_note: Str = embed "golden/wrapped-note.svg"

test "the picture colors the high rings, and shows the effect" with scenarios {
  book = round_header + round_sphere + round_parabola.replace("parabola", "<b> & co")
  with_notebook(book, () => {
    picture = run_command("chart book").stdout
    expect picture.count("fill='#e08a3c'") == 4 and picture.count("fill='#a9c7dd'") == 4
    expect picture.count("<polyline") == 1 and picture.contains(">-285</text>")
    expect picture.contains("&lt;b&gt; &amp; co")
  })
}

test "the picture follows the goal" with scenarios {
  with_notebook(round_header + "session 2026-11-02\nexpect 50\npass m outward 5 20 45 80", () => {
    picture = run_command("chart book --wave 2").stdout
    expect picture.count("fill='#e08a3c'") == 1 and picture.contains("Polish ring 1 (inner side).")
  })
}

test "the picture draws no glass where there's no shape" with scenarios {
  with_notebook(round_header + "session 2026-11-02\npass m outward 10 90 40 10", () => {
    picture = run_command("chart book").stdout
    expect picture.contains("too few readings are left to give a shape. Left out 3 readings.")
    expect not picture.contains("<polygon") and not picture.contains("assume a near parabola")
  })
}

test "a long note wraps, and moves the rest of its row down" with scenarios {
  sessions = """
    mask m 0 58 82 100
    session 2027-01-04
    expect 0
    pass m outward 40 42 41
    session 2027-01-05 20 minutes of wide W strokes with the 60% lap, then 5 minutes on the 70% zone; mirror was still warm & wet
    expect 80
    pass m outward 40 14 66

    """

  with_notebook(header(radius: 2400) + sessions, () => {
    expect run_command("chart book") == CommandResult { stdout: wrapped_note }
  })
}
