// mirror COMMAND NOTEBOOK
//
// Reads a notebook of Foucault tests, and prints what the command asks for.
import cli
import io
import printf
import system
import ./chart
import ./check
import ./listing
import ./notebook { BadLine, Notebook }
import ./old_reader { OldReader }
import ./progress
import ./report
import ./survey
import ./verdict { Wave }

// Reads a notebook of telescope mirror tests.
data Options { command: Command }

type Command =
  | report(notebook: cli.File, Goal)    // show which rings still need polishing
  | chart(notebook: cli.File, Goal)     // print the report as an SVG picture
  | progress(notebook: cli.File, Goal)  // rate each session in waves, on one line
  | readings(notebook: cli.File)        // list each reading, with its turns restored
  | check(notebook: cli.File)           // compare simple sessions with the old Python reader

data Goal {
  wave: Wave = 8,  // aim for a wavefront within 1/N wave
}

Options is cli.Cli { command as "COMMAND" }
Goal is cli.Cli { wave as "--wave N" }

type Failure { exit_code: u8, message: Text }

fn bad_notebook(bad: BadLine) -> Failure {
  Failure { exit_code: 2, message: "line {bad.line}: {bad.message}" }
}

fn read_text(file: cli.File) -> Text {
  bytes = io.read(file.path()) catch e { fail Failure { exit_code: 2, message: "{e}" } }
  notebook.decode(bytes) catch e { fail bad_notebook(e) }
}

fn parse(text: Str) -> Notebook {
  notebook.parse(text) catch e { fail bad_notebook(e) }
}

// Names and notes come from the notebook, so they mustn't be able to control the terminal.
fn print(text: Str) {
  safe = text.split('\n').map(line => printf.replace_control_chars(line)).join("\n")
  io.write_stdout(safe) catch e {
    fail Failure { exit_code: 3, message: "the output is incomplete: {e}" }
  }
}

fn check_with_old_reader(text: Str) {
  book = parse(text)
  theirs = OldReader.read(text) catch e {
    fail Failure { exit_code: 1, message: "the old reader refuses this notebook: {e.message}" }
  }

  comparison = check.compare_all(book, theirs)
  print(comparison.text)
  if not comparison.all_agree {
    fail Failure { exit_code: 1, message: "the two readers disagree" }
  }
}

fn run(command: Command) {
  match command {
    :report(file, goal) => {
      book = parse(read_text(file))
      print(report.text(book.mirror, survey.findings(book), goal.wave))
    }
    :chart(file, goal) => {
      book = parse(read_text(file))
      print(chart.svg(book.mirror, survey.findings(book), goal.wave))
    }
    :progress(file, goal) => print(progress.text(parse(read_text(file)), goal.wave))
    :readings(file) => print(listing.text(parse(read_text(file))))
    :check(file) => check_with_old_reader(read_text(file))
  }
}

fn main() -> u8 {
  options = cli.read<Options>("mirror") catch e { return cli.report(e) }
  run(options.command) catch e {
    return io.report(e.exit_code, "mirror: {system.unquoted_line(e.message)}")
  }

  0
}
