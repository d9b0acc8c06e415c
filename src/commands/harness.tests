// The tests in this folder run the real main on a simulated machine, with a file for each command.
// What all the commands have in common is tested in ../main.tests.
import server/scenarios { run_command }
import ../books { couder_header, couder_session }
import ../main

// Runs the scene on a machine whose file `book` has this text.
pub fn with_notebook(text: Str, scene: fn()) {
  scenarios.run(main.main, autostart: false, files: [("book", text)], scene)
}

pub fn report_on(text: Str, options: Str = "") -> Text {
  var output = ""
  with_notebook(text, () => {
    result = run_command("report book {options}".trim())
    expect result.exit_code == 0 and result.stderr == ""
    output = result.stdout
  })

  output
}

pub fn couder_report(passes: [Str], options: Str = "") -> Text {
  report_on(couder_header + couder_session(passes), options)
}
