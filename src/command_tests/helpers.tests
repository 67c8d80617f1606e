// Runs the real main on a simulated machine, and checks what it prints and saves.
import server/scenarios { CommandResult, read_file, run_command }
import ../main
import ../report_lines { squeezed_lines }
import ./counties { sample_export, sample_mapping }

// The machine starts with the files `map` and `export`, and with any earlier sent/results.csv.
pub fn with_tool(
  map: Str = sample_mapping,
  export: Str = sample_export,
  sent: Str? = none,
  scene: fn(),
) {
  var files: List<(Str, [u8])> = [("map", map), ("export", export)]
  if sent is some(results) { files.push(("sent/results.csv", results)) }
  scenarios.run(main.main, autostart: false, files: files, scene)
}

pub fn expect_summary(summary: Str, stderr: Str = "") {
  expect run_command("map export out") == CommandResult { stdout: "{summary}\n", stderr }
}

pub fn expect_refusal(options: Str, exit_code: Int, messages: [Str]) {
  stderr = messages.map(message => "county-results: {message}\n").join("")
  expect run_command("map export out {options}") == CommandResult { exit_code, stderr }
  expect read_file("out/results.csv") is none
}

pub fn refused(exit_code: Int, message: Str) -> CommandResult {
  CommandResult { exit_code, stderr: "county-results: {message}\n" }
}

pub fn saved_text(path: Str) -> Text { read_file(path) else panic("the run succeeded") }

pub fn has_saved_line(path: Str, wanted: Str) -> Bool {
  squeezed_lines(saved_text(path)).has(wanted)
}

pub fn zeros_warning(sources: Str) -> Text {
  "county-results: the zeros of {sources} with no votes were treated as blank. "
    + "A `reported` column can confirm real zeros\n"
}

pub fn spelling_warning(line: Int, contest: Str, written: Str, listed: Str) -> Text {
  "county-results: export: line {line}: in \"{contest}\", \"{written}\" differs from \"{listed}\" "
    + "only in case or spaces, but its votes went to the prefix's candidate\n"
}
