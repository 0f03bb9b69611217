// These helpers run the real main on a simulated machine. The tests that use them are in command/,
// which has a file for each subject.
import server/scenarios { CommandResult, read_file, run_command }

const usual_plan =
  "--acceptable 2% --unacceptable 8% --reject-risk 5% --accept-risk 10%" + " --max-sample 150"

// These options go after the usual plan's, and replace them.
pub const short_plan = "--acceptable 10% --unacceptable 40% --reject-risk 10% --max-sample 20"

pub const how_to_write = "Write ok or . for a clean file, and error or x for an error"

pub fn with_tool(scene: fn()) { scenarios.run(main, autostart: false, scene) }

pub fn run_with(options: Str, input: Str = "") -> CommandResult {
  run_command("{usual_plan} {options}", input: input)
}

// Returns what's printed by a run that has to succeed.
pub fn output_of(options: Str, input: Str = "") -> Text {
  run = run_with(options, input)
  expect run.exit_code == 0 and run.stderr == ""
  run.stdout
}

// Returns the report's first section.
pub fn verdict_of(options: Str, input: Str = "") -> Text {
  output_of(options, input).cut_text("\n\n").0
}

// A refused run prints only its message, and neither makes chart.svg nor changes it.
pub fn expect_refusal(options: Str, message: Str, input: Str = "") {
  earlier_chart = read_file("chart.svg")
  expect run_with(options, input)
    == CommandResult { exit_code: 2, stderr: "when-to-stop: {message}\n" }
  expect read_file("chart.svg") == earlier_chart
}

// The message for a mistake on the command line, as opposed to one in the results.
pub fn with_help(problem: Str) -> Text { "{problem} (see --help)" }
