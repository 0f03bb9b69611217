// These helpers run the real main on a simulated machine. The tests that use them are in command/,
// which has a file for each subject.
import server/scenarios { CommandResult, read_file, run_command, write_file }

const usual_plan =
  "--acceptable 2% --unacceptable 8% --reject-risk 5% --accept-risk 10%" + " --max-sample 150"

// These options go after the usual plan's, and replace them.
pub const short_plan = "--acceptable 10% --unacceptable 40% --reject-risk 10% --max-sample 20"

pub const how_to_write = "Write ok or . for a clean file, and error or x for an error"

pub fn with_tool(scene: fn()) { scenarios.run(main, autostart: false, scene) }

fn run_with(options: Str, input: Str = "") -> CommandResult {
  run_command("{usual_plan} {options}", input: input)
}

// Returns what's printed by a run that has to succeed.
pub fn output_of(options: Str, input: Str = "") -> Text {
  run = run_with(options, input)
  expect run.exit_code == 0 and run.stderr == ""
  run.stdout
}

// Returns the report's first section.
pub fn verdict_of(options: Str, input: Str = "") -> Text {
  output_of(options, input).cut_text("\n\n").0
}

// A refused run prints only its message, and neither makes chart.svg nor changes it.
pub fn expect_refusal(options: Str, message: Str, input: Str = "") {
  earlier_chart = read_file("chart.svg")
  expect run_with(options, input)
    == CommandResult { exit_code: 2, stderr: "when-to-stop: {message}\n" }
  expect read_file("chart.svg") == earlier_chart
}

// The message for a mistake on the command line, as opposed to one in the results.
pub fn with_help(problem: Str) -> Text { "{problem} (see --help)" }

test "the chart is saved beside the report, or printed in its place" with scenarios {
  with_tool(() => {
    expect output_of("--svg chart.svg") == output_of("")
    printed = output_of("--svg -")
    expect printed.starts_with("<svg ") and printed.ends_with("</svg>\n")
    expect read_file("chart.svg") == printed
    expect run_with("--svg nowhere/chart.svg").exit_code == 1
  })
}

test "the chart is never saved over the results" with scenarios {
  with_tool(() => {
    write_file("log", "..x")
    expect_refusal("--results-file log --svg ./log", with_help("--svg would overwrite the results"))
    expect read_file("log") == "..x"
  })
}

test "the chart is refused for any of several files, even one that's given twice" with scenarios {
  with_tool(() => {
    files = [
      ("monday.txt", "ok\nok\nx\n"),
      ("monday.csv", "File,Result\nL-1,ok\n"),
      ("tuesday.csv", "File,Result\nL-2,x\n"),
    ]
    for (name, text) in files { write_file(name, text) }
    options = each(
      "--results-file monday.txt --svg ./monday.txt",
      "--results-file monday.txt --results-file monday.txt --svg monday.txt",
      "--column Result --results-file monday.csv --results-file tuesday.csv --svg tuesday.csv",
    )
    expect_refusal(options, with_help("--svg would overwrite the results"))
    for (name, text) in files { expect read_file(name) == text }
  })
}

test "the chart replaces a file that only has the same text as the results" with scenarios {
  with_tool(() => {
    write_file("monday.txt", "ok\nok\nx\n")
    write_file("chart.svg", "x\nok\n")
    expect output_of("--results-file monday.txt").starts_with("""
      No verdict yet: 1 error in 3 files
        56 more clean files would accept the batch, at file 59.
      """)

    printed = output_of("--results-file monday.txt --results-file - --svg chart.svg", "x\nok\n")
    expect printed.starts_with("""
      No verdict yet: 2 errors in 5 files
        77 more clean files would accept the batch, at file 82.
      """)
    expect printed == output_of("--results ..xx.")
    expect read_file("chart.svg") == output_of("--results ..xx. --svg -")
  })
}

const example_results: [u8] = embed "../example/results.txt"
const example_chart: [u8] = embed "../example/chart.svg"

test "the README's picture is what its example draws" with scenarios {
  with_tool(() => {
    write_file("log", example_results)
    expect output_of("--results-file log --svg -").bytes == example_chart
  })
}

test "a file that's named twice doesn't count twice" with scenarios {
  with_tool(() => {
    write_file("monday.txt", "{".".repeat(18)}\n")
    expect_refusal(
      "--results-file monday.txt --results-file ./monday.txt --svg chart.svg",
      with_help(`--results-file: "monday.txt" is given twice, the second time as "./monday.txt"`),
    )
    expect_refusal(
      "--results-file - --results-file -",
      with_help("--results-file: standard input is given twice"),
    )
  })
}

// The two files hold the same text, so only their identity tells them apart.
table Alias    | path: Str        | file: Int {
  monday       | "monday"         | 1
  monday_here  | "./monday"       | 1
  monday_round | "week/../monday" | 1
  tuesday      | "week/tuesday"   | 2
  tuesday_here | "week/./tuesday" | 2
  piped        | "-"              | 3
}

fn Alias.shown(self) -> Text {
  if self == :piped { "standard input" } else { "\"{@path}\"" }
}

// Returns what's said of the first file that's named again, if any is.
fn first_repeat(aliases: [Alias]) -> Text? {
  for at, second in aliases {
    first = aliases[..at].first_where(alias => alias.file == second.file) else continue
    renamed = if first == second { "" } else { ", the second time as {second.shown()}" }
    return "--results-file: {first.shown()} is given twice{renamed}"
  }

  none
}

test "each file counts once however it's named, or the run is refused" with scenarios {
  with_tool(() => {
    (column, text) = each(("", "ok\n"), ("--column Result", "Result\nok\n"))
    write_file("monday", text)
    write_file("week/tuesday", text)
    aliases = List.filled_by(each(2, 3), _ => each(Alias.all))
    options = column + aliases.map(alias => " --results-file {alias.path}").join("")
    if first_repeat(aliases) is some(problem) {
      expect_refusal(options, with_help(problem), input: text)
    } else {
      expect output_of(options, text) == output_of("--results {".".repeat(aliases.size)}")
    }
  })
}
