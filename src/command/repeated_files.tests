// No results file counts twice. test/repeated.sh tries links and real standard input.
import server/scenarios { write_file }
import /src/main { expect_refusal, output_of, with_help, with_tool }

// The two files hold the same text, so only their identity tells them apart.
table Alias    | path: Str        | file: Int {
  monday       | "monday"         | 1
  monday_here  | "./monday"       | 1
  monday_round | "week/../monday" | 1
  tuesday      | "week/tuesday"   | 2
  tuesday_here | "week/./tuesday" | 2
  piped        | "-"              | 3
}

fn Alias.shown(self) -> Text {
  if self == :piped { "standard input" } else { "\"{@path}\"" }
}

// Returns what's said of the first file that's named again, if any is.
fn first_repeat(aliases: [Alias]) -> Text? {
  for at, second in aliases {
    first = aliases[..at].first_where(alias => alias.file == second.file) else continue
    renamed = if first == second { "" } else { ", the second time as {second.shown()}" }
    return "--results-file: {first.shown()} is given twice{renamed}"
  }

  none
}

test "a file that's named twice doesn't count twice" with scenarios {
  with_tool(() => {
    write_file("monday.txt", "{".".repeat(18)}\n")
    expect_refusal(
      "--results-file monday.txt --results-file ./monday.txt --svg chart.svg",
      with_help(`--results-file: "monday.txt" is given twice, the second time as "./monday.txt"`),
    )
    expect_refusal(
      "--results-file - --results-file -",
      with_help("--results-file: standard input is given twice"),
    )
  })
}

test "each file counts once however it's named, or the run is refused" with scenarios {
  with_tool(() => {
    (column, text) = each(("", "ok\n"), ("--column Result", "Result\nok\n"))
    write_file("monday", text)
    write_file("week/tuesday", text)
    aliases = List.filled_by(each(2, 3), _ => each(Alias.all))
    options = column + aliases.map(alias => " --results-file {alias.path}").join("")
    if first_repeat(aliases) is some(problem) {
      expect_refusal(options, with_help(problem), input: text)
    } else {
      expect output_of(options, text) == output_of("--results {".".repeat(aliases.size)}")
    }
  })
}
