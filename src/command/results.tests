// Reading results that are written as words and marks, without --column.
import server/scenarios { write_file }
import /src/main { expect_refusal, how_to_write, verdict_of, with_tool }
import /src/review { Finding }

const how_to_comment = how_to_write + ". A comment needs a space after its #"

const missing_result = "a result is missing before a comma"

// One day's results, as an editor might have saved them.
type Day { findings: List<Finding>, has_byte_order_mark: Bool, ends_in_comment: Bool }

fn Day.marks(self) -> Text {
  @findings.map(finding => if finding == :error { "x" } else { "." }).join("")
}

fn Day.saved(self) -> Text {
  start = if @has_byte_order_mark { "\u{feff}" } else { "" }
  end = if @ends_in_comment { "# done" } else { "" }
  "{start}{@marks()}{end}"
}

// One line of results, with a cell between commas for each file.
type CommaLine { cells: List<Finding?>, is_padded: Bool }

fn CommaLine.saved(self) -> Text {
  @cells
    .map(cell => if cell is some(finding) { "{finding.name}" } else { "" })
    .join(if @is_padded { " ,\t" } else { "," })
}

fn CommaLine.has_gap(self) -> Bool {
  last = @cells.find_last_where(cell => cell is not none) else return false
  @cells[..last].has(none)
}

test "results come from options, a file or standard input" with scenarios {
  with_tool(() => {
    expected = verdict_of("--results ..x.")
    write_file("log", "ok\nok\nerror\nok\n")
    expect verdict_of("--results ok,ok --results error,ok") == expected
    expect verdict_of("--results 'x.xx# Monday' --results ..") == verdict_of("--results x.xx..")
    expect verdict_of("--results-file log") == expected
    expect verdict_of("--results-file -", input: ".. x.") == expected
  })
}

test "every dot in a run of marks is a clean file, even one that looks like punctuation"
    with scenarios {
  with_tool(() => {
    expect verdict_of("--results x.").starts_with("No verdict yet: 1 error in 2 files\n")
    expect verdict_of("--results ...").starts_with("No verdict yet: 0 errors in 3 files\n")
  })
}

test "a second results file doesn't undo the first one's verdict" with scenarios {
  with_tool(() => {
    write_file("monday", "xxx")
    write_file("tuesday", ".".repeat(40))
    expect verdict_of("--results-file monday --results-file tuesday") == """
      Stop and reject: 3 errors in 3 files
        File 3 reached the reject limit of 3.
        Not counted: 40 later results.
      """
  })
}

test "every result counts, in order, however they're divided" (days: List<Day>, piped_day: u8)
    with scenarios {
  with_tool(() => {
    var as_options = "", as_files = "", input = ""
    for at, day in days {
      as_options.add(" --results={day.marks()}")
      if at == piped_day % 8 {
        input = day.saved()
        as_files.add(" --results-file -")
      } else {
        write_file("day{at}", day.saved())
        as_files.add(" --results-file day{at}")
      }
    }

    expected = verdict_of("--results={days.map(day => day.marks()).join("")}")
    expect verdict_of(as_files, input) == expected
    expect verdict_of(as_options) == expected
  })
}

test "results that can't be read give no verdict" with scenarios {
  with_tool(() => {
    expect_refusal("--results-file log", "\"log\": no such file or folder")
    expect_refusal(
      "--results-file -",
      "line 2: maybe isn't a result. {how_to_write}",
      input: "ok\nmaybe\n",
    )
  })
}

test "a mistake in one of several files says which" with scenarios {
  with_tool(() => {
    write_file("monday", "xxx\n")
    write_file("tuesday", "ok\nmaybe\n")
    expect_refusal(
      "--results-file monday --results-file tuesday",
      "\"tuesday\": line 2: maybe isn't a result. {how_to_write}",
    )
  })
}

test "a spreadsheet's #N/A doesn't hide the errors after it" with scenarios {
  with_tool(() => {
    write_file("log.csv", "ok,#N/A,x,x,x\n{".".repeat(35)}\n")
    expect_refusal(
      "--results-file log.csv",
      "\"log.csv\": line 1: \"#N/A\" isn't a result. {how_to_comment}",
    )

    expect_refusal("--results 'x#1 x#2 x#3'", "line 1: \"x#1\" isn't a result. {how_to_comment}")
  })
}

test "a file with no result doesn't give its place to the next" with scenarios {
  with_tool(() => {
    expect_refusal("--results {each("ok,,x", ",ok")}", "line 1: {missing_result}")
    expect_refusal("--results-file -", "line 2: {missing_result}", input: "x,x,x\nok, ,x\n")
  })
}

test "lines of cells are refused at their first gap, or else read in full" (lines: List<CommaLine>)
    with scenarios {
  with_tool(() => {
    write_file("log", lines.map(line => line.saved()).join("\r\n"))
    if lines.find_where(line => line.has_gap()) is some(at) {
      expect_refusal("--results-file log", "\"log\": line {at + 1}: {missing_result}")
    } else {
      names = lines.flat_map(line => line.cells.filter_map(cell => cell?.name))
      expect verdict_of("--results-file log") == verdict_of("--results='{names.join(" ")}'")
    }
  })
}

test "refused results give no report or chart, from any source, even after the verdict"
    with scenarios {
  with_tool(() => {
    (line, problem) =
      each(("ok,,x", missing_result), ("ok,#N/A,x", "\"#N/A\" isn't a result. {how_to_comment}"))
    (source, place) = each(
      ("--results xxx --results '{line}'", "line 2"),
      ("--results-file -", "line 2"),
      ("--results-file monday --results-file tuesday", "\"tuesday\": line 1"),
    )
    write_file("monday", "xxx")
    write_file("tuesday", line)
    expect_refusal(
      "{source} --svg {each("chart.svg", "-")}",
      "{place}: {problem}",
      input: "xxx\n{line}",
    )
  })
}
