// Where the chart goes. test/overwrite.sh tries links and real standard input.
import server/scenarios { read_file, write_file }
import /src/main { expect_refusal, how_to_write, output_of, run_with, with_help, with_tool }

const example_results: [u8] = embed "../../example/results.txt"
const example_chart: [u8] = embed "../../example/chart.svg"

test "the chart is saved beside the report, or printed in its place" with scenarios {
  with_tool(() => {
    expect output_of("--svg chart.svg") == output_of("")
    printed = output_of("--svg -")
    expect printed.starts_with("<svg ") and printed.ends_with("</svg>\n")
    expect read_file("chart.svg") == printed
    expect run_with("--svg nowhere/chart.svg").exit_code == 1
  })
}

test "the README's picture is what its example draws" with scenarios {
  with_tool(() => {
    write_file("log", example_results)
    expect output_of("--results-file log --svg -").bytes == example_chart
  })
}

test "a refused run leaves an earlier chart in place" with scenarios {
  with_tool(() => {
    _ = output_of("--results ok --svg chart.svg")
    expect_refusal("--results oops --svg chart.svg", "line 1: oops isn't a result. {how_to_write}")
    expect read_file("chart.svg") == output_of("--results ok --svg -")
  })
}

test "the chart is never saved over the results" with scenarios {
  with_tool(() => {
    write_file("log", "..x")
    expect_refusal("--results-file log --svg ./log", with_help("--svg would overwrite the results"))
    expect read_file("log") == "..x"
  })
}

test "the chart is refused for any of several files, even one that's given twice" with scenarios {
  with_tool(() => {
    files = [
      ("monday.txt", "ok\nok\nx\n"),
      ("monday.csv", "File,Result\nL-1,ok\n"),
      ("tuesday.csv", "File,Result\nL-2,x\n"),
    ]
    for (name, text) in files { write_file(name, text) }
    options = each(
      "--results-file monday.txt --svg ./monday.txt",
      "--results-file monday.txt --results-file monday.txt --svg monday.txt",
      "--column Result --results-file monday.csv --results-file tuesday.csv --svg tuesday.csv",
    )
    expect_refusal(options, with_help("--svg would overwrite the results"))
    for (name, text) in files { expect read_file(name) == text }
  })
}

test "the chart replaces a file that only has the same text as the results" with scenarios {
  with_tool(() => {
    write_file("monday.txt", "ok\nok\nx\n")
    write_file("chart.svg", "x\nok\n")
    expect output_of("--results-file monday.txt").starts_with("""
      No verdict yet: 1 error in 3 files
        56 more clean files would accept the batch, at file 59.
      """)

    printed = output_of("--results-file monday.txt --results-file - --svg chart.svg", "x\nok\n")
    expect printed.starts_with("""
      No verdict yet: 2 errors in 5 files
        77 more clean files would accept the batch, at file 82.
      """)
    expect printed == output_of("--results ..xx.")
    expect read_file("chart.svg") == output_of("--results ..xx. --svg -")
  })
}
