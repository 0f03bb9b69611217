// Reading results from one column of CSV sheets, with --column.
import server/scenarios { write_file }
import /src/helpers { is_like_ditto_marks }
import /src/main { expect_refusal, how_to_write, output_of, short_plan, with_tool }
import /src/review { Finding }

const missing_in_sheet = "a result is missing, though a later file has one"

const ditto_mark = "a quote that may be a ditto mark joins this row to the next. "
  + "Write the cell's text in its place"

// Saves the text as sample.csv, and returns the options that read it and save its chart.
fn write_sample(sheet: [u8]) -> Text {
  write_file("sample.csv", sheet)
  "--column Result --results-file sample.csv --svg chart.svg"
}

fn as_utf16(ascii: Str) -> List<u8> {
  var saved: List<u8> = [0xff, 0xfe]
  for letter in ascii.bytes { saved.put_le16(letter) }
  saved
}

// One file's row, with any text at all in the other columns.
type SheetRow { finding: Finding?, spelling: u8, before: Text, after: Text, is_all_quoted: Bool }

fn SheetRow.result(self) -> Text {
  spellings: List<Text> = match @finding {
    none => ["", " ", "   "]
    some(:clean) => [".", "ok", " OK", "Clean "]
    some(:error) => ["x", " X ", "error", "ERROR"]
  }

  spellings[@spelling % spellings.size]
}

fn SheetRow.has_ditto_marks(self) -> Bool {
  is_like_ditto_marks(@before) or is_like_ditto_marks(@after)
}

type Sheet { rows: List<SheetRow>, position: u8, has_cr: Bool, has_byte_order_mark: Bool }

fn Sheet.line(self, result: Str, before: Str, after: Str, is_all_quoted: Bool) -> Text {
  var cells: List<Text> = [before, after]
  cells.insert(@position % 3, result)
  if not is_all_quoted
      and cells.all(cell => not cell.bytes.any(mark => mark is '"' | ',' | '\r' | '\n')) {
    return cells.join(",")
  }

  cells.map(cell => "\"{cell.replace("\"", "\"\"")}\"").join(",")
}

fn Sheet.saved(self) -> Text {
  var text = if @has_byte_order_mark { "\u{feff}" } else { "" }
  text.add(@line("Result", "File", "Note", false))
  for row in @rows {
    text.add(if @has_cr { "\r\n" } else { "\n" })
    text.add(@line(row.result(), row.before, row.after, row.is_all_quoted))
  }

  text
}

// Returns the options that read these sheets.
fn write_sheets(sheets: [Sheet]) -> Text {
  var options = "--column Result"
  for at, sheet in sheets {
    write_file("sheet{at}", sheet.saved())
    options.add(" --results-file sheet{at}")
  }

  options
}

test "the results are read from one column of a sheet" with scenarios {
  with_tool(() => {
    write_file(
      "sample.csv",
      """
        File,Result,Note
        L-1041,ok,
        L-1187,x,"Unsigned, undated"
        L-1203,ok,
        L-1260,,
        L-1311, ,Asked for from the branch
        L-1342,,

        """,
    )
    expect output_of("--column Result --results-file sample.csv") == """
      No verdict yet: 1 error in 3 files
        56 more clean files would accept the batch, at file 59.

      The plan
        Acceptable error rate:    2% (risk of rejecting: 5%)
        Unacceptable error rate:  8% (risk of accepting: 10%)
        Maximum sample:           150 files

      What to expect of a whole review
        True error rate    Accept  Reject  No verdict  Average files  9 in 10 end by
        acceptable, 2%      92.2%    3.0%        4.8%           60.0             105
        borderline, 4.36%   49.2%   34.0%       16.8%           77.2             150
        unacceptable, 8%     9.4%   86.7%        3.8%           52.5             108

      Limits on the errors found (- means not yet possible)
        Files checked  Accept at or below  Reject at or above
        1 to 2                          -                   -
        3 to 23                         -                   3
        24 to 35                        -                   4
        36 to 46                        0                   4
        47 to 58                        0                   5
        59 to 68                        1                   5
        69 to 81                        1                   6
        82 to 91                        2                   6
        92 to 104                       2                   7
        105 to 114                      3                   7
        115 to 127                      3                   8
        128 to 137                      4                   8
        138 to 150                      4                   9

      """
  })
}

test "the last column that's named is used, and no other holds a result" with scenarios {
  with_tool(() => {
    rows = [
      "\u{feff}#,Customer,First check, Second Check,Note",
      `1,"Mill Lane, Ltd",x, OK ,Loan # 7`,
      `2,Account # 12,ok,"Error","Says ""ok""`,
      `3,none,ok,ok,"`,
      "3,#N/A,ok,X,ok",
      "4,Café Nord,ok,x,",
      "5,,error,clean,\r\n",
    ]
    write_file("sample.csv", rows.join("\r\n"))
    columns = "--column 'First check' --column 'second check '"
    expect output_of("{short_plan} {columns} --results-file sample.csv") == """
      Stop and reject: 2 errors in 3 files
        File 3 reached the reject limit of 2.
        Not counted: 2 later results.

      The plan
        Acceptable error rate:    10% (risk of rejecting: 10%)
        Unacceptable error rate:  40% (risk of accepting: 10%)
        Maximum sample:           20 files

      What to expect of a whole review
        True error rate    Accept  Reject  No verdict  Average files  9 in 10 end by
        acceptable, 10%     90.2%    6.0%        3.8%            8.9              15
        borderline, 22.6%   46.4%   41.0%       12.6%           10.3              20
        unacceptable, 40%    8.3%   88.3%        3.4%            7.2              15

      Limits on the errors found (- means not yet possible)
        Files checked  Accept at or below  Reject at or above
        1                               -                   -
        2 to 3                          -                   2
        4 to 5                          -                   3
        6 to 7                          0                   3
        8 to 9                          0                   4
        10 to 12                        1                   4
        13 to 14                        1                   5
        15 to 16                        2                   5
        17 to 18                        2                   6
        19 to 20                        3                   6

      """
  })
}

test "each sheet has its own headings" with scenarios {
  with_tool(() => {
    write_file("monday.csv", "Result,File\nok,L-1\n.,L-2\nx,L-3\nok,L-4\n")
    write_file(
      "tuesday.csv",
      "File,Reviewer,RESULT\nL-5,B,clean\nL-6,B,clean\nL-7,B,clean\nL-8,B,clean\nL-9,B,clean\n"
        + "L-10,B,clean\nL-11,B,\nL-12,B,",
    )
    sheets = "--column Result --results-file monday.csv --results-file tuesday.csv"
    expect output_of("{short_plan} --max-sample 12 --close auto {sheets}") == """
      Stop and accept: 1 error in 10 files
        File 10 reached the accept limit of 1.

      The plan
        Acceptable error rate:    10% (risk of rejecting: 10%)
        Unacceptable error rate:  40% (risk of accepting: 10%)
        Maximum sample:           12 files
        Closing rule:             accept with at most 1 error, otherwise reject

      What to expect of a whole review
        True error rate    Accept  Reject  No verdict  Average files  9 in 10 end by
        acceptable, 10%     76.4%   23.6%        0.0%            7.0              10
        borderline, 22.6%   35.0%   65.0%        0.0%            6.3              10
        unacceptable, 40%    7.1%   92.9%        0.0%            4.7               8
        Warning: The real risk of rejecting an acceptable batch is 23.6%, above the 10% asked for.
        The smallest maximum sample that keeps both risks, with --close auto, is 16 files.

      Limits on the errors found (- means not yet possible)
        Files checked  Accept at or below  Reject at or above
        1                               -                   -
        2 to 5                          -                   2
        6 to 9                          0                   2
        10 to 12                        1                   2

      """
  })
}

test "a sheet on standard input may have no results yet" with scenarios {
  with_tool(() => {
    sheet = "File,Result\nL-1,\nL-2,\n"
    expect output_of("{short_plan} --column Result --results-file -", sheet) == """
      No verdict yet: 0 errors in 0 files
        6 more clean files would accept the batch, at file 6.

      The plan
        Acceptable error rate:    10% (risk of rejecting: 10%)
        Unacceptable error rate:  40% (risk of accepting: 10%)
        Maximum sample:           20 files

      What to expect of a whole review
        True error rate    Accept  Reject  No verdict  Average files  9 in 10 end by
        acceptable, 10%     90.2%    6.0%        3.8%            8.9              15
        borderline, 22.6%   46.4%   41.0%       12.6%           10.3              20
        unacceptable, 40%    8.3%   88.3%        3.4%            7.2              15

      Limits on the errors found (- means not yet possible)
        Files checked  Accept at or below  Reject at or above
        1                               -                   -
        2 to 3                          -                   2
        4 to 5                          -                   3
        6 to 7                          0                   3
        8 to 9                          0                   4
        10 to 12                        1                   4
        13 to 14                        1                   5
        15 to 16                        2                   5
        17 to 18                        2                   6
        19 to 20                        3                   6

      """
  })
}

test "another column needn't be UTF-8" with scenarios {
  with_tool(() => {
    write_file("sheet", concat(["Customer,Result\nCaf", [u8(0xe9)], ",x\n"]))
    expect output_of("--column Result --results-file sheet") == output_of("--results x")
  })
}

test "two sheets with the same text both count, and so do their harmless quotes" with scenarios {
  with_tool(() => {
    rows = [
      "File,Result,Note",
      "L-1,ok,\"Two\nlines, both ok\"",
      `L-2,ok,""""`,
      "",
      `L-3,x,5" binder`,
      `L-4,ok,"Unsigned" it says`,
      "L-5,ok,\", see above\" \n",
    ]
    write_file("monday.csv", rows.join("\n"))
    write_file("tuesday.csv", rows.join("\n"))
    printed = output_of("--column Result --results-file monday.csv --results-file tuesday.csv")
    expect printed.starts_with("""
      No verdict yet: 2 errors in 10 files
        72 more clean files would accept the batch, at file 82.
      """)
    expect printed == output_of("--results ..x.. --results ..x..")
  })
}

test "a sheet gives its column's report and chart, whatever the other cells say" (
  sheet: Sheet,
  svg: Bool,
) with scenarios {
  with_tool(() => {
    rows = sheet.rows.sorted_by(row => row.finding is none)
    options = write_sheets([Sheet { ..sheet, rows }])
    names = rows.filter_map(row => row.finding?.name).join(" ")
    output = if svg { "--svg -" } else { "" }
    if rows.find_where(row => row.has_ditto_marks()) is some(at) {
      expect_refusal("{options} {output}", "\"sheet0\": row {at + 2}: {ditto_mark}")
    } else {
      expect output_of("{options} {output}") == output_of("--results='{names}' {output}")
    }
  })
}

test "each file in any sheets is counted in its place, or they're refused" (
  first: Sheet,
  others: List<Sheet>,
) with scenarios {
  with_tool(() => {
    sheets = [first] + others
    options = write_sheets(sheets)
    var cells = List<Finding?>(), places = List<Text>(), ditto_place: Text? = none
    for number, sheet in sheets {
      for at, row in sheet.rows {
        place = "\"sheet{number}\": row {at + 2}"
        if ditto_place is none and row.has_ditto_marks() { ditto_place = place }
        if ditto_place is not none { break }  // Only the first mistake is reported.
        cells.push(row.finding)
        places.push(place)
      }
    }

    if cells.find(none) is some(blank) and cells[blank..].any(cell => cell is not none) {
      expect_refusal(options, "{places[blank]}: {missing_in_sheet}")
    } else if ditto_place is some(place) {
      expect_refusal(options, "{place}: {ditto_mark}")
    } else {
      names = cells.filter_map(cell => cell?.name).join(" ")
      expect output_of(options) == output_of("--results='{names}'")
    }
  })
}

test "a refused sheet gives no report or chart, even after the verdict" with scenarios {
  with_tool(() => {
    (name, sheet, problem) = each(
      ("Outcome", "File,Result,Outcome date\nL-1,ok,\n", `row 1: no column is headed "Outcome"`),
      (
        "Finding",
        "File,Finding,finding\nL-1,ok,ok\n",
        `row 1: more than one column is headed "Finding"`,
      ),
      (
        "Result",
        "File,Result,Note\nL-1,ok,\"Two\nlines\"\nL-2,xx,\nL-3,ok,\n",
        "row 3: \"xx\" isn't a result. {how_to_write}",
      ),
      ("Result", "Result\nx\nx\nx\n\nx\n", "row 5: {missing_in_sheet}"),
      ("Result", "Result,Note\nok,\"Unsigned\nx,\n", "row 2: a quote isn't closed"),
    )
    (source, place) = each(("sample.csv", `"sample.csv": `), ("-", ""))
    write_file("sample.csv", sheet)
    options = "--column {name} --results-file {source} --svg {each("chart.svg", "-")}"
    expect_refusal(options, "{place}{problem}", input: sheet)
  })
}

test "a file that's left unchecked in one sheet refuses a result in the next" with scenarios {
  with_tool(() => {
    write_file("monday.csv", "File,Result\nL-1,ok\nL-2,\n")
    write_file("tuesday.csv", "File,Result\nL-3,x\n")
    expect_refusal(
      "--column Result --results-file monday.csv --results-file tuesday.csv",
      "\"monday.csv\": row 3: {missing_in_sheet}",
    )
  })
}

test "a blank line has a row number, and a line of two quotes isn't blank" with scenarios {
  with_tool(() => {
    expect_refusal(
      write_sample("File,Result\nL-1,ok\n\n\"\"\nL-2,x\n"),
      "\"sample.csv\": row 4: it has 1 cell, but the sheet has 2 headings",
    )
  })
}

test "a sheet that's saved with semicolons or as UTF-16 is refused" with scenarios {
  with_tool(() => {
    no_heading = `no column is headed "Result"`
    (sheet, problem) = each(
      (copy "File;Result\r\nL-1;x\r\n".bytes, no_heading),
      (as_utf16("File,Result\nL-1,x\n"), no_heading),
      (as_utf16("File,Result\r\nL-1,x\r\n"), "a CR isn't followed by an LF"),
    )
    expect_refusal(write_sample(sheet), "\"sample.csv\": row 1: {problem}")
  })
}

test "ditto marks don't hide the row between them" with scenarios {
  with_tool(() => {
    clean = List.filled_by(80, at => "L-{at + 4},ok,\n").join("")
    expect_refusal(
      write_sample("File,Result,Note\nL-1,x,Unsigned\nL-2,x,\"\nL-3,x,\"\n{clean}"),
      "\"sample.csv\": row 3: {ditto_mark}",
    )
    expect_refusal(
      write_sample("File,Note,Result\r\nL-1,,ok\r\nL-2,Unsigned,x\r\nL-3, \" ,x\r\nL-4, \" ,x\r\n"),
      "\"sample.csv\": row 4: {ditto_mark}",
    )
  })
}

test "a missing quote doesn't hide its row's result" with scenarios {
  with_tool(() => {
    start = "Customer,Result,Note\nA,x,\nB,x,\n"
    problem = "there's text after a cell's closing quote"
    row = each(`"Mill Lane,x," Unsigned"`, `"Mill Lane, x, "Unsigned"`, `"Mill Lane,x,5" binder`)
    expect_refusal(write_sample("{start}{row}\n"), "\"sample.csv\": row 4: {problem}")
    expect_refusal(
      write_sample("{start}C,x,\nD,ok,\"Smith, J\" signed it\n"),
      "\"sample.csv\": row 5: {problem}",
    )
  })
}

test "a comma too many or too few doesn't leave a file unchecked" with scenarios {
  with_tool(() => {
    expect_refusal(
      write_sample("File,Customer,Note,Result\nL-1,A,,x\nL-2,B,,x\nL-3,Mill Lane, Ltd,,x\n"),
      "\"sample.csv\": row 4: it has 5 cells, but the sheet has 4 headings",
    )
    expect_refusal(
      write_sample(
        "File,Customer,Note,Result,Initials\nL-1,A,,x,\nL-2,B,,x,\nL-3,Mill Lane, Ltd,,x,\n"
      ),
      "\"sample.csv\": row 4: it has 6 cells, but the sheet has 5 headings",
    )
    expect_refusal(
      write_sample("File,Note,Result\nA,,x\nB,,x\nC,x\n"),
      "\"sample.csv\": row 4: it has 2 cells, but the sheet has 3 headings",
    )
  })
}
