import ./helpers { findings, is_like_ditto_marks }

fn results_of(sheet: Str, name: Str = "Result") -> List<Finding> {
  var column = Column(name)
  column.add_sheet(none, sheet)
  column.findings
}

fn expect_mistake(sheet: Str, row: Int, mistake: Mistake) {
  expect results_of(sheet) fails BadRow { place: Place { file: none, row }, mistake }
}

expect results_of("Result").is_empty()
expect results_of("Result\n.\n OK \nClean\n\"X\"\n\terror\n\n \n") == findings("...xx")
expect results_of("\u{feff}\"Result\",File\r\nx,L-1\r\nok,L-2") == findings("x.")
expect results_of("File, Note, Result\nL-1, \"a, x, b\" , \"ok\"\n") == findings(".")

test "a row that's longer or shorter than the headings is refused, even for blank cells" {
  (row, cells) = each(
    ("L-2,x", 2),
    ("L-2,ok,,x", 4),
    ("L-2,ok,,", 4),
    ("L-2", 1),
    (",", 2),
    (",,,", 4),
    (`""`, 1),
  )
  expect_mistake("File,Result,Note\nL-1,x,\n{row}\n", 3, :wrong_length(cells, 3))
  expect_mistake("Result\nok,\n", 2, :wrong_length(2, 1))
}

test "a heading is matched without its spaces or its capitals in A to Z" {
  expect results_of("Result date, rESULT \nok,x", each("Result", " result ")) == findings("x")
  expect results_of("ÉTAT,état\nok,x", "État") == findings(".")
}

test "a sheet needs just one such heading, in its first row" {
  for sheet in ["", "\u{feff}", "\nResult\nok", "File\nResult", "Results\nok", "File;Result"] {
    expect_mistake(sheet, 1, :no_heading("Result"))
  }

  expect_mistake("Result,File, RESULT\nok,L-1,ok", 1, :repeated_heading("Result"))
}

test "other text in the column is refused by its row, however many lines come before" {
  cell = each("pending", "xx", "..", "ok ok", "ok,", "0", "#", "# x", "x # unsigned", "#N/A")
  expect_mistake("Result,Note\nok,\"Two\nlines\"\n\n\"{cell}\",\nok,", 4, :unknown(cell))
}

test "a note that was typed by hand is ordinary text" {
  note = each("5\" binder", "says \"x\"", "\"Urgent\" stamp", "# x", "a\u{2028}\u{b}\u{c}\u{85}x")
  expect results_of("A,Result,B\n{note},ok,{note}\n{note},x,{note}") == findings(".x")
}

test "a sheet is refused where a quote or a CR could hide results" {
  expect_mistake("Result,Note\nok,\"Unsigned\nx,\n", 2, :unclear(:not_csv(:unclosed_quote)))
  expect_mistake(
    "Result,Note\nok,\"Unsigned\nx,\"Late\"\n",
    2,
    :unclear(:not_csv(:text_after_quote)),
  )
  expect_mistake("Result,Note\rx,\rx,\r", 1, :unclear(:not_csv(:bare_cr)))
  expect_mistake("Result,Note\nok,\rx,\r", 2, :unclear(:not_csv(:bare_cr)))
}

test "a file with no result doesn't give its place to the next" {
  blank = each("L-2,,", "L-2, ,x", "L-2,\"\",", ",,")
  expect_mistake("File,Result,Note\nL-1,ok,\n{blank}\nL-3,,\nL-4,x,\n", 3, :missing)
}

test "a blank line is a file only in a sheet of one column" {
  blank = each("", " ", "\r")
  expect_mistake("Result\nok\n{blank}\nx\n", 3, :missing)
  expect results_of("Result,File\nok,L-1\n{blank}\nx,L-2\n") == findings(".x")
}

test "only the first mistake is reported" {
  expect_mistake("Result\n\nok\npending", 2, :missing)
  expect_mistake("Result\n\npending\nok", 3, :unknown("pending"))
}

test "a file with no result doesn't give its place to the next sheet's" {
  var column = Column("Result")
  column.add_sheet("monday", "File,Result\nL-1,ok\nL-2,\n")
  column.add_sheet("tuesday", "Result,File\n,L-3\n")
  expect column.findings == findings(".")
  expect column.add_sheet("wednesday", "Result\nx\n") fails BadRow {
    place: Place { file: some("monday"), row: 3 },
    mistake: :missing,
  }
}

// Tries the note in other columns, and every way of adding up to `room` more characters to it.
fn expect_note_is_ignored(note: Str, room: Int) {
  quoted = "\"{note.replace("\"", "\"\"")}\""
  is_plain =
    not note.trim().starts_with("\"") and not note.bytes.any(mark => mark is ',' | '\r' | '\n')
  cell: Text = if is_plain { note } else { quoted }
  sheet = "{cell},Result,{quoted}\n{quoted},ok,{cell}\n{cell},x,{cell}\r\n{cell},,{quoted}"
  if is_like_ditto_marks(note) {
    expect_mistake(sheet, 1, :unclear(:ditto_mark))
  } else {
    expect (note, results_of(sheet)) == (note, findings(".x"))
  }

  if room == 0 { return }
  for mark in "x#\\\", \r\n".chars { expect_note_is_ignored("{note}{mark}", room - 1) }
}

test "no short note changes the results" { expect_note_is_ignored("", 5) }

test "a byte order mark in a note isn't a space" { expect_note_is_ignored("\u{feff}\n", 1) }

// A sheet that's typed by hand has one line for each file, whatever its quotes make of it.
fn expect_read_or_refused(sheet: Str, meant: [Finding]) {
  found = results_of(sheet) catch _ { return }
  expect (sheet, found) == (sheet, meant)
}

const typed_notes: List<Text> = ["", "Unsigned", `"`, ` " `, "\"\t", `5" binder`, `"Late, torn"`]

test "no ditto marks in a column lose a result" {
  (is_last, row_end) = (each(true, false), each("\n", "\r\n"))
  var sheet = if is_last { "Result,Note" } else { "Note,Result" }
  for result in ["x", "ok", "x"] {
    note = each(typed_notes)
    sheet.add(if is_last { "{row_end}{result},{note}" } else { "{row_end}{note},{result}" })
  }

  expect_read_or_refused(sheet, findings("x.x"))
}

test "a ditto mark is refused in any column, by the row where it opens" {
  row = each("\",x,\n\",x,", "L-2,\"\nx\",", "L-2,x,\" \t\r\nL-3,x,\"")
  expect_mistake("File,Result,Note\nL-1,ok,\"Two\nlines\"\n{row}\n", 3, :unclear(:ditto_mark))
}

const notes_with_quotes: List<Text> = [
  `"Late"`,
  `" Late"`,
  `"Late, torn"`,
  `"Says ""x"""`,
  "\"Two\nlines\"",
  `5" binder`,
  `"Unsigned" it says`,
]

test "no missing closing quote loses a result" {
  (customer, comma) = (each(`"Mill Lane`, `"Mill Lane, Ltd`, `"`), each(",", ", ", "\t, "))
  (next, meant) = each(("", ".x"), ("\nB,,", ".x"), ("\nB,ok,\"Late\"", ".x."))
  before = "Customer,Result,Note\nA,ok,\n{customer}"
  after = "{comma}x{comma}{each(notes_with_quotes)}{next}"
  expect results_of("{before}\"{after}") == findings(meant)
  expect_read_or_refused("{before}{after}", findings(meant))
}

test "no comma or quote that's added or left out, anywhere in a row, loses a result" {
  (position, note) = (each(0..=3), each(notes_with_quotes + [""]))
  var headings: List<Text> = ["File", "Customer", "Note"]
  var cells: List<Text> = [each("", "L-1"), each("", `"Mill Lane, Ltd"`), note]
  headings.insert(position, "Result")
  cells.insert(position, "x")
  (start, row) = ("{headings.join(",")}\n", cells.join(","))
  expect results_of("{start}{row}") == findings("x")

  for at in 0..=row.size {
    for mark in [",", "\""] {
      expect_read_or_refused("{start}{row[..at]}{mark}{row[at..]}", findings("x"))
      expect_read_or_refused("{start}{row[..at]}{row[at..].trim_prefix(mark)}", findings("x"))
    }
  }
}
