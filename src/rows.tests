// This leaves out the rule for ditto marks, which CSV doesn't have. sheet.tests tries that.
fn rows_of(text: Str) -> List<List<Text>> {
  var sheet = scan.new(text), rows = List<List<Text>>()
  while next_csv_row(edit sheet) is some(cells) { rows.push(cells) }
  rows
}

expect rows_of("").is_empty()
expect rows_of("a,\r\n\n \"b,\"\"\n\"\t,c") == [["a", ""], [""], ["b,\"\n", "c"]]
expect rows_of(`5" binder,"Unsigned" it says`) == [[`5" binder`, `"Unsigned" it says`]]

test "text may follow a quoted part only if that needed no quotes" {
  quoted = each(",", ", a", "a, b", "a,", "a, ", "a\nb", "a\rb", `a""b`)
  expect rows_of("\"{quoted}\"{each("c", " c", "\t\"c\"")}") fails :text_after_quote
}

// Tries the text, and every way of adding up to `room` more characters to it.
fn expect_agreement(text: Str, room: Int) {
  strict = csv.repair(text, ',', csv.Leniency { quotes: :allow_bare, trim_around_quotes: true })
  var reader = csv.reader_with_blank_lines(strict, ',')
  _ = {
    expected = reader.read_all()
    expect (text, rows_of(text)) == (text, expected)
  } catch csv.ParseError(error) {
    if error.kind != :text_after_quote { expect rows_of(text) fails error.kind }
  }

  if room == 0 { return }
  for mark in "x\", \r\n".chars { expect_agreement("{text}{mark}", room - 1) }
}

test "a short sheet with no text after a quoted part is read or refused as the csv library would" {
  expect_agreement("", 6)
}
