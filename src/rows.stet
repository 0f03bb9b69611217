// Divides CSV that may have been typed by hand into rows of cells. Every rule about a sheet's
// quotes is here.
//
// csv.repair would allow the same stray quotes, but also those that run several cells together, and
// its output doesn't show where it did.
import csv
import scan { Scanner }

const spaces = ascii_set(" \t")
const cell_ends = ascii_set(",\r\n")
const needs_quotes = ascii_set(",\r\n\"")

// Why it's unclear where a row or one of its cells ends.
pub type Unclear = not_csv(csv.ErrorKind) | ditto_mark

pub Unclear is Shown {
  fn text(self) -> LogLine {
    match self {
      :not_csv(kind) => "{kind.message()}"
      :ditto_mark => "a quote that may be a ditto mark joins this row to the next. Write the cell's text in its place"
    }
  }
}

// Returns none if no rows are left. A blank line is a row of one cell.
pub fn next_row(edit sheet: Scanner) -> List<Text>? {
  row = next_csv_row(edit sheet) catch kind { fail Unclear.not_csv(kind) }
  cells = try row
  if cells.any(cell => may_be_ditto_marks(cell)) { fail Unclear.ditto_mark }
  cells
}

// A ditto mark is a quote that's alone in its cell. To CSV, it opens a cell that takes in every row
// up to the next quote. Only a quoted cell can hold a line end, so no other is taken for one.
fn may_be_ditto_marks(cell: Str) -> Bool {
  if not cell.has('\n') { return false }
  start = cell[cell.bytes.skip(0, spaces)..]
  start.starts_with(",") or start.starts_with("\n") or start.starts_with("\r\n")
}

fn next_csv_row(edit sheet: Scanner) -> List<Text>? {
  if sheet.is_at_end() { return none }
  var cells: List<Text> = [next_cell(edit sheet)]
  while sheet.eat(",") { cells.push(next_cell(edit sheet)) }
  if not (sheet.eat("\n") or sheet.eat("\r\n") or sheet.is_at_end()) { fail csv.ErrorKind.bare_cr }
  cells
}

// A cell that isn't quoted as a whole is taken as it's written, like `5" binder` or `"Late" stamp`.
fn next_cell(edit sheet: Scanner) -> Text {
  start = sheet.offset()
  sheet.skip_while(spaces)
  quoted = quoted_part(edit sheet)
  rest = sheet.eat_until_one_of(cell_ends)
  if quoted is some(text) {
    if rest.trim_chars(spaces).is_empty() { return text }

    // The closing quote may be missing, and this one belong to a later cell or row.
    if text.find_in(needs_quotes) is not none { fail csv.ErrorKind.text_after_quote }
  }

  sheet.text_since(start)
}

// Returns what's between the quotes, or none if a quote doesn't come next.
fn quoted_part(edit sheet: Scanner) -> Text? {
  if not sheet.eat("\"") { return none }
  var text = ""
  loop {
    text.add(sheet.eat_until('"'))
    if not sheet.eat("\"") { fail csv.ErrorKind.unclosed_quote }
    if not sheet.eat("\"") { return text }
    text.push('"')
  }
}
