// Divides CSV that may have been typed by hand into rows of cells.
//
// csv.repair would allow the same stray quotes, but also those that run several cells together, and
// its output doesn't show where it did.
import csv
import scan { Scanner }

pub const spaces = ascii_set(" \t")
const cell_ends = ascii_set(",\r\n")
const needs_quotes = ascii_set(",\r\n\"")

// Returns none if no rows are left. A blank line is a row of one cell.
pub fn next_row(edit sheet: Scanner) -> List<Text>? {
  if sheet.is_at_end() { return none }
  var cells: List<Text> = [next_cell(edit sheet)]
  while sheet.eat(",") { cells.push(next_cell(edit sheet)) }
  if not (sheet.eat("\n") or sheet.eat("\r\n") or sheet.is_at_end()) { fail csv.ErrorKind.bare_cr }
  cells
}

// A cell that isn't quoted as a whole is taken as it's written, like `5" binder` or `"Late" stamp`.
fn next_cell(edit sheet: Scanner) -> Text {
  start = sheet.offset()
  sheet.skip_while(spaces)
  quoted = quoted_part(edit sheet)
  rest = sheet.eat_until_one_of(cell_ends)
  if quoted is some(text) {
    if rest.trim_chars(spaces).is_empty() { return text }

    // The closing quote may be missing, and this one belong to a later cell or row.
    if text.find_in(needs_quotes) is not none { fail csv.ErrorKind.text_after_quote }
  }

  sheet.text_since(start)
}

// Returns what's between the quotes, or none if a quote doesn't come next.
fn quoted_part(edit sheet: Scanner) -> Text? {
  if not sheet.eat("\"") { return none }
  var text = ""
  loop {
    text.add(sheet.eat_until('"'))
    if not sheet.eat("\"") { fail csv.ErrorKind.unclosed_quote }
    if not sheet.eat("\"") { return text }
    text.push('"')
  }
}
