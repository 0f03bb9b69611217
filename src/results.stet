// Reads the results so far, in the order that the files were checked.
import ./review { Finding }

pub data UnknownResult { line: Int, word: Text }

pub UnknownResult is Shown {
  fn text(self) -> LogLine {
    hint: LogLine = if @word.has('#') { ". A comment needs a space after its #" } else { "" }
    "line {@line}: {@word} isn't a result. Write ok or . for a clean file, and error or x for an error{hint}"
  }
}

// Spaces, commas and lines separate words.
pub fn read_results(text: Str) -> List<Finding> {
  var results = List<Finding>()
  for index, line in lines_of(text) {
    for word in without_comment(line).replace(",", " ").words() {
      results.append(read_word(word) else fail UnknownResult { line: index + 1, word })
    }
  }

  results
}

// Unicode's line ends, other than LF. CR LF has to come before CR.
const line_ends: List<Text> = ["\r\n", "\r", "\u{b}", "\u{c}", "\u{85}", "\u{2028}", "\u{2029}"]

// A comment that ran on past its line's end would silently hide the results after it.
fn lines_of(text: Str) -> List<Text> {
  var plain: Text = text.trim_prefix("\u{feff}")
  for end in line_ends { plain = plain.replace(end, "\n") }
  plain.lines().map(line => copy line)
}

// A # starts a comment only before a space or the line's end, so a spreadsheet's #N/A is a word.
fn without_comment(line: Str) -> Str {
  (content, comment) = line.cut_text("# ")
  if comment is none { line.trim_suffix("#") } else { content }
}

// A word is one file's result, or a run of marks such as ...x..
fn read_word(word: Str) -> List<Finding>? {
  lower = word.lower_ascii()
  if lower == "ok" or lower == "clean" { return [:clean] }
  if lower == "error" { return [:error] }
  if not lower.bytes.all(mark => mark is '.' | 'x') { return none }
  lower.bytes.map(mark => if mark == 'x' { Finding.error } else { Finding.clean })
}
