// Reads the results so far, in the order that the files were checked.
import ./review { Finding }

pub type Mistake = unknown(word: Text) | missing
pub data BadLine { line: Int, mistake: Mistake }

pub const how_to_write: LogLine = "Write ok or . for a clean file, and error or x for an error"

pub BadLine is Shown {
  fn text(self) -> LogLine {
    :unknown(word) = @mistake else return "line {@line}: a result is missing before a comma"
    hint: LogLine = if word.has('#') { ". A comment needs a space after its #" } else { "" }
    "line {@line}: {word} isn't a result. {how_to_write}{hint}"
  }
}

// Commas divide a line into cells, and spaces divide a cell into words.
pub fn read_results(text: Str) -> List<Finding> {
  var results = List<Finding>()
  for index, line in lines_of(text) {
    var has_gap = false
    for cell in without_comment(line).split(',') {
      if cell.trim().is_empty() { has_gap = true }
      for word in cell.words() {
        found = read_word(word) else fail BadLine { line: index + 1, mistake: :unknown(word) }
        if has_gap { fail BadLine { line: index + 1, mistake: :missing } }
        results.append(found)
      }
    }
  }

  results
}

// Unicode's line ends, other than LF. CR LF has to come before CR.
const line_ends: List<Text> = ["\r\n", "\r", "\u{b}", "\u{c}", "\u{85}", "\u{2028}", "\u{2029}"]

// A comment that ran on past its line's end would silently hide the results after it.
fn lines_of(text: Str) -> List<Text> {
  var plain: Text = text.trim_prefix("\u{feff}")
  for end in line_ends { plain = plain.replace(end, "\n") }
  plain.lines().map(line => copy line)
}

// A # starts a comment only before a space or the line's end, so a spreadsheet's #N/A is a word.
fn without_comment(line: Str) -> Str {
  (content, comment) = line.cut_text("# ")
  if comment is none { line.trim_suffix("#") } else { content }
}

// A word is one file's result, or a run of marks such as ...x..
fn read_word(word: Str) -> List<Finding>? {
  if read_one_result(word) is some(finding) { return [finding] }
  if not word.bytes.all(mark => mark is '.' | 'x' | 'X') { return none }
  word.bytes.map(mark => if mark == '.' { Finding.clean } else { Finding.error })
}

pub fn read_one_result(word: Str) -> Finding? {
  if word == "." or word.equals_no_case_ascii("ok") or word.equals_no_case_ascii("clean") {
    return :clean
  }

  if word is "x" | "X" or word.equals_no_case_ascii("error") { :error } else { none }
}
