// Reads the results so far, in the order that the files were checked.
import ./review { Finding }

pub data UnknownResult { line: Int, word: Text }

pub UnknownResult is Shown {
  fn text(self) -> LogLine {
    "line {@line}: {@word} isn't a result. Write ok or . for a clean file, and error or x for an error"
  }
}

// Spaces, commas and lines separate words, and # starts a comment.
pub fn read_results(text: Str) -> List<Finding> {
  // Some spreadsheets end a line with CR alone, and a comment mustn't run on past that.
  lines = text.trim_prefix("\u{feff}").replace("\r\n", "\n").replace("\r", "\n").lines()
  var results = List<Finding>()
  for index, line in lines {
    (content, _) = line.cut('#')
    for word in content.replace(",", " ").words() {
      results.append(read_word(word) else fail UnknownResult { line: index + 1, word })
    }
  }

  results
}

// A word is one file's result, or a run of marks such as ...x..
fn read_word(word: Str) -> List<Finding>? {
  lower = word.lower_ascii()
  if lower == "ok" or lower == "clean" { return [:clean] }
  if lower == "error" { return [:error] }
  if not lower.bytes.all(mark => mark is '.' | 'x') { return none }
  lower.bytes.map(mark => if mark == 'x' { Finding.error } else { Finding.clean })
}
