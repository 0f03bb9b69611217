expect read_results("").is_empty()
expect read_results("..X.") == [:clean, :clean, :error, :clean]

expect read_results("\u{feff}OK, Error\r\n\r\n# Tuesday: x\r\nclean\tx # unsigned")
  == [:clean, :error, :clean, :error]

expect read_results("# Monday: see #12,,x\nok,x,ok,,,\n,,,\n\n#\n.x# unsigned\nok, # done\n")
  == [:clean, :error, :clean, :clean, :error, :clean]

// These are all of the mandatory breaks in Unicode's line breaking algorithm, UAX #14.
table LineEnd         | text: Str {
  lf                  | "\n"
  cr                  | "\r"
  cr_lf               | "\r\n"
  vertical_tab        | "\u{b}"
  form_feed           | "\u{c}"
  next_line           | "\u{85}"
  line_separator      | "\u{2028}"
  paragraph_separator | "\u{2029}"
}

test "a comment ends with its line, however that ends" {
  end = each(LineEnd.all).text
  expect read_results("# Monday{end}xxx{end}") == [:error, :error, :error]
  expect read_results("ok # Monday{end}oops") fails BadLine { line: 2, mistake: :unknown("oops") }
}

test "a comment hides the rest of its line, and no more" (lines: List<(Finding, Text?, LineEnd)>) {
  var text = ""
  for (finding, comment, end) in lines {
    text.add(finding.name)
    if comment is some(remark) {
      text.add(" # x")
      for letter in remark.chars {
        if LineEnd.all.all(other => other.text != "{letter}") { text.push_char(letter) }
      }
    }

    text.add(end.text)
  }

  expect read_results(text) == lines.map(line => line.0)
}

test "a word that isn't a result is refused, and never skipped" {
  word = each("0", "1", "okay", "..o.", "errors", "…")
  expect read_results("ok\nok {word} ok") fails BadLine { line: 2, mistake: :unknown(word) }
}

test "results read back in any spelling" (files: List<(Finding, Bool)>) {
  var text = ""
  for (finding, is_word) in files {
    text.add(match finding {
      :clean => if is_word { " ok," } else { "." }
      :error => if is_word { "\nerror\n" } else { "x" }
    })
  }

  expect read_results(text) == files.map(file => file.0)
}

const spreadsheet_errors: List<Text> = [
  "#N/A", "#REF!", "#DIV/0!", "#VALUE!", "#NAME?", "#NUM!", "#NULL!", "#¡REF!", "##", "########",
]

test "a spreadsheet's error value is refused, wherever it is" {
  before = each("", "ok,", "ok\t", "ok ", "ok")
  after = each("", ",x", "\tx", " x", " # unsigned", "\r\nx")
  text = "ok\n{before}{each(spreadsheet_errors)}{after}"
  expect read_results(text) fails BadLine { line: 2, mistake: :unknown(_) }
}

// Goes a character at a time, with no lines or words. It's none if the text should be refused.
fn model_results(text: Str) -> List<Finding>? {
  var found = List<Finding>(), in_comment = false, is_cell_blank = true, has_gap = false
  for at, mark in text.bytes {
    match mark {
      '\n' => {
        in_comment = false
        is_cell_blank = true
        has_gap = false
      }
      _ if in_comment => {}
      '#' if text.get(at + 1) is none | some(' ' | '\n') => in_comment = true
      ' ' | '\t' => {}
      ',' => {
        if is_cell_blank { has_gap = true }
        is_cell_blank = true
      }
      '.' | 'x' if not has_gap => {
        found.push(if mark == 'x' { :error } else { :clean })
        is_cell_blank = false
      }
      else => return none
    }
  }

  found
}

// Tries the text, and every way of adding up to `room` more characters.
fn expect_model_results(text: Str, room: Int) {
  found: List<Finding>? = read_results(text) catch _ { none }
  expect (text, found) == (text, model_results(text))
  if room == 0 { return }
  for mark in ".x?#, \t\n".chars { expect_model_results("{text}{mark}", room - 1) }
}

test "every short text is read in full and in place, or refused" { expect_model_results("", 6) }
