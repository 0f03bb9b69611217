expect read_results("").is_empty()
expect read_results("..X.") == [:clean, :clean, :error, :clean]

expect read_results("\u{feff}OK, Error\r\n\r\n# Tuesday: x\r\nclean\tx # unsigned")
  == [:clean, :error, :clean, :error]

test "a comment ends with its line, however that ends" {
  end = each("\n", "\r\n", "\r")
  expect read_results("# Monday{end}xxx{end}") == [:error, :error, :error]
  expect read_results("ok # Monday{end}oops") fails UnknownResult { line: 2, word: "oops" }
}

test "a comment ends at Unicode's line separator" {
  expect read_results("# Monday\u{2028}xxx\n") == [:error, :error, :error]
}

test "a word that isn't a result is refused, and never skipped" {
  word = each("0", "1", "okay", "..o.", "errors", "…")
  expect read_results("ok\nok {word} ok") fails UnknownResult { line: 2, word }
}

test "results read back in any spelling" (files: List<(Finding, Bool)>) {
  var text = ""
  for (finding, is_word) in files {
    text.add(match finding {
      :clean => if is_word { " ok," } else { "." }
      :error => if is_word { "\nerror\n" } else { "x" }
    })
  }

  expect read_results(text) == files.map(file => file.0)
}
