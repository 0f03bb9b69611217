// Which command lines are refused, and which value is used if an option is repeated.
import server/scenarios { write_file }
import /src/main { expect_refusal, output_of, with_help, with_tool }

const too_many_files = with_help("--max-sample: must be at most 1,000,000")

const closing_range = "--close: for this plan, a number must be from"

test "terms that make no plan are refused" with scenarios {
  with_tool(() => {
    expect_refusal("--max-sample 0", with_help("--max-sample: must be at least 1"))
    expect_refusal("--max-sample -{"9".repeat(30)}", with_help("--max-sample: must be at least 1"))
    expect_refusal("--max-sample {Int.max_value()}", too_many_files)
    expect_refusal("--max-sample many", with_help("--max-sample has to be an integer"))
    expect_refusal("--acceptable 8%", with_help("--acceptable must be below --unacceptable"))
    expect_refusal("--reject-risk 90%", with_help("the two risks must add up to under 100%"))
    expect_refusal(
      "--acceptable 0.5",
      with_help(
        "--acceptable must be above 0% and below 100%, with a % sign and at most 6 decimals"
      ),
    )
  })
}

test "a huge maximum is refused, and doesn't crash" with scenarios {
  with_tool(() => expect_refusal("--max-sample {each(99_999_999_999, 1_000_001)}", too_many_files))
}

test "any maximum above a million is refused, however long" (excess: u32, more_digits: List<u8>)
    with scenarios {
  with_tool(() => {
    digits = more_digits.map(digit => "{digit % 10}").join("")
    expect_refusal("--max-sample {1_000_001 + Int(excess)}{digits}", too_many_files)
    expect_refusal("--max-sample {Int.max_value()}{digits}", too_many_files)
  })
}

test "a closing number outside the plan's range is refused with that range" with scenarios {
  with_tool(() => {
    huge = "9".repeat(30)
    for number in ["3", "9", "0", "-1", "{Int.max_value()}", huge, "-{huge}"] {
      expect_refusal("--close {number} --svg chart.svg", with_help("{closing_range} 4 to 8"))
    }

    expect_refusal("--max-sample 2 --close 2 --svg -", with_help("{closing_range} 0 to 1"))
    expect_refusal("--max-sample 30000 --close 2", with_help("{closing_range} 1,306 to 1,309"))
  })
}

test "--close refuses any word but auto" with scenarios {
  with_tool(() => {
    for word in ["Auto", "automatic", "five", "5.0", "5%", ""] {
      expect_refusal("--close={word}", with_help("--close has to be a whole number or auto"))
    }
  })
}

test "the last closing number is used" with scenarios {
  with_tool(() => {
    number = each(4, 8)
    expect output_of("--close 3 --close {number}").contains("at most {number} errors")
    expect output_of("--close auto --close {number}") == output_of("--close {number}")
    expect output_of("--close {number} --close auto") == output_of("--close 5")
  })
}

test "results can't come from both an option and a file" with scenarios {
  with_tool(() => {
    write_file("log", "ok\nok\nerror\nok\n")
    expect_refusal(
      "--results . --results-file log",
      with_help("give --results or --results-file, not both"),
    )
  })
}

test "a column needs a results file" with scenarios {
  with_tool(() => {
    expect_refusal(
      "{each("", "--results ..x")} --column Result",
      with_help("--column needs --results-file"),
    )
  })
}
