// These tests run the real main on a simulated machine.
import server/scenarios { CommandResult, run_command }

const usual_plan =
  "--acceptable 2% --unacceptable 8% --reject-risk 5% --accept-risk 10%" + " --max-sample 150"

fn with_tool(scene: fn()) { scenarios.run(main, autostart: false, scene) }

test "the limits are printed a row for each change" with scenarios {
  with_tool(() => {
    expect run_command("{usual_plan} --max-sample 47").stdout.ends_with("""
      Limits on the errors found (- means not yet possible)
        Files checked  Accept at or below  Reject at or above
               1 to 2                   -                   -
              3 to 23                   -                   3
             24 to 35                   -                   4
             36 to 46                   0                   4
                   47                   0                   5

      """)
  })
}

fn expect_refusal(options: Str, message: Str) {
  expect run_command("{usual_plan} {options}")
    == CommandResult { exit_code: 2, stderr: "when-to-stop: {message} (see --help)\n" }
}

test "terms that make no plan are refused" with scenarios {
  with_tool(() => {
    expect_refusal("--max-sample 0", "--max-sample: must be at least 1")
    expect_refusal("--acceptable 8%", "--acceptable must be below --unacceptable")
    expect_refusal("--reject-risk 90%", "the two risks must add up to under 100%")
    expect_refusal(
      "--acceptable 0.5",
      "--acceptable must be above 0% and below 100%, with a % sign and at most 6 decimals",
    )
  })
}
