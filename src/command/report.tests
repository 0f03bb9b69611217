// What the report says, section by section, for a plan with no closing rule.
import server/scenarios { read_file }
import /src/main { output_of, verdict_of, with_tool }

test "each outcome is put in words" with scenarios {
  with_tool(() => {
    expect verdict_of("")
      == "No verdict yet: 0 errors in 0 files\n  36 more clean files would accept the batch, at file 36."
    expect verdict_of("--results {".".repeat(35)}")
      == "No verdict yet: 0 errors in 35 files\n  1 more clean file would accept the batch, at file 36."
    expect verdict_of("--results ..x --max-sample 58") == """
      No verdict yet: 1 error in 3 files
        The batch can't be accepted within the maximum sample of 58 files, even if the rest are clean.
      """
    expect verdict_of("--results {".".repeat(36)}xxxxxx") == """
      Stop and accept: 0 errors in 36 files
        File 36 reached the accept limit of 0.
        Not counted: 6 later results.
      """
    expect verdict_of("--results x.xx")
      == "Stop and reject: 3 errors in 4 files\n  File 4 reached the reject limit of 3."
    expect verdict_of("--results x.xx --max-sample 3") == """
      Stop with no verdict: 2 errors in 3 files
        The maximum sample was used up before either boundary was reached.
        Not counted: 1 later result.
      """
  })
}

test "a review that can reach neither boundary says so, and goes on to the maximum" with scenarios {
  with_tool(() => {
    no_verdict = "The batch can't be accepted or rejected within the maximum sample of 20 files, "
      + "whatever the rest show."
    expect verdict_of("--max-sample 20 --results {".".repeat(17)}") == """
      No verdict yet: 0 errors in 17 files
        The batch can't be accepted within the maximum sample of 20 files, even if the rest are clean.
      """
    expect verdict_of("--max-sample 20 --results {".".repeat(18)} --svg chart.svg")
      == "No verdict yet: 0 errors in 18 files\n  {no_verdict}"
    expect read_file("chart.svg") is some(svg) and svg.replace("&#39;", "'").count(no_verdict) == 2
    expect verdict_of("--max-sample 20 --results {".".repeat(18)}x")
      == "No verdict yet: 1 error in 19 files\n  {no_verdict}"
    expect verdict_of("--max-sample 20 --results {".".repeat(18)}xx")
      .starts_with("Stop with no verdict: 2 errors in 20 files")
    expect verdict_of("--max-sample 1").ends_with("sample of 1 file, whatever the rest show.")
  })
}

// The first and last rows were also worked out in exact fractions, by a separate program.
test "the report says what to expect, and warns of a short sample" with scenarios {
  with_tool(() => {
    expect output_of("").contains("""
      The plan
        Acceptable error rate:    2% (risk of rejecting: 5%)
        Unacceptable error rate:  8% (risk of accepting: 10%)
        Maximum sample:           150 files

      What to expect of a whole review
        True error rate    Accept  Reject  No verdict  Average files  9 in 10 end by
        acceptable, 2%      92.2%    3.0%        4.8%           60.0             105
        borderline, 4.36%   49.2%   34.0%       16.8%           77.2             150
        unacceptable, 8%     9.4%   86.7%        3.8%           52.5             108

      Limits
      """)
    expect output_of("--max-sample 100").contains("\n  Warning: Many reviews")
  })
}

// A separate program worked out all three rows in exact fractions.
test "the report is right for a plan that takes thousands of files" with scenarios {
  with_tool(() => {
    printed = output_of("--acceptable 0.5% --unacceptable 1% --max-sample 3000")
    expect printed.contains("""
      What to expect of a whole review
        True error rate     Accept  Reject  No verdict  Average files  9 in 10 end by
        acceptable, 0.5%     90.3%    3.7%        6.0%        1,260.6           2,526
        borderline, 0.722%   46.9%   32.9%       20.2%        1,681.6           3,000
        unacceptable, 1%      9.5%   83.6%        6.9%        1,266.6           2,648

      Limits
      """)
  })
}

test "the forecasts still run to the maximum once no verdict can come" with scenarios {
  with_tool(() => {
    printed = output_of("--max-sample 20 --results {".".repeat(each(17, 18))}")
    expect printed.contains("""
        acceptable, 2%       0.0%    0.7%       99.3%           20.0              20
        borderline, 4.36%    0.0%    5.4%       94.6%           19.7              20
        unacceptable, 8%     0.0%   21.2%       78.8%           18.8              20
      """)
  })
}

test "the limits are printed a row for each change" with scenarios {
  with_tool(() => {
    expect output_of("--max-sample 47").ends_with("""
      Limits on the errors found (- means not yet possible)
        Files checked  Accept at or below  Reject at or above
        1 to 2                          -                   -
        3 to 23                         -                   3
        24 to 35                        -                   4
        36 to 46                        0                   4
        47                              0                   5

      """)
  })
}
