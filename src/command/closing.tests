// What a closing rule does to the report and the chart.
import server/scenarios
import /src/main { output_of, with_tool }

// Every twentieth file has an error, and then the rest are clean.
fn borderline_marks(errors: Int, clean: Int) -> Text {
  (".".repeat(19) + "x").repeat(errors) + ".".repeat(clean)
}

test "a closing number accepts once the last files can't matter" with scenarios {
  with_tool(() => {
    expect output_of("--close 6 --results {borderline_marks(5, 49)}x") == """
      Stop and accept: 5 errors in 149 files
        File 149 reached the accept limit of 5, under the closing rule.
        Not counted: 1 later result.

      The plan
        Acceptable error rate:    2% (risk of rejecting: 5%)
        Unacceptable error rate:  8% (risk of accepting: 10%)
        Maximum sample:           150 files
        Closing rule:             accept with at most 6 errors, otherwise reject

      What to expect of a whole review
        True error rate    Accept  Reject  No verdict  Average files  9 in 10 end by
        acceptable, 2%      96.0%    4.0%        0.0%           59.8             105
        borderline, 4.36%   58.0%   42.0%        0.0%           75.8             146
        unacceptable, 8%    10.5%   89.5%        0.0%           51.7             108
        Warning: The real risk of accepting an unacceptable batch is 10.5%, above the 10% asked for.
        The smallest maximum sample that keeps both risks, with --close auto, is 161 files.

      Limits on the errors found (- means not yet possible)
        Files checked  Accept at or below  Reject at or above
        1 to 2                          -                   -
        3 to 23                         -                   3
        24 to 35                        -                   4
        36 to 46                        0                   4
        47 to 58                        0                   5
        59 to 68                        1                   5
        69 to 81                        1                   6
        82 to 91                        2                   6
        92 to 104                       2                   7
        105 to 127                      3                   7
        128 to 148                      4                   7
        149                             5                   7
        150                             6                   7

      """
  })
}

test "a closing rule rejects as soon as there are too many errors" with scenarios {
  with_tool(() => {
    expect output_of("--max-sample 60 --close auto --results ...x....x...") == """
      Stop and reject: 2 errors in 9 files
        File 9 reached the reject limit of 2, under the closing rule.
        Not counted: 3 later results.

      The plan
        Acceptable error rate:    2% (risk of rejecting: 5%)
        Unacceptable error rate:  8% (risk of accepting: 10%)
        Maximum sample:           60 files
        Closing rule:             accept with at most 1 error, otherwise reject

      What to expect of a whole review
        True error rate    Accept  Reject  No verdict  Average files  9 in 10 end by
        acceptable, 2%      70.6%   29.4%        0.0%           40.5              59
        borderline, 4.36%   31.9%   68.1%        0.0%           33.9              59
        unacceptable, 8%     7.3%   92.7%        0.0%           23.5              42
        Warning: The real risk of rejecting an acceptable batch is 29.4%, above the 5% asked for.
        The smallest maximum sample that keeps both risks, with --close auto, is 161 files.

      Limits on the errors found (- means not yet possible)
        Files checked  Accept at or below  Reject at or above
        1                               -                   -
        2 to 35                         -                   2
        36 to 58                        0                   2
        59 to 60                        1                   2

      """
  })
}

test "the chart says when a verdict is the closing rule's" with scenarios {
  with_tool(() => {
    expect output_of("--close 6 --results {borderline_marks(5, 49)} --svg -")
      .contains(">File 149 reached the accept limit of 5, under the closing rule.</text>")
  })
}

test "auto gives no warning at a maximum that keeps both risks" with scenarios {
  with_tool(() => {
    expect output_of("--max-sample 161 --close auto --results {borderline_marks(6, 10)}") == """
      No verdict yet: 6 errors in 130 files
        31 more clean files would accept the batch, at file 161.

      The plan
        Acceptable error rate:    2% (risk of rejecting: 5%)
        Unacceptable error rate:  8% (risk of accepting: 10%)
        Maximum sample:           161 files
        Closing rule:             accept with at most 6 errors, otherwise reject

      What to expect of a whole review
        True error rate    Accept  Reject  No verdict  Average files  9 in 10 end by
        acceptable, 2%      95.7%    4.3%        0.0%           60.1             105
        borderline, 4.36%   55.7%   44.3%        0.0%           76.4             146
        unacceptable, 8%    10.0%   90.0%        0.0%           51.8             108

      Limits on the errors found (- means not yet possible)
        Files checked  Accept at or below  Reject at or above
        1 to 2                          -                   -
        3 to 23                         -                   3
        24 to 35                        -                   4
        36 to 46                        0                   4
        47 to 58                        0                   5
        59 to 68                        1                   5
        69 to 81                        1                   6
        82 to 91                        2                   6
        92 to 104                       2                   7
        105 to 127                      3                   7
        128 to 150                      4                   7
        151 to 160                      5                   7
        161                             6                   7

      """
  })
}

test "auto can lose the risk of rejecting, and the report says what would do" with scenarios {
  with_tool(() => {
    expect output_of("--close auto --results {borderline_marks(5, 50)}") == """
      Stop and accept: 5 errors in 150 files
        File 150 reached the accept limit of 5, under the closing rule.

      The plan
        Acceptable error rate:    2% (risk of rejecting: 5%)
        Unacceptable error rate:  8% (risk of accepting: 10%)
        Maximum sample:           150 files
        Closing rule:             accept with at most 5 errors, otherwise reject

      What to expect of a whole review
        True error rate    Accept  Reject  No verdict  Average files  9 in 10 end by
        acceptable, 2%      94.2%    5.8%        0.0%           59.2             105
        borderline, 4.36%   52.1%   47.9%        0.0%           72.4             128
        unacceptable, 8%     9.7%   90.3%        0.0%           50.2             100
        Warning: The real risk of rejecting an acceptable batch is 5.8%, above the 5% asked for.
        The smallest maximum sample that keeps both risks, with --close auto, is 161 files.

      Limits on the errors found (- means not yet possible)
        Files checked  Accept at or below  Reject at or above
        1 to 2                          -                   -
        3 to 23                         -                   3
        24 to 35                        -                   4
        36 to 46                        0                   4
        47 to 58                        0                   5
        59 to 68                        1                   5
        69 to 81                        1                   6
        82 to 104                       2                   6
        105 to 127                      3                   6
        128 to 149                      4                   6
        150                             5                   6

      """
  })
}

test "the maximum that would do can be below the one given" with scenarios {
  with_tool(() => {
    plan = "--acceptable 1% --unacceptable 5% --max-sample 300"
    expect output_of("{plan} --close auto --results xx") == """
      Stop and reject: 2 errors in 2 files
        File 2 reached the reject limit of 2.

      The plan
        Acceptable error rate:    1% (risk of rejecting: 5%)
        Unacceptable error rate:  5% (risk of accepting: 10%)
        Maximum sample:           300 files
        Closing rule:             accept with at most 6 errors, otherwise reject

      What to expect of a whole review
        True error rate   Accept  Reject  No verdict  Average files  9 in 10 end by
        acceptable, 1%     96.7%    3.3%        0.0%           84.5             135
        borderline, 2.5%   57.5%   42.5%        0.0%          110.5             221
        unacceptable, 5%   10.0%   90.0%        0.0%           70.2             143
        Warning: The real risk of accepting an unacceptable batch is 10.010%, above the 10% asked for.
        The smallest maximum sample that keeps both risks, with --close auto, is 206 files.

      Limits on the errors found (- means not yet possible)
        Files checked  Accept at or below  Reject at or above
        1                               -                   -
        2 to 9                          -                   2
        10 to 49                        -                   3
        50 to 54                        -                   4
        55 to 90                        0                   4
        91 to 94                        0                   5
        95 to 130                       1                   5
        131 to 134                      1                   6
        135 to 170                      2                   6
        171 to 174                      2                   7
        175 to 214                      3                   7
        215 to 254                      4                   7
        255 to 294                      5                   7
        295 to 300                      6                   7

      """
  })
}

test "the report says when no maximum would do" with scenarios {
  with_tool(() => {
    plan = "--unacceptable 2.1% --max-sample 20"
    expect output_of("{plan} --close auto --results {".".repeat(19)}") == """
      No verdict yet: 0 errors in 19 files
        1 more clean file would accept the batch, at file 20.

      The plan
        Acceptable error rate:    2% (risk of rejecting: 5%)
        Unacceptable error rate:  2.1% (risk of accepting: 10%)
        Maximum sample:           20 files
        Closing rule:             accept with at most 0 errors, otherwise reject

      What to expect of a whole review
        True error rate     Accept  Reject  No verdict  Average files  9 in 10 end by
        acceptable, 2%       66.8%   33.2%        0.0%           16.6              20
        borderline, 2.05%    66.1%   33.9%        0.0%           16.5              20
        unacceptable, 2.1%   65.4%   34.6%        0.0%           16.5              20
        Warning: The real risk of rejecting an acceptable batch is 33.2%, above the 5% asked for.
        Warning: The real risk of accepting an unacceptable batch is 65.4%, above the 10% asked for.
        No maximum sample up to 10,000 files keeps both risks.

      Limits on the errors found (- means not yet possible)
        Files checked  Accept at or below  Reject at or above
        1 to 19                         -                   1
        20                              0                   1

      """
  })
}
