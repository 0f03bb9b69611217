// Whole reports for short plans, word for word.
import server/scenarios
import /src/main { output_of, with_tool }

test "a sample that's used up between the lines has no verdict" with scenarios {
  with_tool(() => {
    terms = "--acceptable 10% --unacceptable 40% --reject-risk 10% --accept-risk 10%"
    expect output_of("{terms} --max-sample 12 --results ..x....x....x") == """
      Stop with no verdict: 2 errors in 12 files
        The maximum sample was used up before either boundary was reached.
        Not counted: 1 later result.

      The plan
        Acceptable error rate:    10% (risk of rejecting: 10%)
        Unacceptable error rate:  40% (risk of accepting: 10%)
        Maximum sample:           12 files

      What to expect of a whole review
        True error rate    Accept  Reject  No verdict  Average files  9 in 10 end by
        acceptable, 10%     76.4%    5.5%       18.1%            8.0              12
        borderline, 22.6%   35.0%   34.2%       30.8%            8.5              12
        unacceptable, 40%    7.1%   80.1%       12.8%            6.5              12
        Warning: Many reviews will end with no verdict. A larger maximum sample would help.

      Limits on the errors found (- means not yet possible)
        Files checked  Accept at or below  Reject at or above
        1                               -                   -
        2 to 3                          -                   2
        4 to 5                          -                   3
        6 to 7                          0                   3
        8 to 9                          0                   4
        10 to 12                        1                   4

      """
  })
}

test "errors after an acceptance aren't counted" with scenarios {
  with_tool(() => {
    terms = "--acceptable 2% --unacceptable 8% --reject-risk 5% --accept-risk 10%"
    expect output_of("{terms} --max-sample 60 --results ....................................xxxxxx")
      == """
        Stop and accept: 0 errors in 36 files
          File 36 reached the accept limit of 0.
          Not counted: 6 later results.

        The plan
          Acceptable error rate:    2% (risk of rejecting: 5%)
          Unacceptable error rate:  8% (risk of accepting: 10%)
          Maximum sample:           60 files

        What to expect of a whole review
          True error rate    Accept  Reject  No verdict  Average files  9 in 10 end by
          acceptable, 2%      70.6%    2.1%       27.3%           47.5              60
          borderline, 4.36%   31.9%   18.7%       49.4%           49.9              60
          unacceptable, 8%     7.3%   60.8%       32.0%           40.6              60
          Warning: Many reviews will end with no verdict. A larger maximum sample would help.

        Limits on the errors found (- means not yet possible)
          Files checked  Accept at or below  Reject at or above
          1 to 2                          -                   -
          3 to 23                         -                   3
          24 to 35                        -                   4
          36 to 46                        0                   4
          47 to 58                        0                   5
          59 to 60                        1                   5

        """
  })
}

test "a count that's exactly on the reject line rejects" with scenarios {
  with_tool(() => {
    terms = "--acceptable 10% --unacceptable 30% --reject-risk 10% --accept-risk 10%"
    expect output_of("{terms} --max-sample 8 --results xx.") == """
      Stop and reject: 2 errors in 2 files
        File 2 reached the reject limit of 2.
        Not counted: 1 later result.

      The plan
        Acceptable error rate:    10% (risk of rejecting: 10%)
        Unacceptable error rate:  30% (risk of accepting: 10%)
        Maximum sample:           8 files

      What to expect of a whole review
        True error rate    Accept  Reject  No verdict  Average files  9 in 10 end by
        acceptable, 10%      0.0%    3.2%       96.8%            7.9               8
        borderline, 18.6%    0.0%   13.7%       86.3%            7.6               8
        unacceptable, 30%    0.0%   36.8%       63.2%            6.9               8
        Warning: Many reviews will end with no verdict. A larger maximum sample would help.

      Limits on the errors found (- means not yet possible)
        Files checked  Accept at or below  Reject at or above
        1                               -                   -
        2                               -                   2
        3 to 7                          -                   3
        8                               -                   4

      """
  })
}

test "a count that's exactly on the accept line accepts, even at the last file" with scenarios {
  with_tool(() => {
    terms = "--acceptable 20% --unacceptable 60% --reject-risk 20% --accept-risk 20%"
    expect output_of("{terms} --max-sample 2 --results ..") == """
      Stop and accept: 0 errors in 2 files
        File 2 reached the accept limit of 0.

      The plan
        Acceptable error rate:    20% (risk of rejecting: 20%)
        Unacceptable error rate:  60% (risk of accepting: 20%)
        Maximum sample:           2 files

      What to expect of a whole review
        True error rate    Accept  Reject  No verdict  Average files  9 in 10 end by
        acceptable, 20%     64.0%    4.0%       32.0%            2.0               2
        borderline, 38.7%   37.6%   15.0%       47.4%            2.0               2
        unacceptable, 60%   16.0%   36.0%       48.0%            2.0               2
        Warning: Many reviews will end with no verdict. A larger maximum sample would help.

      Limits on the errors found (- means not yet possible)
        Files checked  Accept at or below  Reject at or above
        1                               -                   -
        2                               0                   2

      """
  })
}

test "a plan whose first file decides can break a risk, and the report warns of it" with scenarios {
  with_tool(() => {
    terms = "--acceptable 30% --unacceptable 95% --reject-risk 25% --accept-risk 30%"
    expect output_of("{terms} --max-sample 6") == """
      No verdict yet: 0 errors in 0 files
        1 more clean file would accept the batch, at file 1.

      The plan
        Acceptable error rate:    30% (risk of rejecting: 25%)
        Unacceptable error rate:  95% (risk of accepting: 30%)
        Maximum sample:           6 files

      What to expect of a whole review
        True error rate    Accept  Reject  No verdict  Average files  9 in 10 end by
        acceptable, 30%     70.0%   30.0%        0.0%            1.0               1
        borderline, 69.6%   30.4%   69.6%        0.0%            1.0               1
        unacceptable, 95%    5.0%   95.0%        0.0%            1.0               1
        Warning: The real risk of rejecting an acceptable batch is 30.0%, above the 25% asked for.

      Limits on the errors found (- means not yet possible)
        Files checked  Accept at or below  Reject at or above
        1                               0                   1
        2                               1                   2
        3                               1                   3
        4                               2                   4
        5                               3                   4
        6                               3                   5

      """
  })
}
