# When to Stop Checking

`when-to-stop` is for a reviewer who checks a batch of paperwork one file at a time. You give it the
error rates that should pass and fail, the risks that you can tolerate, and your results so far. It
tells you whether to accept the batch, reject it or keep checking, by Wald's sequential test. It also
says how much checking your plan usually takes, and can draw all of that as a chart.

![A staircase of errors between the accept and reject lines, above panels for the chance of acceptance and the workload](example/chart.svg)

## Reviewing a batch

Suppose that a batch should pass if 2% of its files have errors, and fail if 8% do. You can tolerate
a 5% risk of rejecting a good batch and a 10% risk of accepting a bad one, and you'll check at most
150 files. The results of the first 61 are in example/results.txt, with a `.` for each clean file and
an `x` for each error. Build the program and run it, from this folder:

    stet build -o tmp/when-to-stop
    tmp/when-to-stop --acceptable 2% --unacceptable 8% --reject-risk 5% --accept-risk 10% \
      --max-sample 150 --results-file example/results.txt --svg tmp/chart.svg

That saves the chart above, and prints a report that begins like this:

    No verdict yet: 3 errors in 61 files
      44 more clean files would accept the batch, at file 105.

    The plan
      Acceptable error rate:    2% (risk of rejecting: 5%)
      Unacceptable error rate:  8% (risk of accepting: 10%)
      Maximum sample:           150 files

    What to expect of a whole review
      True error rate    Accept  Reject  No verdict  Average files  9 in 10 end by
      acceptable, 2%      92.2%    3.0%        4.8%           60.0             105
      borderline, 4.36%   49.2%   34.0%       16.8%           77.2             150
      unacceptable, 8%     9.4%   86.7%        3.8%           52.5             108

    Limits on the errors found (- means not yet possible)
      Files checked  Accept at or below  Reject at or above
      1 to 2                          -                   -
      3 to 23                         -                   3
      24 to 35                        -                   4
      36 to 46                        0                   4
      47 to 58                        0                   5
      ...

### What the report means

The first line is the verdict. It comes at the first file where your errors reach a limit, and later
results never change it.

- **Stop and accept** means that the errors are few enough to pass the batch.
- **Stop and reject** means that there are enough errors to fail it.
- **No verdict yet** means that you should check more files, add their results and run it again. The
  next line says how many clean files would accept the batch. If none would, it says that the batch
  can't be accepted within the maximum sample, or that it can't be accepted or rejected.
- **Stop with no verdict** means that you've checked the maximum sample without reaching a limit. A
  [closing rule](#deciding-every-review) prevents that.

"What to expect" shows how your plan treats a good batch, a bad one and one in between: how likely
each ending is, and how many files it takes. The last table lets you follow the plan by hand. After
40 files, for example, you accept with no errors, reject with 4, and otherwise go on.

The test assumes that you pick the files at random, from a batch that's much larger than the sample.

### The options

| Option | Meaning |
|-|-|
| `--acceptable`, `--unacceptable` | The error rate that should pass, and the higher one that should fail |
| `--reject-risk` | The tolerable chance of rejecting a batch at the acceptable rate (alpha) |
| `--accept-risk` | The tolerable chance of accepting a batch at the unacceptable rate (beta) |
| `--max-sample` | The most files to check, up to 1,000,000 |
| `--results ..x.` or `--results-file FILE` | The [results so far](#writing-your-results), if any. Repeat the option to add more, in order. `-` is standard input |
| `--column NAME` | Reads each results file as a [CSV sheet](#reading-a-sheet), and takes the results from this column |
| `--close N` or `--close auto` | Adds a [closing rule](#deciding-every-review), which decides every review |
| `--svg FILE` | [Saves the chart](#saving-the-chart). `-` prints it in place of the report |

The rates, the risks and the maximum are required. Rates and risks need a % sign, and may have six
decimals. The two risks must add up to under 100%.

The program exits with 0 whatever the verdict is, with 2 if it refuses your input, and with 1 if it
can't write its output.

A maximum of a million files usually takes under a second. If the rates are so close that reviews
really run that long, it takes from seconds to many minutes. A million files need 40 to 280 MB of
memory, and the program exits with 102 if it can't get that much.

## Writing your results

Write the results in the order that you checked the files. A clean file is `.`, `ok` or `clean`, and
an error is `x` or `error`. Spaces, commas and lines separate words, and the marks `.` and `x` may
also run together, as in `..x.`. **Every `.` in a run of marks is a clean file,** so don't use one as
punctuation: `x.` is two files, and `...` is three.

A `#` starts a comment if a space (not a tab) or the end of the line comes straight after it. Any
other `#` is part of its word, so `#N/A` and `#Monday` are refused, like any word that isn't a result.

Commas divide a line into cells. A blank cell is refused as a missing result if a result follows it
on the same line, as in `ok,,x` or `,ok`. **A gap that's shown only by a blank line, by tabs or by a
line's last commas can't be noticed,** and the next result takes its place.

A results file that's given twice is refused, whether by any name, by a link, or as `-` with `< FILE`.
So is `-` given twice. A copy of a file, even one that comes through a pipe, counts as another file.

## Saving the chart

`--svg FILE` replaces any file of that name. **A refused run leaves an earlier chart in place,** so
after a refusal, the chart may show a verdict that's out of date.

The run is refused if your results are read from the chart's file, whether by any name, by a link, or
as standard input, however that was opened and however much of it was read before. There are two ways
to lose your results that the program doesn't catch:

- **A pipe's results can't be traced to a file,** so
  `cat monday.txt | when-to-stop … --results-file - --svg monday.txt` does replace monday.txt.
- **Where the shell sends what's printed isn't checked.** `--svg -` only prints the chart, so
  `--svg - > monday.txt` replaces monday.txt too.

## Reading a sheet

If you keep a row for each file in the sample, save the sheet as CSV, like example/sample.csv:

    File,Result,Note
    L-1041,ok,
    L-1187,x,"Unsigned, undated"
    L-1203,,

Then name the column that holds the results:

    tmp/when-to-stop --acceptable 2% --unacceptable 8% --reject-risk 5% --accept-risk 10% \
      --max-sample 150 --column Result --results-file example/sample.csv

The report begins:

    No verdict yet: 1 error in 2 files
      57 more clean files would accept the batch, at file 59.

Each sheet's first row holds its headings, and just one of them must match the name, ignoring
capitals in A to Z and spaces at either end. Each cell below it holds one result (`.`, `ok`, `clean`,
`x` or `error`), or is blank if its file is still to be checked. Other text there is refused by its
row number, with the headings as row 1.

Save the sheet with commas between its cells, and as UTF-8. A sheet that's saved with semicolons or as
UTF-16 is refused, and the message only says that no column has the heading. If a UTF-16 sheet's rows
end in CR LF, as they usually do on Windows, it says instead that a CR isn't followed by an LF.

**Check the files in order.** A blank cell is refused as a missing result if a result follows it, in
its own sheet or a later one, since that result would take its place. That's so even after the
verdict.

A row with more or fewer cells than there are headings is refused, even if the extra or missing ones
are blank. A wholly blank line is a blank cell in a sheet of one column. **In a wider sheet it's
skipped,** so don't let one stand for a file that's still to be checked.

### Notes and quotes

The other columns may hold any text, and a sheet has no comments. Rows end in LF or CR LF. A cell in
double quotes may hold commas, line ends and doubled quotes. More text after the closing quote is
refused if the quoted part holds any of those, as in `"Smith, J" signed it`, since that's how a
missing quote looks. `5" binder` and `"Unsigned" it says` are read as they're written.

**Don't type `"` as a ditto mark.** In CSV, two of them make one cell of the rows between. So in any
column, a quoted cell that holds a line end is refused if its opening quote is followed, spaces
aside, by a comma or the line's end. The message names the row where it opens. Other notes of several
lines are read, so **other pairs of stray quotes can still join rows** without warning, as a note of
`"Unsigned` does with a later one of `5"`.

## Deciding every review

Under the plan above, one borderline batch in six ends with no verdict, because its errors stay
between Wald's two lines in the chart. With `--close N`, such a review is accepted if it has at most N
errors at the maximum, and is otherwise rejected. It stops sooner once that verdict is certain.

    tmp/when-to-stop --acceptable 2% --unacceptable 8% --reject-risk 5% --accept-risk 10% \
      --max-sample 150 --close auto --results-file example/results.txt

The report then has:

      Closing rule:             accept with at most 5 errors, otherwise reject

    What to expect of a whole review
      True error rate    Accept  Reject  No verdict  Average files  9 in 10 end by
      acceptable, 2%      94.2%    5.8%        0.0%           59.2             105
      borderline, 4.36%   52.1%   47.9%        0.0%           72.4             128
      unacceptable, 8%     9.7%   90.3%        0.0%           50.2             100
      Warning: The real risk of rejecting an acceptable batch is 5.8%, above the 5% asked for.
      The smallest maximum sample that keeps both risks, with --close auto, is 161 files.

N runs from Wald's accept limit at the maximum (or 0) to one below his reject limit there (or one
below the maximum), which here is 4 to 8. `auto` takes the largest that keeps the real risk of
accepting within the one that you asked for, or else the smallest. If either risk isn't kept, the
report names the smallest maximum up to 10,000 that keeps both, or says that none does. A larger
maximum than that one needn't keep both.

The limits, the forecasts and the chart all follow the closing rule. The chart's boundaries are
dashed where it takes over, and a verdict that's short of Wald's line says "under the closing rule".

## What's proved, and what's only tested

A proof covers every input, and a test covers only the inputs that it tries. The proofs here are about
counts, limits and verdicts. Reading your options and results, and turning the answers into the
report's words and the chart's pixels, are only tested. The proofs don't rule out a crash, or running
out of memory.

### Proved

These hold for any plan and any results:

- The verdict comes at the first limit that's reached, and later results never change it.
- The number of clean files that you're told would accept the batch does accept it, and no results
  accept it sooner. If you're told that it can't be accepted, no results accept it.
- You're told that an unfinished review can't be accepted or rejected exactly when no further
  results could do either.
- Turning a clean file into an error never gains an acceptance or avoids a rejection.
- No batch is rejected without an error, or accepted without a file being checked.
- No count both accepts and rejects, and checking another file never lowers a limit.

These hold for any allowed closing number and any results:

- Every review has a verdict by the maximum sample, and it's the one that checking on to Wald's
  limits or the maximum would give. So a verdict of Wald's is never reversed.
- It comes at the first file where it's certain: until then, clean files would accept the batch and
  errors would reject it. No review is longer than it would be with no closing rule.

These are proved too:

- With no closing rule, the limits and the verdict are Wald's for your rates and risks, even for a
  count that's exactly on a line. **This supposes one thing that's only tested:** that a
  floating-point sum of logarithms puts a count on the right side of a line whenever it isn't too
  close to call. The exact arithmetic for the close calls is proved.
- The forecasts for the acceptable, borderline and unacceptable rates use the same plan as the
  verdict, each at its own rate. All of their arithmetic is only tested.
- Grouping files into the report's rows and the chart's marks skips no file and changes no limit,
  and a limit is left blank only if no count can reach it.
- The staircase runs from zero to the review's last count, through just the counts that the review
  had, and reaches no limit without a verdict.
- The chart covers enough files for the whole staircase, the way to acceptance, and a limit for each
  verdict that the plan can give.
- With `--column`, a row stands for a file only if it has as many cells as there are headings. The
  cells that are read count as one file each, in order, and a result is refused for a gap exactly
  when a blank cell was read before it. Dividing a sheet into rows and cells is only tested, and so
  is that every row is read or refused, in order and from the right column.

### Only tested

- The sum of logarithms gives the same limits as exact fractions do, in plans of up to 5,000 files
  and for counts that only just miss a line.
- The printed limits agree with the drawn boundaries at every step. The drawn staircase ends at the
  reported count, and meets a line only for a verdict. Both are tested for up to 3,000 files. To the
  eye, a near miss can look like a touch, so go by the headline.
- The chances, the workload and their curves agree with slower ways of working them out. The
  borderline rate and the warnings are only tested too.
- `--close auto` misses no larger number, and no smaller maximum would do than the one that's named.
  The first is tested for maximums of up to 3,000, and the second for those of up to 210.
- Without `--column`, every result outside a comment is read in order, or the input is refused.
- A properly quoted sheet gives the same report and chart as its column's results, whatever the other
  columns say, unless it's refused by the rule for ditto marks.
- One slip in a typed sheet, such as a comma or a quote too many or too few, loses no result, and
  neither do ditto marks. **Two slips can still hide a result,** such as stray quotes that join rows,
  or a comma too many and one too few in the same row.
- No results file is counted twice. The chart isn't saved over a file that results are read from, and
  checking for this uses up none of them.
- The two notes in each of the chart's lower panels are clear of each other, inside it and near their
  dots, if they're shown in Helvetica or Arial.

### Checked on every run

The program checks that the rates, the risks and the maximum are in range, that the acceptable rate is
the lower one, and that the risks add up to under 100%. It only says that a maximum keeps both risks
once it has run that plan with `--close auto` and found no warning.

## Changing the program

Start at src/main.stet, and read NOTES.md for the rules that a change has to keep. A module's tests
are beside it, src/command/ tests the whole command by subject, and the scripts in test/ try the built
program on real files, pipes and a million results. `stet prove --thorough` runs the proofs, and
`stet test --thorough --scripts` runs all of the tests.
