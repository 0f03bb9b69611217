# Notes

## Open questions about the spec

- Should `--svg -` be refused when the shell sends standard output to a results file, as with
  `>> monday.txt` or `1<> monday.txt`? It isn't. Rule 18 is taken to be about saving the chart, and
  `-` only prints it, as the report is printed.

## Rules that must always hold

1. My verdict comes at the first boundary that my results reach, and later results never change it.
2. The limits that I'm given are Wald's, even when a count lands exactly on a line. A closing rule
   changes them only where its own verdict is already certain.
3. The printed limits agree with the drawn boundaries at every step.
4. If I'm told that so many more clean files will get the batch accepted, they will, and no fewer
   would. If I'm told that acceptance is out of reach, it is.
5. Finding an error never helps a batch, and a batch with no errors is never rejected.
6. The chances and the workload that I'm shown are those of the very plan that I follow, with its
   whole-number limits, its maximum sample and any closing rule.
7. I'm told that an unfinished review can't be accepted or rejected exactly when no further results
   could do either.
8. Every result that I write outside a comment is read, in its place, or my input is refused. A
   spreadsheet's error value, such as `#N/A`, never starts a comment.
9. With a closing rule, every review has a verdict by the maximum sample. It comes at the first file
   where it's certain, and is the one that I'd get by checking on to Wald's line or the maximum.
10. A closing rule never reverses a verdict that Wald's lines give the same results, and never makes
    a review longer.
11. If I'm told that a maximum sample keeps both risks, running it with `--close auto` gives no
    warning, and no smaller maximum would do.
12. A sheet that's read gives the same report and chart as its column's results given by `--results`.
13. If a sheet is read, what the cells of its other columns say never changes my report or chart.
14. A properly quoted sheet is never refused for what its other columns say, unless a cell looks like
    a pair of ditto marks, by the rule in README.md.
15. A sheet that's read has one cell under each heading in every row, blank lines aside.
16. No results file is counted twice.
17. In each lower panel, the two notes are clear of each other, inside the panel and near their dots.
18. The chart is never saved over a file that my results are read from, unless they come through a
    pipe. Checking for this uses up none of my results.

## Other rules that a user would notice

- A count that's exactly on a line has reached it, even at the last file of the sample.
- 0% and 100% are refused, for rates and for risks. The two risks must add up to under 100%.
- Results after the verdict or past the maximum aren't drawn, and the report says how many there
  are. A missing result, or a word that isn't a result, is refused wherever it is, even after the
  verdict, and there's then no report or chart. Only the first is reported. In `ok,,oops` that's the
  word, since no result follows the blank cell.
- Capitals in results don't matter. 0 and 1 are refused, since either could mean a pass. Each
  `--results` option is a line of its own.
- If a rate, a risk, `--max-sample`, `--column` or `--svg` is given twice, the last one is used.
- A results file that's given twice is refused before any results are read.
- A line of results, and any comment on it, ends at any of Unicode's line ends: LF, CR LF, CR alone,
  VT, FF, NEL, U+2028 or U+2029. A sheet's row ends only at LF or CR LF.
- A sheet's blank line may hold spaces and tabs, and has a row number. A line of just `""` or `,`
  isn't blank, so it needs a cell under each heading.
- Tabs and line ends around a heading or a result count as spaces. Spaces around a cell's quotes
  are ignored, and a quote inside an unquoted cell, as in `5" binder`, is ordinary text.
- A sheet is refused, by row, where it's unclear where a cell or a row ends, since results could be
  hidden there. That's a CR alone outside quotes, a quote that's never closed, or more text after a
  quoted part that holds a comma, a CR, an LF or a doubled quote.
- In the rule for ditto marks, a tab counts as a space, and a line end is LF or CR LF. The rule
  covers the headings and the results' own column too.
- A review that can no longer be accepted is still unfinished, until it's rejected or reaches the
  maximum. That's so even once it can't be rejected either: the report and the chart then say that
  no verdict can come, but later results still count, and the forecasts still run to the maximum.
- The chances and the workload are for a whole review from its first file, whatever the results so
  far are. A review with no verdict counts as the maximum sample.
- The borderline rate is the slope of the lines. Reviews take about their longest there if the two
  risks are alike. If they aren't, the workload panel shows a higher peak elsewhere.
- There's a warning if a real risk is above the one asked for, which Wald's lines allow, and if over
  10% of reviews at either given rate would have no verdict.
- `--close` takes `auto` in small letters only. A number that isn't allowed is refused after the
  results are read, so a mistake in them is reported first.
- The line about what maximum would do is in the report, and not in the chart. With `--close N` it
  may name the very maximum that was given, where `auto` would choose another number.
- The main panel stops short of a maximum that's far beyond the review, and its caption says so. The
  printed limits always run to the maximum. A closing rule's bends may then be off the chart.
- The closing rule's parts of the boundaries are dashed, and the key names each only if it's drawn.
- Where a lower panel's notes would crowd each other, the higher dot's goes above it and the lower
  dot's below it. At the foot of the panel, both stay above, one over the other.
- A line that no results can reach within the maximum sample may be off the chart.
- The staircase's risers lean across one file, so that it never touches a line without a verdict.
  That's true of the middle of its stroke. In a near miss, the strokes themselves may overlap, and
  the chart doesn't call that out.
- `--svg` onto the results is refused ahead of a results file that's given twice. A file on standard
  input may be replaced if no `--results-file` reads it.
- With `--results-file -`, results may be typed at the terminal that `--svg /dev/stdout` prints on.
