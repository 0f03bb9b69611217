# Notes

## Rules that must always hold

1. My verdict comes at the first boundary that my results reach, and later results never change it.
2. The limits that I'm given are Wald's, even when a count lands exactly on a line. A closing rule
   changes them only where its own verdict is already certain.
3. The printed limits agree with the drawn boundaries at every step.
4. If I'm told that so many more clean files will get the batch accepted, they will, and no fewer
   would. If I'm told that acceptance is out of reach, it is. I'm told that it can't be accepted or
   rejected exactly when no further results could do either.
5. Finding an error never helps a batch, and a batch with no errors is never rejected.
6. The chances and the workload that I'm shown are those of the very plan that I follow, with its
   whole-number limits, its maximum sample and any closing rule.
7. With a closing rule, every review gets the verdict that checking on to Wald's line or the maximum
   would give, at the first file where that's certain. So it never reverses a verdict of Wald's, and
   never makes a review longer.
8. If I'm told that a maximum sample keeps both risks, running it with `--close auto` gives no
   warning, and no smaller maximum would do.
9. Every result that I write outside a comment is read once, in its place, or my input is refused.
   So no results file counts twice, and a spreadsheet's `#N/A` never starts a comment.
10. A sheet that's read has one cell under each heading in every row, blank lines aside, and gives
    the same report and chart as its column's results would by `--results`, whatever its other
    columns say. If it's properly quoted, they can get it refused only by the rule for ditto marks.
11. The chart is never saved over a file that my results are read from, unless they come through a
    pipe. Checking for this uses up none of my results.
12. In each lower panel, the two notes are clear of each other, inside the panel and near their dots.

## Other rules that a user would notice

### Options and refusals

- 0% and 100% are refused, for rates and for risks. `--close` takes `auto` in small letters only.
- If a rate, a risk, `--max-sample`, `--close`, `--column` or `--svg` is given twice, the last one is
  used.
- Only the first mistake is reported, and there's then no report or chart. The order is a bad option,
  `--svg` onto the results, a results file that's given twice, a mistake in the results, and last a
  closing number that isn't allowed.

### Results

- Capitals in results don't matter. 0 and 1 are refused, since either could mean a pass.
- Each `--results` option is a line of its own. A line of results, and any comment on it, ends at any
  of Unicode's line ends: LF, CR LF, CR alone, VT, FF, NEL, U+2028 or U+2029.
- A missing result, or a word that isn't a result, is refused even after the verdict. In `ok,,oops`
  the mistake is the word, since no result follows the blank cell.

### Sheets

- A sheet's blank line may hold spaces and tabs, and has a row number. A line of just `""` or `,`
  isn't blank, so it needs a cell under each heading.
- Tabs and line ends around a heading or a result count as spaces. Spaces around a cell's quotes are
  ignored.
- A CR alone outside quotes, or a quote that's never closed, is refused by its row. A CR alone inside
  quotes counts as a line end in the rule for text after a closing quote.
- In the rule for ditto marks, a tab counts as a space, and a line end is LF or CR LF. The rule covers
  the headings too.

### The report

- A count that's exactly on a line has reached it, even at the last file of the sample.
- Results after the verdict or past the maximum aren't drawn, and the report says how many there are.
- A review is unfinished until it reaches a limit or the maximum, even once no verdict can come. So
  its later results count, and the forecasts run to the maximum.
- The chances and the workload are for a whole review from its first file, whatever the results so
  far are. A review with no verdict counts as the maximum sample.
- The borderline rate is the slope of the lines. Reviews take about their longest there if the two
  risks are alike. If they aren't, the workload panel shows a higher peak elsewhere.
- There's a warning if a real risk is above the one asked for, which Wald's lines allow, and if over
  10% of reviews at either given rate would have no verdict.
- The line about what maximum would do is in the report, and not in the chart. With `--close N` it
  may name the very maximum that was given, where `auto` would choose another number.

### The chart

- The main panel stops short of a maximum that's far beyond the review, and its caption says so. The
  printed limits always run to the maximum.
- A closing rule's bends may be off the chart, and so may a line that no results can reach within the
  maximum sample. The key names a closing rule's part only if it's drawn.
- The staircase's risers lean across one file, so that it never touches a line without a verdict.
- Where a lower panel's notes would crowd each other, the higher dot's goes above it and the lower
  dot's below it. At the foot of the panel, both stay above, one over the other.
