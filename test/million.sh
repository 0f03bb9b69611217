#!/bin/sh
# Runs the built program at the largest maximum sample, which is far beyond a real review.
set -eu
. "$(dirname "$0")/helpers.sh"

review_million() { review $two_ahead --max-sample 1000000 "$@"; }

# This plan has a count that's exactly on each line at every other file. The results stay between
# the lines until the very last file, which lands exactly on one.
{ yes .x | head -n 499999; echo ..xxx; } > on_the_line.txt
review_million --results-file on_the_line.txt --svg chart.svg > report
expect_text report 'Stop and accept: 499,999 errors in 1,000,000 files'
expect_text report 'Not counted: 3 later results.'
tail -n 1 report | grep -qE '^ +1,000,000 +499,999 +500,001$'
tail -n 1 chart.svg | grep -qx '</svg>'

# Its limits are where clean files or errors are two ahead, in every one of the million rows.
sed '1,/Reject at or above/d' report | tr -d , | awk '
  $1 != NR || NR > 1 && ($2 != int(NR / 2) - 1 || $3 != NR - $2) { wrong = $0; exit }
  END { if (wrong || NR != 1000000) { print "the table goes wrong at row " NR ": " wrong; exit 1 } }'

# A closing rule at the largest maximum. The last file can't matter, so it isn't checked.
{ yes .x | head -n 499999; echo .x; } > alternating.txt
review_million --close auto --results-file alternating.txt --svg closed.svg > closed.report
expect_text closed.report 'File 999,999 reached the accept limit of 499,999, under the closing rule.'
expect_text closed.svg 'accept with at most 500,000 errors, otherwise reject'
tail -n 1 closed.report | grep -qE '^ +1,000,000 +500,000 +500,001$'

# A sheet for the largest sample, through a pipe, gives the same report and chart as its results.
awk 'BEGIN {
  print "File,Result,Note"
  for (file = 1; file <= 1000000; file++)
    printf "L-%d,%s,\"Says \"\"x\"\",\nx\"\r\n", file, file % 2 ? "ok" : "x"
}' > sheet.csv
cat sheet.csv |
  review_million --close auto --column Result --results-file - --svg sheet.svg > sheet.report
cmp sheet.report closed.report
cmp sheet.svg closed.svg

# A mistake in its last row is still found.
echo L-1000001,pending, >> sheet.csv
expect_refusal 'row 1000002: "pending"' \
  review $two_ahead --max-sample 20 --column Result --results-file sheet.csv
