#!/bin/sh
# Runs the built program, $PROGRAM, on real files and pipes, and at a size far beyond a real review.
set -eu

review() {
  "$PROGRAM" --acceptable 25% --unacceptable 75% --reject-risk 10% --accept-risk 10% "$@"
}

expect_text() {
  grep -qF -- "$2" "$1" || { echo "expected '$2' in $1, but got: $(head -n 20 "$1")"; exit 1; }
}

printf 'ok\nerror\nok\n' | review --max-sample 20 --results-file - --svg chart.svg > report
expect_text report '1 more clean file would accept the batch, at file 4.'
expect_text chart.svg '>No verdict yet: 1 error in 3 files</text>'

# A mistake in the results leaves the earlier chart alone.
cp chart.svg earlier.svg
code=0
review --max-sample 20 --results 'ok oops' --svg chart.svg > report 2> message || code=$?
[ "$code" = 2 ]
[ ! -s report ]
expect_text message "oops isn't a result"
cmp chart.svg earlier.svg

# The chart is never saved over results, by whatever names the two are given.
echo ..x > log
echo . > other
ln log hard
ln -s log soft
for input in log hard soft - /dev/stdin; do
  for sources in "$input" "$input --results-file other" "other --results-file $input"; do
    for output in log ./log hard soft; do
      code=0
      review --max-sample 20 --results-file $sources --svg $output < log > report 2> message ||
        code=$?
      [ "$code $(cat $output)" = '2 ..x' ] ||
        { echo "--results-file $sources --svg $output wasn't refused"; exit 1; }
      expect_text message '--svg would overwrite the results'
    done

    # Any other file may be replaced, and checking that uses up none of the results.
    review --max-sample 20 --results-file $sources --svg chart.svg < log > report
    expect_text chart.svg '>Stop and accept: 0 errors in 2 files</text>'
  done
done

# The chart isn't saved over results on standard input whose title has been skipped.
review_monday() {
  { read -r title; "$PROGRAM" --acceptable 2% --unacceptable 8% --reject-risk 5% \
    --accept-risk 10% --max-sample 150 --results-file - --svg "$1"; } < monday.txt
}

printf 'Monday\nok\nok\nx\n' | tee monday.txt > monday.kept
code=0
review_monday monday.txt > report 2> message || code=$?
cmp monday.txt monday.kept
[ "$code" = 2 ]
[ ! -s report ]
expect_text message '--svg would overwrite the results'

review_monday chart.svg > report
expect_text report 'No verdict yet: 1 error in 3 files'
expect_text chart.svg '>No verdict yet: 1 error in 3 files</text>'

# No results file is counted twice, by whatever names or links it's given.
expect_twice() {
  code=0
  review --max-sample 20 --results-file "$1" --results-file other --results-file "$2" \
    --svg twice.svg > report 2> message || code=$?
  [ "$code" = 2 ] && [ ! -s report ] && [ ! -e twice.svg ] ||
    { echo "--results-file $1 --results-file $2 wasn't refused"; exit 1; }
  expect_text message twice
  for name in "$1" "$2"; do [ "$name" = - ] || expect_text message "$name"; done
}

cp log copy
for first in log ./log hard soft - /dev/stdin; do
  for second in log ./log hard soft - /dev/stdin; do expect_twice $first $second < log; done
  review --max-sample 20 --results-file $first --results-file copy < log > report
  expect_text report 'Not counted: 4 later results.'
done

# That's so however standard input was opened, and if some of it has been read.
expect_twice - log <> log
printf '# Monday\n..x\n' > headed
{ read -r heading; expect_twice headed -; } < headed
echo . | expect_twice - /dev/stdin

# This plan has a count that's exactly on each line at every other file. The results stay between
# the lines until the very last file, which lands exactly on one.
{ yes .x | head -n 499999; echo ..xxx; } > log
review --max-sample 1000000 --results-file log --svg chart.svg > report
expect_text report 'Stop and accept: 499,999 errors in 1,000,000 files'
expect_text report 'Not counted: 3 later results.'
tail -n 1 report | grep -qE '^ +1,000,000 +499,999 +500,001$'
tail -n 1 chart.svg | grep -qx '</svg>'

# Its limits are where clean files or errors are two ahead, in every one of the million rows.
sed '1,/Reject at or above/d' report | tr -d , | awk '
  $1 != NR || NR > 1 && ($2 != int(NR / 2) - 1 || $3 != NR - $2) { wrong = $0; exit }
  END { if (wrong || NR != 1000000) { print "the table goes wrong at row " NR ": " wrong; exit 1 } }'

# A closing rule at the largest maximum. The last file can't matter, so it isn't checked.
{ yes .x | head -n 499999; echo .x; } > log
review --max-sample 1000000 --close auto --results-file log --svg chart.svg > report
expect_text report 'File 999,999 reached the accept limit of 499,999, under the closing rule.'
expect_text chart.svg 'accept with at most 500,000 errors, otherwise reject'
tail -n 1 report | grep -qE '^ +1,000,000 +500,000 +500,001$'

# A sheet for the largest sample, through a pipe, gives the same report and chart as its results.
awk 'BEGIN {
  print "File,Result,Note"
  for (file = 1; file <= 1000000; file++)
    printf "L-%d,%s,\"Says \"\"x\"\",\nx\"\r\n", file, file % 2 ? "ok" : "x"
}' > sheet.csv
cat sheet.csv |
  review --max-sample 1000000 --close auto --column Result --results-file - --svg sheet.svg > printed
cmp printed report
cmp sheet.svg chart.svg

# A mistake in its last row is still found.
echo L-1000001,pending, >> sheet.csv
code=0
review --max-sample 20 --column Result --results-file sheet.csv > printed 2> message || code=$?
[ "$code" = 2 ]
[ ! -s printed ]
expect_text message 'row 1000002: "pending"'
