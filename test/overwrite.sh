#!/bin/sh
# The chart may replace a file exactly when no results are read from it. This tries the built
# program, $PROGRAM, with each way to open standard input, and each name for the chart.
set -eu

review() {
  "$PROGRAM" --acceptable 2% --unacceptable 8% --reject-risk 5% --accept-risk 10% \
    --max-sample 150 "$@"
}

fail() {
  echo "$run: $1"
  exit 1
}

# Writes the file log, with $titles lines before its results, and some other files and names.
write_files() {
  rm -f log hard soft softer
  { yes Monday | head -n "$titles"; printf '%s\n' $heading ok ok x; } > log
  printf '%s\n' $heading x | tee other > spare
  cp log kept
  cp log copy
  ln log hard
  ln -s log soft
  ln -s soft softer
}

# Reviews with log as standard input, opened by $opening, once its first $skipped lines are read.
review_log() {
  run="review $* $opening log, after $skipped lines"
  code=0
  eval "skip_and_review \"\$@\" $opening log" > report 2> message || code=$?
}

skip_and_review() {
  for _ in $(seq "$skipped"); do read -r _; done
  review "$@"
}

expect_refused() {
  review_log "$@"
  cmp -s log kept && cmp -s hard kept && [ -L soft ] && [ -L softer ] ||
    fail 'the results were overwritten'
  [ "$code" = 2 ] && [ ! -s report ] && grep -qF -- '--svg would overwrite the results' message ||
    fail "it wasn't refused for the chart: $(cat message)"
}

# The report and the chart have to be those of all the results, so the check can use up none.
expect_saved() {
  results=$1 output=$2
  shift 2
  review_log "$@" --svg "$output"
  [ "$code" = 0 ] || fail "it was refused: $(cat message)"
  review --results "$results" --svg expected.svg | cmp -s - report || fail 'the report is wrong'
  cmp -s expected.svg "$output" || fail 'the chart is wrong'
}

for heading in '' Result; do
  column=${heading:+--column $heading}
  for opening in '<' '<>'; do
    for titles in 0 1 2; do
      write_files

      # It's refused however much was read before, even all of it, and ahead of a repeated source.
      for skipped in "$titles" $(wc -l < log); do
        for sources in - '- other' 'other -' '- -' 'log -' /dev/stdin; do
          for output in log ./log "$PWD/log" hard soft softer /dev/stdin; do
            expect_refused $column $(printf -- '--results-file %s ' $sources) --svg "$output"
          done
        done
      done

      # Any other file may be made or replaced, even one with the same text.
      skipped=$titles
      rm -f new
      for output in new copy spare; do expect_saved ..x $output $column --results-file -; done
      expect_saved x..x spare $column --results-file other --results-file -
      cmp -s log kept || fail 'the results were changed'

      # So may standard input's own file, if no results are read from it.
      expect_saved x log $column --results-file other
      write_files
      expect_saved .x log --results .x
    done
  done
done
