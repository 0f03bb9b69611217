#!/bin/sh
# The chart may replace a file exactly when no results are read from it. This tries each way to open
# standard input, and each name for the results and for the chart.
set -eu
. "$(dirname "$0")/helpers.sh"

# Writes the file log, with $titles lines before its results, and some other files and names.
write_files() {
  rm -f log hard soft softer
  { yes Monday | head -n "$titles"; printf '%s\n' $heading ok ok x; } > log
  printf '%s\n' $heading x | tee other > spare
  cp log kept
  cp log copy
  ln log hard
  ln -s log soft
  ln -s soft softer
}

# Reviews with log as standard input, opened by $opening, once its first $skipped lines are read.
review_log() {
  trying="review $* $opening log, after $skipped lines"
  eval "skip_and_review \"\$@\" $opening log"
}

skip_and_review() {
  for _ in $(seq "$skipped"); do read -r _; done
  review "$@"
}

# Takes the sources of the results, and tries the chart under each of log's names.
expect_log_kept() {
  for output in log ./log "$PWD/log" hard soft softer /dev/stdin; do
    expect_refusal '--svg would overwrite the results' \
      review_log $column $(as_options "$@") --svg "$output"
    cmp -s log kept && cmp -s hard kept && [ -L soft ] && [ -L softer ] ||
      fail 'the results were overwritten'
  done
}

as_options() { printf -- '--results-file %s ' "$@"; }

# The report and the chart have to be those of all the results, so the check can use up none.
expect_saved() {
  results=$1 output=$2
  shift 2
  review_log "$@" --svg "$output" > report 2> message || fail "it was refused: $(cat message)"
  review --results "$results" --svg expected.svg | cmp -s - report || fail 'the report is wrong'
  cmp -s expected.svg "$output" || fail 'the chart is wrong'
}

for heading in '' Result; do
  column=${heading:+--column $heading}
  for opening in '<' '<>'; do
    for titles in 0 1 2; do
      write_files

      # It's refused however much was read before, even all of it, and ahead of a repeated source.
      for skipped in "$titles" $(wc -l < log); do
        for sources in - '- other' 'other -' '- -' 'log -' /dev/stdin; do
          expect_log_kept $sources
        done
      done

      # Any other file may be made or replaced, even one with the same text.
      skipped=$titles
      rm -f new
      for output in new copy spare; do expect_saved ..x $output $column --results-file -; done
      expect_saved x..x spare $column --results-file other --results-file -
      cmp -s log kept || fail 'the results were changed'

      # So may standard input's own file, if no results are read from it.
      expect_saved x log $column --results-file other
      write_files
      expect_saved .x log --results .x
    done
  done

  # The results may go by any of their names too, alone or among others.
  opening='<' titles=0 skipped=0
  write_files
  for name in log hard soft - /dev/stdin; do
    expect_log_kept $name
    expect_log_kept $name other
    expect_log_kept other $name
    expect_saved ..x spare $column $(as_options $name)
    expect_saved ..xx spare $column $(as_options $name other)
    expect_saved x..x spare $column $(as_options other $name)
  done
done
