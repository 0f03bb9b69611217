#!/bin/sh
# No results file is counted twice, by whatever names or links it's given.
set -eu
. "$(dirname "$0")/helpers.sh"

expect_twice() {
  expect_refusal twice \
    review --results-file "$1" --results-file other --results-file "$2" --svg chart.svg
  [ ! -e chart.svg ] || fail "$1 and $2 were refused, but a chart was saved"
  for name in "$1" "$2"; do [ "$name" = - ] || expect_text message "$name"; done
}

echo ..x > monday
echo . > other
cp monday copy
ln monday hard
ln -s monday soft

names='monday ./monday hard soft - /dev/stdin'
for first in $names; do
  for second in $names; do expect_twice $first $second < monday; done

  # A copy is another file.
  review $two_ahead --max-sample 20 --results-file $first --results-file copy < monday > report
  expect_text report 'Not counted: 4 later results.'
done

# Standard input is recognized however it was opened, if some of it has been read, and as a pipe.
expect_twice - monday <> monday
printf '# Monday\n..x\n' > headed
{ read -r heading; expect_twice headed -; } < headed
echo . | expect_twice - /dev/stdin
