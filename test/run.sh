#!/bin/sh
# Runs the built program on a real pipe, and has it save a real file.
set -eu
. "$(dirname "$0")/helpers.sh"

printf 'ok\nerror\nok\n' | review $two_ahead --max-sample 20 --results-file - --svg chart.svg > report
expect_text report '1 more clean file would accept the batch, at file 4.'
expect_text chart.svg '>No verdict yet: 1 error in 3 files</text>'

# A mistake in the results leaves the earlier chart alone.
cp chart.svg earlier.svg
expect_refusal "oops isn't a result" review --results 'ok oops' --svg chart.svg
cmp chart.svg earlier.svg
