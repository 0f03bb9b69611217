# What the scripts share. Each starts in an empty folder, with the built program's path in $PROGRAM.

# Runs the program with README.md's plan. An option that's given here replaces the plan's own.
review() {
  "$PROGRAM" --acceptable 2% --unacceptable 8% --reject-risk 5% --accept-risk 10% \
    --max-sample 150 "$@"
}

# This plan decides as soon as clean files or errors are two ahead.
two_ahead='--acceptable 25% --unacceptable 75% --reject-risk 10% --accept-risk 10%'

# A script that tries many cases keeps the current one in $trying.
fail() {
  echo "${trying:+$trying: }$1"
  exit 1
}

expect_text() {
  grep -qF -- "$2" "$1" || fail "expected '$2' in $1, but got: $(head -n 20 "$1")"
}

# Takes a part of the message, and then the command. The whole message is left in the file message.
expect_refusal() {
  problem=$1 code=0
  shift
  "$@" > printed 2> message || code=$?
  [ "$code" = 2 ] && [ ! -s printed ] || fail "$* wasn't refused: it exited with $code"
  expect_text message "$problem"
}
