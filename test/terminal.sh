#!/bin/sh
# Results that are typed at a terminal can be charted on it, though both are then the same device.
set -eu
command -v python3 > /dev/null || { echo 'the terminal needs python3' > "$SKIP_FILE"; exit 0; }

# The last character is Ctrl-D.
printf 'ok\nok\nx\n\004' |
  python3 -c 'import pty, sys; sys.exit(pty.spawn(sys.argv[1:]) != 0)' \
    "$PROGRAM" --acceptable 2% --unacceptable 8% --reject-risk 5% --accept-risk 10% \
    --max-sample 150 --results-file - --svg /dev/stdout > screen || { cat screen; exit 1; }
grep -qF '>No verdict yet: 1 error in 3 files</text>' screen
grep -q '^No verdict yet: 1 error in 3 files' screen
