#!/bin/sh
# Stops real recordings with real signals.
set -eu
. "$(dirname "$0")/helpers.sh"

expect_exit() {
  code=0
  wait "$writer" || code=$?
  [ "$code" = "$1" ] || { echo "expected exit code $1, but got $code"; exit 1; }
}

# SIGTERM saves first, though the app still has its pipe open.
mkfifo pipe
: > replies
"$PROGRAM" record stopped < pipe > replies &
writer=$!
exec 3> pipe
echo 'note a - One' >&3
wait_for_reply 'ok 1'
if "$PROGRAM" save stopped 2> errors; then echo 'a second writer got in'; exit 1; fi
grep -q 'another boardsaver' errors
kill -TERM "$writer"
expect_exit 143
exec 3>&-
printf 'ready 0\nok 1\nsaved 1\n' | diff - replies

# SIGKILL in the middle of a stream of notes and saves loses nothing that was acknowledged.
: > replies
awk 'BEGIN {
  for (n = 1; n <= 1000000; n++) {
    print "note n" n " - Text " n
    if (n % 50 == 0) print "save"
  }
}' | "$PROGRAM" record killed > replies &
writer=$!
wait_for_reply 'saved 200'
kill -KILL "$writer"
expect_exit 137

# The kill may have torn a line, which is then set aside, and the exit code is 1.
"$PROGRAM" save killed > recovery || grep -q 'cut short' recovery
acknowledged=$(grep -c '^ok ' replies)
"$PROGRAM" show killed | grep '^  n' | head -n "$acknowledged" > notes
seq "$acknowledged" | sed 's/.*/  n&: Text &/' | diff - notes
