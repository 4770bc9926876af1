#!/bin/sh
# One reused group id sets aside 100,000 dependents, whose notes are all deleted again. A later run
# dismisses them and leaves the board as it was, as does a rebuild from the journal.
set -eu
. "$(dirname "$0")/helpers.sh"

day() {
  awk 'BEGIN {
    print "note a - One\ngroup g - Pains\ngroup g - Ideas"
    for (n = 1; n <= 25000; n++) {
      print "note n" n " g Thought " n "\nvote ana n" n " 1\nrewrite n" n " Idea " n "\ndelete n" n
    }
  }'
}

day | head -n 2 | "$PROGRAM" record meant > /dev/null
"$PROGRAM" show meant | tail -n +2 > expected

day | sets_aside record w
echo 'dismiss 3' | timeout 30 "$PROGRAM" record w > replies
day | tail -n +3 > lines
sed -n 's/^dismissed [0-9]*: //p' replies | diff lines -
"$PROGRAM" show w | tail -n +2 | diff expected -

mv w/board saved
sets_aside save w
cmp saved w/board
