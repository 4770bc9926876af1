#!/bin/sh
# One reused group id sets aside 100,000 dependents. A later run restores them under a new id, and
# gets the board that the day would have had, as does a rebuild from the journal.
set -eu
. "$(dirname "$0")/helpers.sh"

day() {
  awk -v id="$1" 'BEGIN {
    print "voter ana 25000\ngroup g - Pains\ngroup " id " - Ideas"
    for (n = 1; n <= 25000; n++) {
      print "note n" n " " id " Thought " n "\nvote ana n" n " 1\nrewrite n" n " Idea " n
      print "move n" n " " (n % 2 ? id : "-")
    }
  }'
}

day h | "$PROGRAM" record meant > /dev/null
"$PROGRAM" show meant | tail -n +2 > expected

day g | sets_aside record w
echo 'restore 3 as h' | timeout 30 "$PROGRAM" record w > replies
day h | tail -n +3 > lines
sed -n 's/^restored [0-9]*: //p' replies | diff lines -
"$PROGRAM" show w | tail -n +2 | diff expected -

mv w/board saved
sets_aside save w
cmp saved w/board
