#!/bin/sh
# A dismissal takes 100,000 rewrites and deletes, which depended on a reused group id. With the first
# group's line damaged, a rebuild keeps their notes, and makes none of them.
set -eu

echo 'group g - Pains' | "$PROGRAM" record w > /dev/null
awk 'BEGIN {
  print "group g - Ideas"
  for (n = 1; n <= 50000; n++) print "note n" n " g Thought " n "\nrewrite n" n " Idea\ndelete n" n
  print "dismiss 2"
}' | "$PROGRAM" record w | grep -c '^dismissed' | grep -qx 150001

sed -i '1s/Pains/Paints/' w/journal
rm w/board
code=0
timeout 60 "$PROGRAM" save w > replies || code=$?
[ "$code" = 1 ]
[ "$(grep -c '(it was dismissed later)' replies)" = 100000 ]
[ "$(grep -c '^dismissed' replies)" = 100000 ]

"$PROGRAM" show w | grep '^    n' > notes
seq 50000 | sed 's/.*/    n&: Thought &/' | diff - notes
