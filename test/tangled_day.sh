#!/bin/sh
# A group that's blamed at first has 50,000 notes and one harmful dependent. It's put back with all
# of its notes, and without a replay for each.
set -eu

awk 'BEGIN {
  print "group g - Pains\nnote a g One\nsave"
  print "move a h\nnest g h\ngroup h g Billing"
  for (n = 1; n <= 50000; n++) print "note n" n " h Thought " n
  print "nest h typo"
}' > day

code=0
timeout 120 "$PROGRAM" record w < day > replies || code=$?
[ "$code" = 1 ]

sed -n 's/^set-aside \([0-9]*\) [^)]*):/\1/p' replies > set_aside
printf '4 nest g h\n50006 nest h typo\n' | diff - set_aside

"$PROGRAM" show w > board
[ "$(grep -c ': Thought ' board)" = 50000 ]
grep -qx '      a: One' board
