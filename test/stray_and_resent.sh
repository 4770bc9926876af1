#!/bin/sh
# A stray ungroup and two resent lines come before 100,000 actions that name the same groups and
# note. Just those three are set aside.
set -eu

awk 'BEGIN {
  print "group g - Pains\ngroup h - Gains\nnote n0 g Thought 0\nnote a - One\nsave"
  print "ungroup g\ngroup h h Gains\nnote a typo One"
  for (n = 1; n <= 25000; n++) {
    print "note n" n " g Thought " n
    print "move n" (n - 1) " h"
    print "rewrite a Draft " n
    print "rename h Gains " n
  }
}' > day

code=0
"$PROGRAM" record w < day > replies || code=$?
[ "$code" = 1 ]

grep '^set-aside' replies > set_aside
diff - set_aside <<'END'
set-aside 5 (note n25000 would be lost in a missing group): ungroup g
set-aside 6 (group h would be inside itself): group h h Gains
set-aside 7 (note a would be lost in a missing group): note a typo One
END

"$PROGRAM" show w > board
[ "$(grep -c ': Thought ' board)" = 25001 ]
grep -qx '  a: Draft 25000' board
