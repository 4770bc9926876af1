#!/bin/sh
# Puts 100,000 notes in doubt. A later run resends every other one, and then deletes them all.
set -eu

awk 'BEGIN {
  print "group h typo Lost"
  for (n = 1; n <= 100000; n++) print "note n" n " - Thought " n "\nnote n" n " h Clash " n
}' > morning
awk 'BEGIN {
  for (n = 2; n <= 100000; n += 2) print "note n" n " - Thought " n
  for (n = 1; n <= 100000; n++) print "delete n" n
}' > afternoon

for part in morning afternoon; do
  code=0
  timeout 120 "$PROGRAM" record w < "$part" > replies || code=$?
  [ "$code" = 1 ]
done

sed -n 's/^set-aside [0-9]* //p' replies > set_aside
seq 1 2 100000 | awk '{ print "(it depends on action " 2 * $1 + 1 "): delete n" $1 }' |
  diff - set_aside

"$PROGRAM" show w | grep '^  n' > notes
seq 1 2 100000 | sed 's/.*/  n&: Thought &/' | diff - notes
