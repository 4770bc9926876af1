#!/bin/sh
# Saves far more than a day's work at once, with ten harmful actions spread through it.
set -eu

awk 'BEGIN {
  print "voter ana 50000"
  for (g = 1; g <= 500; g++) print "group g" g, (g == 1 ? "-" : "g" int(g / 2)), "Theme " g
  for (n = 1; n <= 50000; n++) {
    print "note n" n " g" (n % 500 + 1) " Thought " n
    print "vote ana n" n " 1"
    if (n % 25000 == 0) {
      print "ungroup g7"
      print "group g7 g3 Theme 7"
      print "note lost" n " typo Mislaid " n
      print "note n1 g2 Clash " n
      print "vote stranger n2 1"
      print "rewrite never" n " Stray " n
      print "nest g1 g" (n / 100)
    }
  }
}' > day

code=0
"$PROGRAM" record w < day > replies || code=$?
[ "$code" = 1 ]
[ "$(grep -c '^ok ' replies)" = "$(wc -l < day)" ]

sed -n 's/^set-aside [^)]*): //p' replies > set_aside
grep -E 'Mislaid|Clash|stranger|Stray|^nest' day | diff - set_aside

"$PROGRAM" show w > board
[ "$(grep -c ': Thought .*(1 dot: ana 1)' board)" = 50000 ]

# A reader that leaves early gets no complaint.
"$PROGRAM" show w 2> errors | head -n 1 > /dev/null
[ ! -s errors ]
