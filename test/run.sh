#!/bin/sh
# Runs the built program, $PROGRAM, in an empty folder.
set -eu

echo 'note n1 - Prices are unclear' | "$PROGRAM" record w > replies
printf 'ready 0\nok 1\nsaved 1\n' | diff - replies
"$PROGRAM" show w | grep -q 'n1: Prices are unclear'
[ "$(stat -c %a w w/board w/journal | tr "\n" " ")" = "700 600 600 " ]
