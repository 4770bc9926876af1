#!/bin/sh
# Runs the built program, $PROGRAM, in an empty folder.
set -eu

[ "$(echo 'delete  n1' | "$PROGRAM")" = 'delete n1' ]
