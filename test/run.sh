#!/bin/sh
# Runs the built program, $PROGRAM, on README.md's example, and compares what it prints.
set -eu

project=$(dirname "$0")/..
mkdir tmp
ln -s "$PROGRAM" tmp/main
ln -s "$project/demo" demo
sed -n '/^## Try it/,/^## Commands/s/^    //p' "$project/README.md" > expected

sed -n 's/^\$ //p' expected | while read -r command; do
  echo "\$ $command"
  sh -c "$command"
done | grep . | diff expected -

[ "$(stat -c %a tmp/acme tmp/acme/board tmp/acme/journal | tr '\n' ' ')" = '700 600 600 ' ]
