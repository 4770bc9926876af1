#!/bin/sh
# Copies a folder with real hard links, again and again during a recording, and records in each
# copy. No board gets another's notes.
set -eu
. "$(dirname "$0")/helpers.sh"

mkfifo pipe
: > replies
"$PROGRAM" record w < pipe > replies &
writer=$!
exec 3> pipe

for n in $(seq 20); do
  echo "note w$n - Original" >&3
  wait_for_reply "ok $n"
  cp -al w "copy$n"
  if [ $((n % 2)) = 0 ]; then echo "note c$n - Copy" | "$PROGRAM" record "copy$n" > /dev/null; fi
done

exec 3>&-
wait "$writer"

# Prints the ids on a board that's rebuilt from its journal.
notes_in() {
  rm -f "$1/board"
  "$PROGRAM" save "$1" > /dev/null
  "$PROGRAM" show "$1" | sed -n 's/^  \([cw][0-9]*\):.*/\1/p'
}

notes_in w > found
seq -f 'w%g' 20 | diff - found
for n in $(seq 20); do
  notes_in "copy$n" > found
  { if [ $((n % 2)) = 0 ]; then echo "c$n"; fi; seq -f 'w%g' "$n"; } | diff - found
done

# Links that come and go while the journal is being copied don't stop a recording.
printf 'note big - %05000000d\n' 0 | "$PROGRAM" record busy > /dev/null
"$PROGRAM" record busy < pipe > replies &
writer=$!
exec 3> pipe
wait_for_reply "ready 1"
timeout 60 sh -c 'until [ -e stop ]; do ln busy/journal link; rm link; done' 3>&- &
for n in $(seq 2 20); do
  echo "note n$n - Text" >&3
  wait_for_reply "ok $n"
done

touch stop
wait $!
exec 3>&-
wait "$writer"
