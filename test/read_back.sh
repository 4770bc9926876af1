#!/bin/sh
# Checks the read-back on a real disk. A stand-in for dd runs between the write and the read.
set -eu

real_dd=$(command -v dd)
mkdir watching spoiling
cat > watching/dd <<END
#!/bin/sh
"$real_dd" "\$@" && fincore --noheadings --raw --output PAGES w/board.staged > cached_pages
END
cat > spoiling/dd <<'END'
#!/bin/sh
sed -i 's/Second/Sec0nd/' w/board.staged
END
chmod +x watching/dd spoiling/dd

echo 'note a - First' | PATH="$PWD/watching:$PATH" "$PROGRAM" record w > replies

# Other file systems, such as tmpfs, may have nowhere else to keep the pages.
if command -v fincore > /dev/null && [ "$(stat -f -c %T .)" = ext2/ext3 ]; then
  [ "$(cat cached_pages)" = 0 ]
fi

cp w/board good
code=0
echo 'note b - Second' |
  PATH="$PWD/spoiling:$PATH" "$PROGRAM" record w > replies 2> errors || code=$?
[ "$code" = 3 ]
grep -q "didn't read back" errors
printf 'ready 1\nok 2\n' | diff - replies
cmp good w/board

[ "$("$PROGRAM" save w)" = 'saved 2' ]
"$PROGRAM" show w | grep -q 'b: Second'
