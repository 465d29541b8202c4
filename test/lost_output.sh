#!/bin/sh
# A command that can't write its output says so, and exits with 101.
set -e

if [ ! -c /dev/full ]; then
  echo "there's no /dev/full to stand in for a full disk" > "$SKIP_FILE"
  exit 0
fi

printf 'vote a 3\nvote b -4\nlink a b\n' > votes
for command in run compare "compare --csv" "curve --max-time 1"; do
  code=0
  "$PROGRAM" $command votes > /dev/full 2> errors || code=$?
  test "$code" = 101
  test -s errors
done
