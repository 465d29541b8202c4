#!/bin/sh
# A comparison's CSV reaches a file or a pipe as it goes, so stopping it loses no finished experiment.
set -e

# Starts a comparison that would take hours, and stops it once `out` is the same as `expected`.
stop_when_written() {
  target=$1
  shift
  : > out
  if [ "$target" = pipe ]; then cat pipe > out & fi
  timeout 60 "$PROGRAM" compare "$@" --csv > "$target" &
  comparison=$!
  for _ in $(seq 200); do
    if cmp -s out expected; then break; fi
    sleep 0.1
  done

  kill $comparison
  wait
  if ! cmp -s out expected; then
    echo "compare $* > $target: expected $(wc -l < expected) lines, got $(wc -l < out)" >&2
    exit 1
  fi
}

mkfifo pipe
"$PROGRAM" compare --graph line --nodes 8 --margin 1 --csv > quick
test "$(wc -l < quick)" = 26

for target in out pipe; do
  cp quick expected
  stop_when_written $target --graph line --nodes 8 --nodes 5000 --margin 1

  # The header doesn't wait for the first experiment.
  head -n 1 quick > expected
  stop_when_written $target --graph line --nodes 5000 --margin 1
done
