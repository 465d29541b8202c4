#!/bin/sh
# The CSV of a comparison or a curve reaches a file or a pipe as it goes, so stopping it loses no
# finished experiment.
set -e

# Starts a command that would take hours, and stops it once `out` is the same as `expected`.
stop_when_written() {
  target=$1
  shift
  : > out
  if [ "$target" = pipe ]; then cat pipe > out & fi
  timeout 60 "$PROGRAM" "$@" > "$target" &
  running=$!
  for _ in $(seq 200); do
    if cmp -s out expected; then break; fi
    sleep 0.1
  done

  kill $running
  wait
  if ! cmp -s out expected; then
    echo "$* > $target: expected $(wc -l < expected) lines, got $(wc -l < out)" >&2
    exit 1
  fi
}

mkfifo pipe
for command in "compare --csv" "curve --max-time 1e12 --steps 24"; do
  "$PROGRAM" $command --graph line --nodes 8 --margin 1 > quick
  test "$(wc -l < quick)" = 26

  for target in out pipe; do
    cp quick expected
    stop_when_written $target $command --graph line --nodes 8 --nodes 5000 --margin 1

    # The header doesn't wait for the first experiment.
    head -n 1 quick > expected
    stop_when_written $target $command --graph line --nodes 5000 --margin 1
  done
done
