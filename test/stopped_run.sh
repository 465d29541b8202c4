#!/bin/sh
# A slow run's rows reach a file as they come, so stopping the run doesn't lose them.
set -e

# With so much loss, the run would take years.
printf 'vote a 1\nvote b 0\nvote c -1\nlink a b\nlink b c\n' > votes
: > out
timeout 60 "$PROGRAM" run votes --loss 0.999999 > out &
run=$!
trap 'kill $run' EXIT

for _ in $(seq 200); do
  if grep -q '^ *1024\.0 ' out; then exit 0; fi
  sleep 0.1
done

echo "after 20 s, the row for time 1024 isn't among the $(wc -l < out) lines that were written" >&2
exit 1
