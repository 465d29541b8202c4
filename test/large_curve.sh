#!/bin/sh
# Curves at the limits. A look at a trial mustn't visit every node, or the first would take hours.
set -e

# Checks a curve's number of lines, and that each keeps the margin. `plus` is plus_weight's column.
expect_lines() {
  count=$1 plus=$2
  shift 2
  timeout 100 "$PROGRAM" curve --graph ring --margin 1 "$@" > out
  awk -F , -v count="$count" -v plus="$plus" '
    NR > 1 { sub(/\./, "", $plus); one = sub(/\./, "", $(plus + 1)) ? 10000 : 1 }
    NR > 1 && $plus - $(plus + 1) == one { kept++ }
    END { exit !(kept == count && NR == count + 1) }
  ' out
}

expect_lines 1000001 10 --nodes 1000000 --trials 1 --steps 1000000 --max-time 0.1
expect_lines 2 10 --nodes 3 --trials 1000000 --steps 1 --max-time 1
expect_lines 1001000 11 --nodes 3 --trials 1000 --steps 1000 --max-time 10 --each
expect_lines 1001 10 --nodes 3 --trials 1000 --steps 1000 --log --from 1e-100 --max-time 1e100
