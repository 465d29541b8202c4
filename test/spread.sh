#!/bin/sh
# The figures in the README's warning about weight_error are what the program prints.
set -e

# Checks the last line's weight_error, to the given number of decimals.
expect_error() {
  expected=$1 decimals=$2
  shift 2
  "$PROGRAM" curve --graph ring --margin 0 --max-time 2 --steps 1 --trials 40 "$@" > out
  test "$(awk -F , -v form="%.${decimals}f" 'END { printf form, $12 }' out)" = "$expected"
}

nearly_perfect="--loss 0 --duplication 0 --crash-rate 0 --delay 1e-6"
expect_error 1.6 1 --nodes 1000
expect_error 54 0 --nodes 100000
expect_error 1.2 1 --nodes 1000 $nearly_perfect
expect_error 16 0 --nodes 100000 $nearly_perfect
