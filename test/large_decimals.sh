#!/bin/sh
# Runs the built program on a large file of the longest votes, whose exact total needs over 128 bits.
set -e

# 100,000 nodes in a line. Those of one half cancel those of the other, and one more votes $1.
votes() {
  awk -v last="$1" 'BEGIN {
    n = 100000
    for (i = 0; i < n; i++) {
      printf "vote n%d %s9223372036854775806.500000000000000001\n", i, i < n / 2 ? "+" : "-"
      printf "link n%d n%d\n", i, i + 1
    }
    printf "vote n%d %s\n", n, last
  }'
}

votes 0.5 > ahead
"$PROGRAM" curve ahead --max-time 1 --steps 1 --trials 1 --each > out
grep -q '^ahead,100001,1,[0-9]*,0.0000,50001,0,0,0,50000,461168601842738790350001,' out

# Plus is ahead by the last decimal, which rounding would make a tie.
votes 0.000000000000000001 > close
for command in run compare curve; do
  code=0
  "$PROGRAM" "$command" close --max-time 1 > out 2> errors || code=$?
  test "$code" = 2
  test ! -s out
  grep -q 'rounding would change the result.* No power of ten can keep the result in 64 bits$' errors
done
