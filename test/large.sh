#!/bin/sh
# Runs the built program on large groups and extreme votes.
set -e

# 100,000 nodes in a ring, of which one in ten dissents.
awk 'BEGIN {
  n = 100000
  for (i = 0; i < n; i++) printf "vote n%d %d\nlink n%d n%d\n", i, i % 10 ? 3 : -4, i, (i + 1) % n
}' > ring
"$PROGRAM" run ring > out
grep -q '^100,000 nodes, 100,000 links, total +230000$' out
grep -q '^certified: plus wins' out

# The largest votes there are, which cancel down to a margin of one.
"$PROGRAM" run - --loss 0.6 --duplication 0.6 --crash-rate 0.3 --delay 2 > out <<END
vote a 9223372036854775807
vote b 9223372036854775807
vote c 1
vote d -9223372036854775808
vote e -9223372036854775808
link a b
link b c
link c d
link d e
END
grep -q '^certified: minus wins' out

# Every shape, with the narrowest margins.
"$PROGRAM" compare --nodes 100 --margin -1 --margin 0 --margin 1 --trials 4 --csv > out
test "$(grep -c ',100,-1,[0-9]*,minus wins,' out)" = 24
test "$(grep -c ',100,0,[0-9]*,an exact tie,' out)" = 24
test "$(grep -c ',100,1,[0-9]*,plus wins,' out)" = 24
