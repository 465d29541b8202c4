#!/bin/sh
# A request at a limit is accepted, and a user's own file may be larger than a standard graph.
set -e

# Runs a comparison whose trials all end at once, and checks how many it lists for the graph and size.
expect_trials() {
  count=$1 graph=$2
  shift 2
  status=0
  "$PROGRAM" compare "$@" --margin 1 --max-time 1e-12 --csv > out || status=$?
  test $status = 1
  test "$(grep -c "^$graph,1,[0-9]*,none," out)" = "$count"
}

expect_trials 1 complete,4000 --graph complete --nodes 4000 --trials 1
expect_trials 1 complete,4000 --nodes 4000 --trials 1
expect_trials 1 ring,1000000 --graph ring --nodes 1000000 --trials 1
expect_trials 1000000 ring,3 --graph ring --nodes 3 --trials 1000000

awk 'BEGIN {
  print "vote n0 1"
  for (i = 1; i <= 1000000; i++) printf "vote n%d 0\nlink n%d n%d\n", i, i - 1, i
}' > mine
expect_trials 1 mine,1000001 mine --trials 1

# Nodes times --max-time is at its limit, and no message ever arrives.
"$PROGRAM" curve --graph ring --nodes 1000 --margin 1 --trials 1 --delay 1e100 --max-time 2000 \
  --steps 1 > out
cmp out - <<END
graph,nodes,margin,time,plus,lean_plus,undecided,lean_minus,minus,plus_weight,minus_weight,weight_error,settled,certified
ring,1000,1,0.0000,500.0000,0.0000,1.0000,0.0000,499.0000,500.0000,499.0000,,0,0
ring,1000,1,2000.0000,500.0000,0.0000,1.0000,0.0000,499.0000,500.0000,499.0000,,0,0
END
