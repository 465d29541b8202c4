#!/bin/sh
# Many short trials on the largest complete graph. Each mustn't pay for all eight million links,
# or these would take minutes.
set -e

status=0
timeout 60 "$PROGRAM" compare --graph complete --nodes 4000 --margin 0 --max-time 1e-9 \
  --trials 20000 --csv > out || status=$?
if [ $status != 1 ]; then
  echo "compare exited with $status, where 124 means that it took over a minute" >&2
  exit 1
fi
test "$(grep -c '^complete,4000,0,[0-9]*,none,' out)" = 20000

timeout 60 "$PROGRAM" curve --graph complete --nodes 4000 --margin 0 --max-time 0.1 \
  --trials 4000 --steps 1 > out
cmp out - <<END
graph,nodes,margin,time,plus,lean_plus,undecided,lean_minus,minus,plus_weight,minus_weight,weight_error,settled,certified
complete,4000,0,0.0000,2000.0000,0.0000,0.0000,0.0000,2000.0000,2000.0000,2000.0000,0.0000,0,0
complete,4000,0,0.1000,1907.3745,2.2948,180.6613,2.2950,1907.3745,1907.3745,1907.3745,0.1748,0,0
END
