#!/bin/sh
# Restarts one client late in a week-long run of the example, by when the map has drifted far from
# the origin.
set -eu

cp "$(dirname "$0")/../examples/world.txt" week
echo 'at 6d23h59m30s restart lagos' >> week
for seed in 1 2; do
  "$PROGRAM" week --duration 7d --neighbors 4 --probe 3 --seed $seed > out
  awk -v seed=$seed '
    $1 == "pinged" { median = $3 }
    END {
      if (median != "" && median < 15) exit 0
      print "seed " seed ": expected a median error under 15 ms, but got " median
      exit 1
    }' out
done
