#!/bin/sh
# Runs the built program, $PROGRAM, on large inputs.
set -eu

expect_line() {
  grep -qxF -- "$1" out || { echo "expected '$1', but got: $(head -3 out)"; exit 1; }
}

# 500 nodes in a line, 1ms apart, except that the route between the two ends takes 1ms too long.
# Each of the other 498 nodes is then a shortcut.
awk 'BEGIN {
  for (a = 0; a < 500; a++) {
    printf "node n%d", a
    for (b = 0; b < 500; b++) printf " %d", (a > b ? a - b : b - a)
    print ""
  }
  print "at 1m route n0 n499 500"
}' > line
"$PROGRAM" line > out
expect_line '500 nodes sent 900,000 pings in 30m0s.'
expect_line 'Replies: 900,000 counted, 0 ignored as repeated or late.'
expect_line 'Triples that no geometry could fit: 498'

# 1,002 nodes in pairs, which are too close to move past the threshold.
awk 'BEGIN {
  for (a = 0; a < 1002; a++) {
    printf "node n%d", a
    for (b = 0; b < 1002; b++) printf " %s", (a != b && int(a / 2) == int(b / 2) ? "0.4" : "-")
    print ""
  }
}' > pairs
"$PROGRAM" pairs --duration 10s > out
expect_line '1,002 nodes never moved past the threshold. Try a lower --threshold.'

# The same nodes with no routes at all, for the longest run at the shortest interval.
sed 's/0\.4/-/' pairs > dashes
timeout 60 "$PROGRAM" dashes --duration 1000y --interval 1us --probe 1 > out
expect_line '1,002 nodes sent 0 pings in 8760000h0m0s.'

# 1,002 nodes that are 10ms apart, until every message is lost, or all but those on one route. The
# timeouts that each node waits out add up to 3 million years.
awk 'BEGIN {
  for (a = 0; a < 1002; a++) {
    printf "node n%d", a
    for (b = 0; b < 1002; b++) printf " %d", (a == b ? 0 : 10)
    print ""
  }
  print "at 5s loss 100%"
}' > dead
timeout 120 "$PROGRAM" dead --duration 10s --timeout 1000y --probe 3 > out
expect_line 'Probes: 3,009,006 sent, 0 answered.'
expect_line 'chosen             0        0       0'

# Nothing is published, so n0 tries its mirrors by number, and only the last one answers.
echo 'at 5s loss 0% n0 n1001' >> dead
timeout 120 "$PROGRAM" dead --duration 10s --timeout 1000y --threshold 1h --probe 1 > out
expect_line 'n0     n1001        10.000   3,001'
expect_line 'chosen             2        0       0    0.000   0.000     0.000'

# Each node is waiting for 500,000 replies at once, which mustn't slow down its next ping.
printf 'node a 0 1\nnode b 1 0\nroute a b -\n' > cut
timeout 60 "$PROGRAM" cut --interval 10us --duration 10s > out
expect_line '2 nodes sent 2,000,000 pings in 10s.'

# 500,000 restarts, latest first. Each comes while a reply is on its way to a, so only b counts any.
printf 'node a 0 0.5\nnode b 0.5 0\n' > reboots
awk 'BEGIN { for (ms = 499999; ms >= 0; ms--) printf "at %dms250us restart a\n", ms }' >> reboots
timeout 60 "$PROGRAM" reboots --interval 1ms --duration 500s > out
expect_line 'Replies: 500,000 counted, 500,000 ignored as repeated or late.'
expect_line 'Left out: 1 pair with no route or no prediction.'
