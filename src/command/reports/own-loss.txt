2 nodes sent 20 pings in 10s.
Replies: 0 counted, 0 ignored as repeated or late.

Published coordinates
#  node  x ms  y ms  z ms  height ms  confidence  replies  updates
0  a      0.0   0.0   0.0        0.0        0.00        0        0
1  b      0.0   0.0   0.0        0.0        0.00        0        0

Recommended mirrors
node  mirror  predicted ms  actual ms
a     (none)
b     (none)

Prediction errors
pairs         count  median ms  90% ms  worst ms
pinged            0
never pinged      0
Left out: 1 pair with no route or no prediction.

Triples that no geometry could fit: 0
