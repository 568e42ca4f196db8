2 nodes sent 20 pings in 10s.
Replies: 20 counted, 0 ignored as repeated or late.
2 nodes never moved past the threshold. Try a lower --threshold.

Published coordinates
#  node   x ms  y ms  z ms  height ms  confidence  replies  updates
0  rack1   0.0   0.0   0.0        0.0        0.53       10        0
1  rack2   0.0   0.0   0.0        0.0        0.55       10        0

Recommended mirrors
node   mirror  predicted ms  actual ms
rack1  rack2          0.000      0.400
rack2  rack1          0.000      0.400

Prediction errors
pairs         count  median ms  90% ms  worst ms
pinged            1      0.400   0.400     0.400
never pinged      0

Worst predictions
from   to     predicted ms  actual ms
rack1  rack2         0.000      0.400

Triples that no geometry could fit: 0
