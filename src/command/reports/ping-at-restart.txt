2 nodes sent 120 pings in 1m0s.
Replies: 120 counted, 0 ignored as repeated or late.
2 nodes never moved past the threshold. Try a lower --threshold.

Published coordinates
#  node  x ms  y ms  z ms  height ms  confidence  replies  updates
0  m      0.0   0.0   0.0        0.0        0.99       60        0
1  a      0.0   0.0   0.0        0.0        0.13       60        0

Recommended mirrors
node  mirror  predicted ms  actual ms
m     (none)
a     m              0.000     40.000

Prediction errors
pairs         count  median ms  90% ms  worst ms
pinged            1     40.000  40.000    40.000
never pinged      0

Worst predictions
from  to  predicted ms  actual ms
m     a          0.000     40.000

Triples that no geometry could fit: 0
