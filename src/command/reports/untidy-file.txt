3 nodes sent 6 pings in 4s.
Replies: 4 counted, 2 ignored as repeated or late.
3 nodes never moved past the threshold. Try a lower --threshold.

Published coordinates
#  node  x ms  y ms  z ms  height ms  confidence  replies  updates
0  a      0.0   0.0   0.0        0.0        0.00        1        0
1  b      0.0   0.0   0.0        0.0        0.02        2        0
2  c      0.0   0.0   0.0        0.0        0.02        1        0

Recommended mirrors
node  mirror  predicted ms  actual ms
a     b              0.000    100.000
b     a              0.000    100.000
c     a              0.000    100.001
      b              0.000      0.001

Prediction errors
pairs         count  median ms   90% ms  worst ms
pinged            3    100.000  100.001   100.001
never pinged      0

Worst predictions
from  to  predicted ms  actual ms
a     c          0.000    100.001
a     b          0.000    100.000
b     c          0.000      0.001

Triples that no geometry could fit: 0
