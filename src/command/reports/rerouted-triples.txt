4 nodes sent 40 pings in 10s.
Replies: 40 counted, 0 ignored as repeated or late.
4 nodes never moved past the threshold. Try a lower --threshold.

Published coordinates
#  node  x ms  y ms  z ms  height ms  confidence  replies  updates
0  a      0.0   0.0   0.0        0.0        0.43       10        0
1  b      0.0   0.0   0.0        0.0        0.44       10        0
2  c      0.0   0.0   0.0        0.0        0.42       10        0
3  d      0.0   0.0   0.0        0.0        0.38       10        0

Recommended mirrors
node  mirror  predicted ms  actual ms
a     b              0.000     10.000
b     a              0.000     10.000
c     a              0.000     50.000
d     a              0.000     10.000

Prediction errors
pairs         count  median ms  90% ms  worst ms
pinged            6     10.000  50.001    50.001
never pinged      0

Worst predictions
from  to  predicted ms  actual ms
b     d          0.000     50.001
a     c          0.000     50.000

Triples that no geometry could fit: 4
from  to  via  direct ms  detour ms
b     d   a       50.001     20.000
b     d   c       50.001     20.000
a     c   b       50.000     20.000
