4 nodes sent 80 pings in 20s.
Replies: 80 counted, 0 ignored as repeated or late.

Published coordinates
#  node  x ms   y ms  z ms  height ms  confidence  replies  updates
0  a     -5.0   -7.9   1.9       10.0        0.87       20        4
1  b      4.5    5.4  -4.3        7.5        0.88       20        3
2  c      8.7  -10.7  -2.9       14.2        0.87       20        5
3  d     -9.8    9.4   3.7       13.9        0.88       20        5

Recommended mirrors
node  mirror  predicted ms  actual ms
a     b             34.932     40.000
b     (none)
c     d             56.199     60.000
d     (none)

Prediction errors
pairs         count  median ms  90% ms  worst ms
pinged            2      3.801   5.068     5.068
never pinged      0
Left out: 4 pairs with no route or no prediction.

Worst predictions
from  to  predicted ms  actual ms
a     b         34.932     40.000
c     d         56.199     60.000

Triples that no geometry could fit: 0
