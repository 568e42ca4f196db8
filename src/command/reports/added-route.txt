3 nodes sent 20 pings in 10s.
Replies: 10 counted, 0 ignored as repeated or late.
The run ended before 1 change in the scenario.

Published coordinates
#  node  x ms  y ms  z ms  height ms  confidence  replies  updates
0  a      3.3   6.5  -4.7        8.8        0.21        5        3
1  b     -5.0  -5.0   3.8        7.7        0.24        5        3
2  c      0.0   0.0   0.0        0.0        0.00        0        0

Recommended mirrors
node  mirror  predicted ms  actual ms
a     b             33.002     50.000
b     a             33.002     50.000
c     (none)

Prediction errors
pairs         count  median ms  90% ms  worst ms
pinged            1     16.998  16.998    16.998
never pinged      0
Left out: 2 pairs with no route or no prediction.

Worst predictions
from  to  predicted ms  actual ms
a     b         33.002     50.000

Triples that no geometry could fit: 0
