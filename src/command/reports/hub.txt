4 nodes sent 4 pings in 1s.
Replies: 4 counted, 0 ignored as repeated or late.

Published coordinates
#  node  x ms  y ms  z ms  height ms  confidence  replies  updates
0  hub    1.3   4.0   2.7        5.0        0.00        1        1
1  a      7.1  -3.4   2.4        4.4        0.02        1        1
2  b     -2.8  -3.8  -0.6        4.4        0.02        1        1
3  c      3.8   3.3  -6.4        4.4        0.02        1        1

Recommended mirrors
node  mirror  predicted ms  actual ms
hub   (none)
a     hub           18.750     80.000
b     hub           18.750     80.000
c     hub           18.750     80.000

Prediction errors
pairs         count  median ms  90% ms  worst ms
pinged            3     61.250  61.250    61.250
never pinged      0
Left out: 3 pairs with no route or no prediction.

Worst predictions
from  to  predicted ms  actual ms
hub   a         18.750     80.000
hub   b         18.750     80.000
hub   c         18.750     80.000

Triples that no geometry could fit: 0
