4 nodes sent 240 pings in 1m0s.
Replies: 240 counted, 0 ignored as repeated or late.

Published coordinates
#  node   x ms   y ms  z ms  height ms  confidence  replies  updates
0  near    0.0    0.0   0.0        0.0        0.00       60        8
1  far   -22.9   -2.0  10.1       27.0        0.99       60        9
2  a       8.0    5.4  -6.7       15.5        0.99       60        7
3  b      13.2  -14.4  -2.1       18.7        0.98       60        9

Recommended mirrors
node  mirror  predicted ms  actual ms
near  (none)
far   (none)
a     far           78.359     80.000
b     far           85.743     90.000

Prediction errors
pairs         count  median ms  90% ms  worst ms
pinged            3      4.257   4.836     4.836
never pinged      0
Left out: 3 pairs with no route or no prediction.

Worst predictions
from  to  predicted ms  actual ms
a     b         55.164     60.000
far   b         85.743     90.000
far   a         78.359     80.000

Triples that no geometry could fit: 0
