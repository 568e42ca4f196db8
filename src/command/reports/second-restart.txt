4 nodes sent 240 pings in 1m0s.
Replies: 180 counted, 0 ignored as repeated or late.

Published coordinates
#  node   x ms   y ms  z ms  height ms  confidence  replies  updates
0  near    0.0    0.0   0.0        0.0        0.00       30        8
1  far   -22.9   -2.0  10.1       27.0        0.99       50        9
2  a       8.0    5.4  -6.7       15.5        0.99       50        7
3  b      13.1  -14.7  -2.2       20.7        0.99       50       10

Recommended mirrors
node  mirror  predicted ms  actual ms
near  (none)
far   (none)
a     far           78.359     80.000
b     far           87.895     90.000

Prediction errors
pairs         count  median ms  90% ms  worst ms
pinged            3      2.105   2.610     2.610
never pinged      0
Left out: 3 pairs with no route or no prediction.

Triples that no geometry could fit: 0
