4 nodes sent 1,692 pings in 7m3s.
Replies: 892 counted, 0 ignored as repeated or late.

Published coordinates
#  node   x ms   y ms   z ms  height ms  confidence  replies  updates
0  a      -0.6    4.8    5.5        7.2        0.94      223      178
1  b      -6.4    4.4   -1.8        7.0        0.88      223      178
2  c     -25.3   30.8   15.6        4.0        0.90      223      166
3  d      72.6  -99.4  -26.5      125.7        0.98      223      167

Recommended mirrors
node  mirror  predicted ms  actual ms
a     b             23.540     20.000
b     a             23.540     20.000
c     b             47.857     20.000
d     a            264.219    300.000

Prediction errors
pairs         count  median ms  90% ms  worst ms
pinged            6     27.857  38.547    38.547
never pinged      0

Triples that no geometry could fit: 0
