4 nodes sent 1,680 pings in 7m0s.
Replies: 888 counted, 0 ignored as repeated or late.

Published coordinates
#  node   x ms   y ms   z ms  height ms  confidence  replies  updates
0  a      -2.4    6.5    6.2        4.7        0.85      222      178
1  b     -29.3   27.4   12.9        5.9        0.89      222      178
2  c     -26.0   31.8   16.3        5.4        0.95      222      166
3  d      71.9  -98.5  -26.3      124.6        0.99      222      167

Recommended mirrors
node  mirror  predicted ms  actual ms
a     b             45.363     20.000
b     c             17.832     20.000
c     b             17.832     20.000
d     a            261.890    300.000

Prediction errors
pairs         count  median ms  90% ms  worst ms
pinged            6      3.332  38.110    38.110
never pinged      0

Triples that no geometry could fit: 0
