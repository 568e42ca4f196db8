2 nodes sent 20 pings in 10s.
Replies: 20 counted, 0 ignored as repeated or late.

Published coordinates
#  node  x ms  y ms  z ms  height ms  confidence  replies  updates
0  a      0.6   0.5   1.9        2.1        0.53       10        2
1  b     -1.4  -1.0  -1.3        2.1        0.55       10        2

Recommended mirrors
node  mirror  predicted ms  actual ms
a     b              8.207     10.000
b     a              8.207     10.000

Prediction errors
pairs         count  median ms  90% ms  worst ms
pinged            1      1.793   1.793     1.793
never pinged      0

Triples that no geometry could fit: 0
