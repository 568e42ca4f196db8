2 nodes sent 20 pings in 10s.
Replies: 20 counted, 18 ignored as repeated or late.

Published coordinates
#  node  x ms  y ms  z ms  height ms  confidence  replies  updates
0  a      3.1   2.4   9.3       11.4        0.53       10        4
1  b     -7.6  -5.4  -7.3        9.9        0.55       10        4

Recommended mirrors
node  mirror  predicted ms  actual ms
a     b             42.517     50.000
b     a             42.517     50.000

Prediction errors
pairs         count  median ms  90% ms  worst ms
pinged            1      7.483   7.483     7.483
never pinged      0

Worst predictions
from  to  predicted ms  actual ms
a     b         42.517     50.000

Triples that no geometry could fit: 0
