2 nodes sent 20 pings in 10s.
Replies: 20 counted, 0 ignored as repeated or late.

Published coordinates
#  node  x ms  y ms  z ms  height ms  confidence  replies  updates
0  a      0.2   2.0   0.7        2.1        0.53       10        1
1  b     -0.3  -2.1   0.0        2.1        0.55       10        2

Recommended mirrors
node  mirror  predicted ms  actual ms
a     b              8.335     10.000
b     a              8.335     10.000

Prediction errors
pairs         count  median ms  90% ms  worst ms
pinged            1      1.665   1.665     1.665
never pinged      0

Worst predictions
from  to  predicted ms  actual ms
a     b          8.335     10.000

Triples that no geometry could fit: 0
