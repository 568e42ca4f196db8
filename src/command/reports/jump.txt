3 nodes sent 180 pings in 1m0s.
Replies: 180 counted, 0 ignored as repeated or late.

Published coordinates
#  node   x ms   y ms   z ms  height ms  confidence  replies  updates
0  m     -78.8  -39.1  -10.0       12.5        0.75       60       59
1  a     -78.8  -39.1  -10.0        0.0        0.02       60       61
2  far   123.1   55.2   76.7      142.1        0.96       60       60

Recommended mirrors
node  mirror  predicted ms  actual ms
m     far          393.594    400.000
a     m             12.516     10.000
      far          381.079    400.000
far   m            393.594    400.000

Prediction errors
pairs         count  median ms  90% ms  worst ms
pinged            3      6.406  18.921    18.921
never pinged      0

Worst predictions
from  to   predicted ms  actual ms
a     far       381.079    400.000
m     far       393.594    400.000
m     a          12.516     10.000

Triples that no geometry could fit: 0
