2 nodes sent 2 pings in 1s.
Replies: 2 counted, 0 ignored as repeated or late.
The run ended before 1 change in the scenario.
1 node never moved past the threshold. Try a lower --threshold.

Published coordinates
#  node  x ms  y ms  z ms  height ms  confidence  replies  updates
0  a     -1.2  -1.6   0.6        2.1        0.00        1        1
1  b      0.0   0.0   0.0        0.0        0.02        1        0

Recommended mirrors
node  mirror  predicted ms  actual ms
a     b              4.250     34.000
b     a              4.250     34.000

Prediction errors
pairs         count  median ms  90% ms  worst ms
pinged            1     29.750  29.750    29.750
never pinged      0

Worst predictions
from  to  predicted ms  actual ms
a     b          4.250     34.000

Triples that no geometry could fit: 0
