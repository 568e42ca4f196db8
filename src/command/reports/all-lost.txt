3 nodes sent 5,400 pings in 30m0s.
Replies: 3,660 counted, 0 ignored as repeated or late.

Published coordinates
#  node  x ms  y ms  z ms  height ms  confidence  replies  updates
0  c     -6.7  -3.4   0.2        5.5        0.99      930        7
1  near  -7.6  -3.8  -0.2        7.3        0.99      930        4
2  far   14.0   6.1   8.6       15.9        0.99    1,800        6

Recommended mirrors
node  mirror  predicted ms  actual ms
c     near          13.880   all lost
      far           45.657     50.000
near  far           48.501     50.000
far   near          48.501     50.000

Chosen mirrors
node  mirror  measured ms  probes
c     far          50.000       4
near  far          50.000       1
far   near         50.000       1
Probes: 6 sent, 3 answered.

Extra delay over the nearest mirror
pick         nearest  further  failed  mean ms  90% ms  worst ms
recommended        2        0       1    0.000   0.000     0.000
chosen             3        0       0    0.000   0.000     0.000

Prediction errors
pairs         count  median ms  90% ms  worst ms
pinged            3      3.880   4.343     4.343
never pinged      0

Worst predictions
from  to   predicted ms  actual ms
c     far        45.657     50.000

Triples that no geometry could fit: 0
