2 nodes sent 1,200 pings in 10m0s.
Replies: 1,200 counted, 0 ignored as repeated or late.
2 nodes never moved past the threshold. Try a lower --threshold.

Published coordinates
#  node  x ms  y ms  z ms  height ms  confidence  replies  updates
0  m      0.0   0.0   0.0        0.0        0.99      600        0
1  a      0.0   0.0   0.0        0.0        0.99      600        0

Recommended mirrors
node  mirror  predicted ms  actual ms
m     (none)
a     m              0.000     40.000

Chosen mirrors
node  mirror  measured ms  probes
m     (none)            -       0
a     m            40.000       1
Probes: 1 sent, 1 answered.

Extra delay over the nearest mirror
pick         nearest  further  failed  mean ms  90% ms  worst ms
recommended        1        0       0    0.000   0.000     0.000
chosen             1        0       0    0.000   0.000     0.000

Prediction errors
pairs         count  median ms  90% ms  worst ms
pinged            1     40.000  40.000    40.000
never pinged      0

Worst predictions
from  to  predicted ms  actual ms
m     a          0.000     40.000

Triples that no geometry could fit: 0
