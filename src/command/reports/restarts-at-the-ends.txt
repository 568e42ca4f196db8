4 nodes sent 40 pings in 10s.
Replies: 40 counted, 0 ignored as repeated or late.
The run ended before 2 changes in the scenario.

Published coordinates
#  node   x ms   y ms  z ms  height ms  confidence  replies  updates
0  near    3.4    4.1   4.7       11.8        0.54       10        5
1  far   -19.1   -2.2   8.6       22.6        0.48       10        7
2  a       8.0    5.4  -6.7       13.3        0.54       10        6
3  b      10.1  -12.3  -2.3       16.7        0.53       10        6

Recommended mirrors
node  mirror  predicted ms  actual ms
near  far           58.077     70.000
far   near          58.077     70.000
a     near          37.509     40.000
      far           67.936     80.000
b     near          47.506     50.000
      far           72.049     90.000

Prediction errors
pairs         count  median ms  90% ms  worst ms
pinged            6     11.672  17.951    17.951
never pinged      0

Worst predictions
from  to   predicted ms  actual ms
far   b          72.049     90.000
far   a          67.936     80.000
near  far        58.077     70.000
a     b          48.328     60.000
near  b          47.506     50.000

Triples that no geometry could fit: 0
