4 nodes sent 7,200 pings in 30m0s.
Replies: 7,200 counted, 0 ignored as repeated or late.

Published coordinates
#  node     x ms   y ms  z ms  height ms  confidence  replies  updates
0  paris    23.0   17.5  -4.5        1.4        0.98    1,800       22
1  boston  -30.9  -23.5   9.5       13.9        0.99    1,800       19
2  ann      22.4   17.1  -4.3       15.1        0.99    1,800       14
3  bob     -29.7  -22.6   9.2        7.4        0.99    1,800       21

Recommended mirrors
node    mirror  predicted ms  actual ms
paris   boston        84.401     85.000
boston  paris         84.401     85.000
ann     paris         17.125     15.000
        boston        97.440     95.000
bob     boston        22.868     20.000
        paris         76.359     75.000

Prediction errors
pairs         count  median ms  90% ms  worst ms
pinged            6      1.359   2.868     2.868
never pinged      0

Worst predictions
from    to   predicted ms  actual ms
boston  bob        22.868     20.000
boston  ann        97.440     95.000
paris   ann        17.125     15.000
paris   bob        76.359     75.000
ann     bob        89.399     90.000

Triples that no geometry could fit: 0
