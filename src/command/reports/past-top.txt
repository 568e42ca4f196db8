5 nodes sent 300 pings in 1m0s.
Replies: 300 counted, 0 ignored as repeated or late.

Published coordinates
#  node    x ms  y ms  z ms  height ms  confidence  replies  updates
0  east    10.8   3.8  -2.7       13.9        0.93       60        6
1  west    -4.5  -2.3  -6.4        9.9        0.95       60        5
2  south  -10.0  -0.6  16.9       21.3        0.96       60       10
3  a        5.9   0.7   0.3        2.0        0.84       60        7
4  b       -9.0  -6.8  -0.5        8.4        0.90       60        6

Recommended mirrors
node   mirror  predicted ms  actual ms
east   west          40.616     40.000
west   east          40.616     40.000
south  west          55.230     60.000
a      east          22.346     34.000
b      west          27.003     25.000

Chosen mirrors
node   mirror  measured ms  probes
east   west         40.000       2
west   east         40.000       2
south  west         60.000       2
a      west         30.000       2
b      west         25.000       2
Probes: 10 sent, 10 answered.

Extra delay over the nearest mirror
pick         nearest  further  failed  mean ms  90% ms  worst ms
recommended        4        1       0    5.800  29.000    29.000
chosen             4        1       0    5.000  25.000    25.000

Prediction errors
pairs         count  median ms  90% ms  worst ms
pinged           10      5.173  11.654    41.397
never pinged      0

Triples that no geometry could fit: 3
