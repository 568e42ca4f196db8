5 nodes sent 300 pings in 1m0s.
Replies: 270 counted, 0 ignored as repeated or late.
The run ended before 2 changes in the scenario.

Published coordinates
#  node    x ms  y ms  z ms  height ms  confidence  replies  updates
0  east    10.9   4.1  -2.7       13.9        0.96       53        6
1  west    -4.5  -2.3  -6.4        9.9        0.96       52        5
2  south  -10.0  -0.6  16.9       21.3        0.97       60       10
3  a        6.5  -1.1  -2.0        7.8        0.98       53        4
4  b      -10.2  -6.9   1.3       10.4        0.96       52        6

Recommended mirrors
node   mirror  predicted ms  actual ms
east   west          40.847     40.000
       south         64.213     70.000
west   east          40.847     40.000
       south         55.230     60.000
south  west          55.230     60.000
       east          64.213     70.000
a      east          28.549   no route
       west          29.676     30.000
b      west          30.996   all lost
       east          48.420     50.000

Chosen mirrors
node   mirror  measured ms  probes
east   west         40.000       1
west   east         40.000       1
south  west         60.000       1
a      west         30.000       4
b      east         50.000       4
Probes: 11 sent, 5 answered.

Extra delay over the nearest mirror
pick         nearest  further  failed  mean ms  90% ms  worst ms
recommended        3        0       2    0.000   0.000     0.000
chosen             4        1       0    1.000   5.000     5.000

Prediction errors
pairs         count  median ms  90% ms  worst ms
pinged            9      1.580   5.996     5.996
never pinged      0
Left out: 1 pair with no route or no prediction.

Triples that no geometry could fit: 0
