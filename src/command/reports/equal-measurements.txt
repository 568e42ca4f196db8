5 nodes sent 300 pings in 1m0s.
Replies: 300 counted, 0 ignored as repeated or late.

Published coordinates
#  node    x ms  y ms  z ms  height ms  confidence  replies  updates
0  east    10.8   3.8  -2.7       13.9        0.93       60        6
1  west    -4.5  -2.3  -6.4        9.9        0.95       60        5
2  south  -10.0  -0.6  16.9       21.3        0.96       60       10
3  a        7.8   0.5  -2.1        5.8        0.96       60        6
4  b       -9.0  -6.8  -0.5        8.4        0.91       60        6

Recommended mirrors
node   mirror  predicted ms  actual ms
east   west          40.616     40.000
       south         64.053     70.000
west   east          40.616     40.000
       south         55.230     60.000
south  west          55.230     60.000
       east          64.053     70.000
a      east          24.150     20.000
       west          29.084     30.000
       south         53.193     55.000
b      west          27.003     25.000
       east          44.827     25.000
       south         48.210     45.000

Chosen mirrors
node   mirror  measured ms  probes
east   west         40.000       2
west   east         40.000       2
south  west         60.000       2
a      east         20.000       3
b      east         25.000       3
Probes: 12 sent, 12 answered.

Extra delay over the nearest mirror
pick         nearest  further  failed  mean ms  90% ms  worst ms
recommended        5        0       0    0.000   0.000     0.000
chosen             5        0       0    0.000   0.000     0.000

Prediction errors
pairs         count  median ms  90% ms  worst ms
pinged           10      2.338   5.947    19.827
never pinged      0

Triples that no geometry could fit: 0
