5 nodes sent 300 pings in 1m0s.
Replies: 260 counted, 0 ignored as repeated or late.
The run ended before 1 change in the scenario.

Published coordinates
#  node    x ms  y ms  z ms  height ms  confidence  replies  updates
0  c       10.9   3.0   7.3       16.8        0.85       38        9
1  cut      8.8   1.9   6.1        9.8        0.92       57        6
2  added    3.6   7.6   5.7        9.6        0.93       45        8
3  late     6.2  -6.9  -0.9       11.0        0.94       60        5
4  far    -24.3  -9.2  -7.6       28.2        0.95       60        9

Recommended mirrors
node   mirror  predicted ms  actual ms
c      cut           29.304   no route
       added         35.130     45.000
       far           85.162     90.000
cut    added         27.064     30.000
       late          32.315     30.000
       far           75.490     80.000
added  cut           27.064     30.000
       late          36.665     40.000
       far           72.946     70.000
late   cut           32.315     30.000
       added         36.665     40.000
       far           70.522     70.000
far    late          70.522     70.000
       added         72.946     70.000
       cut           75.490     80.000

Chosen mirrors
node   mirror  measured ms  probes
c      added        45.000       4
cut    added        30.000       1
added  cut          30.000       1
late   cut          30.000       1
far    late         70.000       1
Probes: 8 sent, 5 answered.

Extra delay over the nearest mirror
pick         nearest  further  failed  mean ms  90% ms  worst ms
recommended        4        0       1    0.000   0.000     0.000
chosen             5        0       0    0.000   0.000     0.000

Prediction errors
pairs         count  median ms  90% ms  worst ms
pinged            8      2.946   9.870     9.870
never pinged      0
Left out: 2 pairs with no route or no prediction.

Triples that no geometry could fit: 0
