4 nodes sent 4 pings in 1s.
Replies: 4 counted, 0 ignored as repeated or late.
The run ended before 1 change in the scenario.

Published coordinates
#  node  x ms  y ms  z ms  height ms  confidence  replies  updates
0  hub    1.3   4.0   2.7        5.0        0.00        1        1
1  a      7.1  -3.4   2.4        4.4        0.02        1        1
2  b     -2.8  -3.8  -0.6        4.4        0.02        1        1
3  c      3.8   3.3  -6.4        4.4        0.02        1        1

Recommended mirrors
node  mirror  predicted ms  actual ms
hub   b             18.750     80.000
a     hub           18.750     80.000
      b             19.042      7.000
b     hub           18.750     80.000
c     hub           18.750     80.000

Chosen mirrors
node  mirror  measured ms  probes
hub   b            80.000       1
a     b             7.000       2
b     hub          80.000       1
c     hub          80.000       1
Probes: 5 sent, 5 answered.

Extra delay over the nearest mirror
pick         nearest  further  failed  mean ms  90% ms  worst ms
recommended        3        1       0   18.250  73.000    73.000
chosen             4        0       0    0.000   0.000     0.000

Prediction errors
pairs         count  median ms  90% ms  worst ms
pinged            3     61.250  61.250    61.250
never pinged      1     12.042  12.042    12.042
Left out: 2 pairs with no route or no prediction.

Triples that no geometry could fit: 0
