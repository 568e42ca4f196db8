4 nodes sent 240 pings in 1m0s.
Replies: 240 counted, 0 ignored as repeated or late.

Published coordinates
#  node   x ms  y ms  z ms  height ms  confidence  replies  updates
0  near    0.0   0.0   0.0        0.0        0.00       60        8
1  far   -22.9  -2.0  10.1       27.0        0.99       60        9
2  a       8.0   5.4  -6.7       15.5        0.99       60        7
3  b       0.0   0.0   0.0        0.0        0.00       60       10

Recommended mirrors
node  mirror  predicted ms  actual ms
near  (none)
far   (none)
a     far           78.359     80.000
b     (none)

Chosen mirrors
node  mirror  measured ms  probes
near  (none)            -       0
far   (none)            -       0
a     far          80.000       1
b     (none)            -       0
Probes: 1 sent, 1 answered.

Extra delay over the nearest mirror
pick         nearest  further  failed  mean ms  90% ms  worst ms
recommended        0        1       3   40.000  40.000    40.000
chosen             0        1       3   40.000  40.000    40.000

Prediction errors
pairs         count  median ms  90% ms  worst ms
pinged            1      1.641   1.641     1.641
never pinged      0
Left out: 5 pairs with no route or no prediction.

Triples that no geometry could fit: 0
