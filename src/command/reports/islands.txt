4 nodes sent 7,200 pings in 30m0s.
Replies: 7,200 counted, 0 ignored as repeated or late.

Published coordinates
#  node   x ms   y ms   z ms  height ms  confidence  replies  updates
0  a       7.3    5.6   20.4       24.9        0.99    1,800        7
1  m1    -16.9  -12.0  -17.4       23.3        0.99    1,800        7
2  b     -10.5    6.5   20.2       24.9        0.99    1,800        7
3  m2     13.8  -13.6  -16.3       23.3        0.99    1,800        7

Recommended mirrors
node  mirror  predicted ms  actual ms
a     m1            96.472    100.000
m1    (none)
b     m2            96.472    100.000
m2    (none)

Chosen mirrors
node  mirror  measured ms  probes
a     m1          100.000       1
m1    (none)            -       0
b     m2          100.000       1
m2    (none)            -       0
Probes: 2 sent, 2 answered.

Extra delay over the nearest mirror
pick         nearest  further  failed  mean ms  90% ms  worst ms
recommended        2        0       0    0.000   0.000     0.000
chosen             2        0       0    0.000   0.000     0.000

Prediction errors
pairs         count  median ms  90% ms  worst ms
pinged            2      3.528   3.528     3.528
never pinged      0
Left out: 4 pairs with no route or no prediction.

Triples that no geometry could fit: 0
