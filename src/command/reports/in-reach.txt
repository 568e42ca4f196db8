4 nodes sent 30 pings in 10s.
Replies: 15 counted, 0 ignored as repeated or late.
1 node never moved past the threshold. Try a lower --threshold.

Published coordinates
#  node  x ms  y ms  z ms  height ms  confidence  replies  updates
0  m      0.0   0.0   0.0        0.0        0.31        5        0
1  a     -1.7  -1.2  -0.4        2.1        0.45       10        2
2  b      0.0   0.0   0.0        0.0        0.00        0        0
3  c      0.0   0.0   0.0        0.0        0.00        0        0

Recommended mirrors
node  mirror  predicted ms  actual ms
m     (none)
a     m              4.187   all lost
b     (none)
c     (none)

Chosen mirrors
node  mirror  measured ms  probes
m     (none)            -       0
a     (none)            -       3
b     (none)            -       0
c     (none)            -       0
Probes: 3 sent, 0 answered.

Extra delay over the nearest mirror
pick         nearest  further  failed  mean ms  90% ms  worst ms
recommended        0        0       1
chosen             0        0       1

Prediction errors
pairs         count  median ms  90% ms  worst ms
pinged            1      5.813   5.813     5.813
never pinged      0
Left out: 5 pairs with no route or no prediction.

Triples that no geometry could fit: 0
