2 nodes sent 0 pings in 8760000h0m0s.
Replies: 0 counted, 0 ignored as repeated or late.
The run ended before 1 change in the scenario.

Published coordinates
#  node  x ms  y ms  z ms  height ms  confidence  replies  updates
0  a      0.0   0.0   0.0        0.0        0.00        0        0
1  b      0.0   0.0   0.0        0.0        0.00        0        0

Recommended mirrors
node  mirror  predicted ms  actual ms
a     (none)
b     (none)

Chosen mirrors
node  mirror  measured ms  probes
a     (none)            -       0
b     (none)            -       0
Probes: 0 sent, 0 answered.

Extra delay over the nearest mirror
pick         nearest  further  failed  mean ms  90% ms  worst ms
recommended        0        0       0
chosen             0        0       0

Prediction errors
pairs         count  median ms  90% ms  worst ms
pinged            0
never pinged      0
Left out: 1 pair with no route or no prediction.

Triples that no geometry could fit: 0
