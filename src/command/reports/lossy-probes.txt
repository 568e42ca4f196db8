6 nodes sent 1,440 pings in 2m0s.
Replies: 999 counted, 606 ignored as repeated or late.

Published coordinates
#  node   x ms   y ms   z ms  height ms  confidence  replies  updates
0  east    3.6  -19.3  -20.5       20.3        0.93      160       16
1  west   10.1   -8.3   -8.0        5.4        0.93      163       23
2  south   6.4   10.2    5.1       13.1        0.97      175       18
3  a       1.4  -21.0  -22.0        5.8        0.84      178       19
4  b       0.2   -6.2   -2.4       11.1        0.94      162       11
5  c       4.4   13.2    7.3       11.6        0.90      161       18

Recommended mirrors
node   mirror  predicted ms  actual ms
east   west          43.586     40.000
west   south         41.419     60.000
south  west          41.419     60.000
a      east          29.326     20.000
b      west          27.982     25.000
c      south         28.896     30.000

Chosen mirrors
node   mirror  measured ms  probes
east   west         40.000       3
west   east         40.000       3
south  west         60.000       2
a      east         20.000       4
b      west         25.000       3
c      south        30.000       3
Probes: 18 sent, 12 answered.

Extra delay over the nearest mirror
pick         nearest  further  failed  mean ms  90% ms  worst ms
recommended        5        1       0    3.333  20.000    20.000
chosen             6        0       0    0.000   0.000     0.000

Prediction errors
pairs         count  median ms  90% ms  worst ms
pinged           10      2.550   9.326    12.612
never pinged      5      9.674  19.805    19.805

Worst predictions
from  to     predicted ms  actual ms
b     c            44.805     25.000
west  south        41.419     60.000
a     c            62.612     50.000

Triples that no geometry could fit: 0
