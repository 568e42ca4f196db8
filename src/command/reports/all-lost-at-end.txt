5 nodes sent 300 pings in 1m0s.
Replies: 293 counted, 0 ignored as repeated or late.
The run ended before 1 change in the scenario.

Published coordinates
#  node    x ms  y ms  z ms  height ms  confidence  replies  updates
0  c        0.5   4.2   5.2        8.3        0.96       56        4
1  cut     -0.9   3.8   4.3       10.7        0.97       60        6
2  lossy   -3.4   0.7   8.2       10.5        0.97       60        5
3  healed   8.1  -5.8  -3.1       11.4        0.97       57        6
4  dead    -8.5  -9.4  -9.2       14.8        0.99       60        6

Recommended mirrors
node    mirror  predicted ms  actual ms
c       cut           20.590   no route
        lossy         24.851     30.000
        healed        34.756     40.000
        dead          44.797   all lost
cut     lossy         26.741     30.000
        healed        37.239     40.000
        dead          45.852     50.000
lossy   cut           26.741     30.000
        healed        39.383     40.000
        dead          46.041     50.000
healed  cut           37.239     40.000
        lossy         39.383     40.000
        dead          44.356     50.000
dead    healed        44.356     50.000
        cut           45.852     50.000
        lossy         46.041     50.000

Prediction errors
pairs         count  median ms  90% ms  worst ms
pinged            9      4.148   5.644     5.644
never pinged      0
Left out: 1 pair with no route or no prediction.

Triples that no geometry could fit: 0
