# roundtrips
`roundtrips` shows how well clients could pick a nearby mirror without pinging every one. You give
it a table of the true delays between some machines, and it simulates them as nodes that ping a few
neighbors. From the replies, each node learns a position in an imaginary space, a height for its own
access delay and a confidence, as in the Vivaldi algorithm. The distance between two positions, plus
both heights, then predicts the delay between those nodes, even if they have never met.

The report gives each node's recommended mirrors, says how wrong the predictions were, and lists the
triples of nodes whose delays no geometry could fit. Nothing is sent over a real network.

## Picking mirrors
The file examples/small.txt has two mirrors and two clients:

    # Round trips in milliseconds, with a row and a column for each node.
    node paris    0  85  15  75
    node boston  85   0  95  20
    node ann     15  95   0  90
    node bob     75  20  90   0

    mirrors paris boston

Build the program, and run it on that file:

    stet build
    tmp/main examples/small.txt

It prints this report, which sends ann to paris and bob to boston:

    4 nodes sent 7,200 pings in 30m0s.
    Replies: 7,200 counted, 0 ignored as repeated or late.

    Published coordinates
    #  node     x ms   y ms  z ms  height ms  confidence  replies  updates
    0  paris    23.0   17.5  -4.5        1.4        0.98    1,800       22
    1  boston  -30.9  -23.5   9.5       13.9        0.99    1,800       19
    2  ann      22.4   17.1  -4.3       15.1        0.99    1,800       14
    3  bob     -29.7  -22.6   9.2        7.4        0.99    1,800       21

    Recommended mirrors
    node    mirror  predicted ms  actual ms
    paris   boston        84.401     85.000
    boston  paris         84.401     85.000
    ann     paris         17.125     15.000
            boston        97.440     95.000
    bob     boston        22.868     20.000
            paris         76.359     75.000

    Prediction errors
    pairs         count  median ms  90% ms  worst ms
    pinged            6      1.359   2.868     2.868
    never pinged      0

    Worst predictions
    from    to   predicted ms  actual ms
    boston  bob        22.868     20.000
    boston  ann        97.440     95.000
    paris   ann        17.125     15.000
    paris   bob        76.359     75.000
    ann     bob        89.399     90.000

    Triples that no geometry could fit: 0

## Reading the report
- **The summary** at the top counts the pings and the replies. It also says if the run ended before
  some of the scenario's changes, or if some nodes counted a reply but never published a move.
- **Published coordinates** are what the predictions are made from. A node adjusts its working
  coordinates as replies arrive, and publishes them only once they have moved past the threshold.
  `updates` counts how often it did. Its confidence goes from 0 to 0.99, and rises while its
  predictions match what it measures.
- **Recommended mirrors** are listed best first, by `predicted ms`. `actual ms` is the true delay at
  the end of the run. It says `no route` if the route is cut by then, and otherwise `all lost` if
  its loss is 100%. A node is recommended only mirrors that it had a route to at some time in the
  run, and its row says `(none)` if there are none to list.
- **Prediction errors** say how far the predictions are from the true delays. The pairs that never
  pinged each other have their own row, since they show how well the coordinates stand in for a
  ping. The pairs with the largest errors follow, as **Worst predictions**.
- **Triples that no geometry could fit** are those in which a detour through a third node is quicker
  than the direct route, so that some prediction among the three has to be wrong.

The file examples/world.txt has 24 cities, and a cut cable that makes Seoul's route to Tokyo worse
than a detour. So the report of `tmp/main examples/world.txt` ends like this:

    Triples that no geometry could fit: 2
    from   to     via        direct ms  detour ms
    seoul  tokyo  singapore    190.000    146.000
    seoul  tokyo  mumbai       190.000    189.000

## Options
Options go with the file's name, as in `tmp/main examples/world.txt --duration 9m --neighbors 8`.
The name `-` reads the scenario from standard input, and `--help` lists the options.

| Option | Default | What it sets |
|-|-|-|
| `--duration` | 30m | How long the nodes go on pinging, in simulated time. |
| `--interval` | 1s | The time between one node's pings. |
| `--timeout` | 5s | How long a node waits for a reply. |
| `--threshold` | 2ms | How far a node moves before it publishes again. |
| `--neighbors` | 16 | How many other nodes each one pings. |
| `--seed` | 1 | The random choices, such as the neighbors and the losses. |
| `--top` | 2 | How many mirrors are recommended to each node. |
| `--probe` | 0 | How many mirrors each node measures before it chooses one. |
| `--errors` | 5 | How many of the worst predictions are listed. |
| `--triples` | 5 | How many of the impossible triples are listed. |

The threshold has to be small beside the table's delays, since predictions mean nothing if the nodes
never move far enough to publish. For delays of a few milliseconds or less, try `--threshold 0s`.

The program exits with 1 for a mistake in the scenario, 2 for a wrong option or a file that can't be
read, and 3 if the report couldn't be written.

## Probing
A prediction can be wrong, and a recommended mirror can be dead. With `--probe N`, each node goes
down its recommendations after the run, past `--top` if need be, until N mirrors have answered a
probe. It chooses the one that measured quickest. A mirror that doesn't answer within `--timeout`
gets up to three probes.

    tmp/main examples/world.txt --probe 3

This adds two sections to the report, and changes nothing else. The first has a row for each node:

    Chosen mirrors
    node       mirror     measured ms  probes
    seattle    san-jose        20.000       3
    ...
    sydney     singapore       94.000       3
    Probes: 73 sent, 72 answered.

    Extra delay over the nearest mirror
    pick         nearest  further  failed  mean ms  90% ms  worst ms
    recommended       22        2       0    0.958   0.000    21.000
    chosen            24        0       0    0.000   0.000     0.000

The second judges each node's first recommendation, and its choice, by the actual delays. Here two
cities were recommended a mirror up to 21ms further than their nearest, and probing put both right.

A mirror is in reach if, at the end, its route has a delay no longer than the timeout and a loss
under 100%. Only nodes with a mirror in reach are judged. `failed` counts those with no pick, or one
that's out of reach, and the last three columns cover all the rest.

## The scenario file
Besides the table, a scenario can have route changes, losses, duplicates and restarts:

    # A row of round trips for each node, in milliseconds. A dash means that there's no route.
    node london    0  70  15  230
    node new-york  70  0  85  170
    node berlin    15 85   0    -
    node tokyo    230 170  -    0

    mirrors new-york berlin          # Without this line, every node is a mirror.

    loss 2%                          # of the messages on every route, in each direction
    loss 30% london tokyo            # on one route
    duplicate 1%                     # These arrive twice. It can name a route too.
    at 10m route london berlin 200   # Any change can have a time.
    at 20m loss 0%
    at 25m restart tokyo             # It comes back knowing nothing.

A line with no time is at 0s. Among the `loss` lines for the same time, a route's own rate wins over
the one for every route, in either order. Of two for the same route, or both for every route, the
last wins. A rate for every route at a later time replaces all the earlier ones. The same goes for
`duplicate`.

A `restart` names one node, which forgets its coordinates, its confidence and the pings that it was
waiting for. It's back at the origin at once, and publishes that if it's a move past the threshold.
Until it counts another reply it has no prediction, so it isn't recommended or chosen, gets no
recommendations, and is left out of the errors. It keeps its number, its neighbors and its turns,
and a mirror is still a mirror. The report's counts cover the whole run. A node can restart any
number of times.

In a long run the whole map drifts from the origin, which changes no prediction. A node that has
restarted doesn't drag the others back there. If they're far off, it jumps to them at its first
reply from one of them. Nodes that restart and then hear only from each other start a new map.

Nodes are numbered from 0, in the order of their rows. The table has to be symmetric, and a delay
can be up to a day. The search for triples takes most of the time on a large table: 500 nodes take
about a second, and 2,000 with random delays take about 20 seconds and 240 MB.

## Limits
- A mirror that has just restarted is ranked after one reply, before it has found its place, so it
  can draw clients from far away.
- Few neighbors give poor picks. In examples/world.txt, 15 of the 24 first picks aren't the nearest
  with `--neighbors 3`, against 2 with the default.
- A node never replaces its neighbors. If it restarts after they have all gone, it never gets a
  prediction again.
- An interval far below the round trips gives wrong predictions at full confidence. Two nodes that
  are 4,000ms apart predict about 5,100ms with `--interval 1ms`.
- The map drifts in a long run, so a node that returns from days of total loss disturbs the others.
- So do nodes that restart together, count 100 replies from each other alone, and then rejoin a map
  that has drifted. That can spoil most picks.

## What's proved
The compiler proves these rules for every input.

- **Neighbors.** A node pings only nodes that it has a route to, in the table or by a change before
  the end of the run. It's given as many different neighbors as its routes and `--neighbors` allow.
- **Replies.** A reply counts exactly when it's the first to answer a ping, comes from the node that
  was pinged, and arrives within the timeout, with no restart of the pinging node in between. It's
  timed from that ping, and is used once to update the node's coordinates, with that time and the
  reply's estimate. Any other reply changes nothing in the node.
- **Publishing.** A node's published position or height changes only when the working one is further
  from it than the threshold. It always changes once that's by more than a nanosecond, which allows
  for rounding. Each reply or restart that changes either counts as one update. Nothing else does.
- **Restarts.** A node restarts only if the scenario has a restart for it before the end. That puts
  its working position at the origin and its working height and confidence at 0, and keeps its
  counts of pings and replies. Until it counts another reply, it's never recommended or chosen, and
  gets no recommendations.
- **Recommendations.** A node is recommended only mirrors that it has a route to, in the same sense
  as for neighbors, and never itself. They're in order of predicted delay, from the published
  coordinates, and then of node number. A mirror that has such a route and a prediction is left out
  only if the list is full of better ones.
- **Probes.** A node probes only mirrors that it has a route to, in the same sense as for neighbors.
  When it tries a mirror, it sends at most three probes, and gives up only after the third. A reply
  counts exactly when it's the first to answer the latest probe, comes from that mirror, and arrives
  within the timeout. It's timed from that probe. A node counts no more answers than `--probe`.
- **Choosing.** A node chooses the mirror that measured quickest among those that answered it in
  time, with ties settled by node number. It chooses none only if none answered.
- **Triples.** Each listed triple has the table's delays, and a detour that's quicker than the
  direct route. None is listed twice. They're in order of how much they save and then of node
  number, and one is left out only if the list is full of worse ones. The count of all such triples
  is exact.
- **The network.** Each time a message is sent, at most two copies arrive, unaltered, and neither
  before it was sent. Messages arrive in the order that they're due.
- **Options.** The command hands the scenario and each option unchanged to the part that uses it,
  and writes the report unchanged.
- **Repeatable runs.** The same file, options and seed give the same report. The compiler checks
  that the run can't read a clock, or any random number that doesn't come from the seed.

These proofs don't say that predictions are accurate, or that a run finishes or never panics. They
also rely on these steps, which are only tested:
- Your file is read correctly, its changes are made to the table, and the results are printed.
- The arithmetic of distances, predicted delays and the threshold is right.
- The nodes are given your timeout, your threshold and the right time. They ping each neighbor, and
  each restart is made once, at its time.
- Each mirror is tried once, in the recommended order. Probing waits out each timeout, and doesn't
  stop early.
- A message takes the right time, and is lost or doubled at the given rates.

## What's only tested
- Distances and predicted delays are compared with whole-number arithmetic.
- A measurement never makes a node's working prediction for that neighbor worse. Nodes spread out in
  all three dimensions, converge on tables of 2 to 30 nodes that fit, and follow route changes. They
  may not find the best fit, least of all with few neighbors.
- The loop that drives the nodes is compared with a slow model that has missing routes, route
  changes, restarts and timeouts. Losses, duplicates, the spacing of turns and the random draw of
  neighbors have their own tests.
- Each route's rates of loss and of duplicates are compared with a model at each time. Swapping a
  route's own rate with one for every route leaves the report alone.
- Scenarios are read as described, and rounding their delays makes no impossible triples.
- The errors and their statistics follow their definitions.
- The loop that drives the probes, and the extra delays, are compared with models that have missing,
  cut and lossy routes. Partial losses, and the longest timeout on a large table, have their own
  tests.
- `--probe` changes nothing in the report but its two sections.
- A restart at 0s changes nothing in the report. Restarts disturb the other nodes little, however
  far the map has drifted, apart from the case under "Limits".
- All that's printed is only tested. The table of coordinates is compared with a model of the
  threshold rule. The recommendations are compared with that table, and with a model that has
  missing, cut and lossy routes.
- A run with no routes ends at once.

## What's checked at run time
The program checks as it runs that a height is never negative, that a confidence is from 0 to 0.99,
and that a prediction isn't too large for the clock.
