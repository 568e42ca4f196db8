# roundtrips
Simulated nodes learn coordinates from occasional pings, and then predict their delays to machines
that they have never contacted. Each keeps a position, a height for its own access delay and a
confidence, and nudges them as if springs joined it to its neighbors, as in the Vivaldi algorithm.

You give it a delay table, route changes, losses and restarts. It prints each node's recommended
mirrors, the prediction errors, and the triples of nodes whose delays no geometry could fit.

## Running it
    stet build
    tmp/main examples/world.txt
    tmp/main examples/world.txt --duration 9m --neighbors 8 --threshold 10ms
    tmp/main --help

The first run ends like this, since a cut cable has made Seoul's route to Tokyo worse than a detour:

    Triples that no geometry could fit: 2
    from   to     via        direct ms  detour ms
    seoul  tokyo  singapore    190.000    146.000
    seoul  tokyo  mumbai       190.000    189.000

The threshold, which is 2ms by default, has to be small beside the table's delays. Predictions use
the published coordinates, so they mean nothing if the nodes never move far enough to publish. The
summary at the top of the report says how many counted a reply but never did. For delays of a few
milliseconds or less, try `--threshold 0s`.

A node is recommended only mirrors that it had a route to at some time in the run, and its row says
`(none)` if that leaves none. If a listed mirror's route is cut at the end, `actual ms` says
`no route`. Otherwise, if its loss is 100% then, it says `all lost`.

It exits with 1 for a mistake in the scenario, 2 for a wrong option or a file that can't be read,
and 3 if the report couldn't be written.

## Probing
A prediction can be wrong, and a recommended mirror can be dead. With `--probe N`, each node goes
down its recommendations after the run, past `--top` if need be, until N mirrors have answered a
probe. It chooses the one that measured quickest. A mirror that doesn't answer within `--timeout`
gets up to three probes.

    tmp/main examples/world.txt --probe 3

This adds two sections to the report, and changes nothing else. The first has a row for each node:

    Chosen mirrors
    node       mirror     measured ms  probes
    seattle    san-jose        20.000       3
    ...
    sydney     singapore       94.000       3
    Probes: 73 sent, 72 answered.

    Extra delay over the nearest mirror
    pick         nearest  further  failed  mean ms  90% ms  worst ms
    recommended       22        2       0    0.958   0.000    21.000
    chosen            24        0       0    0.000   0.000     0.000

The second judges each node's first recommendation, and its choice, by the actual delays. Here two
cities were recommended a mirror up to 21ms further than their nearest, and probing put both right.

A mirror is in reach if, at the end, its route has a delay no longer than the timeout and a loss
under 100%. Only nodes with a mirror in reach are judged. `failed` counts those with no pick, or one
that's out of reach, and the last three columns cover all the rest.

## The scenario file
    # A row of round trips for each node, in milliseconds. A dash means that there's no route.
    node london    0  70  15  230
    node new-york  70  0  85  170
    node berlin    15 85   0    -
    node tokyo    230 170  -    0

    mirrors new-york berlin          # Without this line, every node is a mirror.

    loss 2%                          # of the messages on every route, in each direction
    loss 30% london tokyo            # on one route
    duplicate 1%                     # These arrive twice. It can name a route too.
    at 10m route london berlin 200   # Any change can have a time.
    at 20m loss 0%
    at 25m restart tokyo             # It comes back knowing nothing.

A line with no time is at 0s. Among the `loss` lines for the same time, a route's own rate wins over
the one for every route, in either order. Of two for the same route, or both for every route, the
last wins. A rate for every route at a later time replaces all the earlier ones. The same goes for
`duplicate`.

A `restart` names one node, which forgets its coordinates, its confidence and the pings that it was
waiting for. It's back at the origin at once, and publishes that if it's a move past the threshold.
Until it counts another reply it has no prediction, so it isn't recommended or chosen, gets no
recommendations, and is left out of the errors. It keeps its neighbors and its turns, and the
report's counts still cover the whole run. A node can restart any number of times.

In a long run the whole map drifts from the origin, which changes no prediction. A node that has
restarted doesn't drag the others back there. If they're far off, it jumps to them at its first
reply from one of them. Nodes that restart and then hear only from each other start a new map.

Nodes are numbered from 0, in the order of their rows. The table has to be symmetric, and a delay
can be up to a day. The search for triples takes most of the time on a large table: 500 nodes take
about a second, and 2,000 with random delays take about 20 seconds and 240 MB.

## What's proved
- **Neighbors.** A node pings only nodes that it has a route to, in the table or by a change before
  the end of the run. It's given as many different neighbors as its routes and `--neighbors` allow.
- **Replies.** A reply counts exactly when it's the first to answer a ping, comes from the node that
  was pinged, and arrives within the timeout, with no restart of the pinging node in between. It's
  timed from that ping, and goes to the node's spring once, with that time and the reply's estimate.
  Any other reply changes nothing in the node.
- **Publishing.** A node's published position or height changes only when the working one is further
  from it than the threshold. It always changes once that's by more than a nanosecond, which allows
  for rounding. Each reply or restart that changes either counts as one update. Nothing else does.
- **Restarts.** A node restarts only if the scenario has a restart for it before the end. That puts
  its working position at the origin and its working height and confidence at 0, and keeps its
  counts of pings and replies. Until it counts another reply, it's never recommended or chosen, and
  gets no recommendations.
- **Recommendations.** A node is recommended only mirrors that it has a route to, in the same sense
  as for neighbors, and never itself. They're in order of predicted delay, from the published
  coordinates, and then of node number. A mirror that has such a route and a prediction is left out
  only if the list is full of better ones.
- **Probes.** A node probes only mirrors that it has a route to, in the same sense as for neighbors.
  When it tries a mirror, it sends at most three probes, and gives up only after the third. A reply
  counts exactly when it's the first to answer the latest probe, comes from that mirror, and arrives
  within the timeout. It's timed from that probe. A node counts no more answers than `--probe`.
- **Choosing.** A node chooses the mirror that measured quickest among those that answered it in
  time, with ties settled by node number. It chooses none only if none answered.
- **Triples.** Each listed triple has the table's delays, and a detour that's quicker than the
  direct route. None is listed twice. They're in order of how much they save and then of node
  number, and one is left out only if the list is full of worse ones. The count of all such triples
  is exact.
- **The network.** Each time a message is sent, at most two copies arrive, unaltered, and neither
  before it was sent. Messages arrive in the order that they're due.
- **Options.** The command hands the scenario and each option unchanged to the part that uses it,
  and writes the report unchanged.
- **Repeatable runs.** The same file, options and seed give the same report. The compiler checks
  that the run can't read a clock, or any random number that doesn't come from the seed.

These proofs don't say that predictions are accurate, or that a run finishes or never panics. They
also rely on these steps, which are only tested:
- Reading your file, making its changes to the table, and printing the results.
- The arithmetic of distances, predicted delays and the threshold.
- Driving the nodes: giving them your timeout, your threshold and the right time, having them ping
  each neighbor, and making each restart once, at its time.
- Driving the probes: trying each mirror once, in the recommended order, waiting out each timeout,
  and not stopping early.
- How long a message takes, and whether it's lost or doubled.

## What's only tested
- Distances and predicted delays, against whole-number arithmetic.
- The springs: a measurement never makes a node's working prediction for that neighbor worse, and
  nodes spread out in all three dimensions, converge on tables of 2 to 30 nodes that fit, and follow
  route changes. Springs don't promise the best fit, least of all with few neighbors.
- The loop that drives the nodes, against a slow model with missing routes, route changes, restarts
  and timeouts. Losses, duplicates, the spacing of turns and the random draw of neighbors have their
  own tests.
- Which rate of loss and of duplicates a route has at each time, against a model, and that swapping
  a route's own rate with one for every route leaves the report alone.
- Reading the scenario, and that rounding its delays makes no impossible triples.
- The errors and their statistics.
- The loop that drives the probes, and the extra delays, against models with missing, cut and lossy
  routes. Partial losses, and the longest timeout on a large table, have their own tests.
- That `--probe` changes nothing in the report but its two sections.
- That a restart at 0s changes nothing in the report, and that restarts disturb the other nodes
  little, however far the map has drifted.
- All that's printed. The table of coordinates is compared with a model of the threshold rule, and
  the recommendations with that table, and with a model that has missing, cut and lossy routes.
- That a run with no routes ends at once.

## What's checked at run time
That a height is never negative, that a confidence is from 0 to 0.99, and that a prediction isn't
too large for the clock.
