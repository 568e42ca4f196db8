# roundtrips
Simulated nodes learn coordinates from occasional pings, and then predict their delays to machines
that they have never contacted. Each keeps a position, a height for its own access delay and a
confidence, and nudges them as if springs joined it to its neighbors, as in the Vivaldi algorithm.

You give it a delay table, route changes and losses. It prints each node's recommended mirrors, the
prediction errors, and the triples of nodes whose delays no geometry could fit.

## Running it
    stet build
    tmp/main examples/world.txt
    tmp/main examples/world.txt --duration 9m --neighbors 8 --threshold 10ms
    tmp/main --help

The first run ends like this, since a cut cable has made Seoul's route to Tokyo worse than a detour:

    Triples that no geometry could fit: 2
    from   to     via        direct ms  detour ms
    seoul  tokyo  singapore    190.000    146.000
    seoul  tokyo  mumbai       190.000    189.000

It exits with 1 for a mistake in the scenario, 2 for a wrong option or a file that can't be read,
and 3 if the report couldn't be written.

## The scenario file
    # A row of round trips for each node, in milliseconds. A dash means that there's no route.
    node london    0  70  15  230
    node new-york  70  0  85  170
    node berlin    15 85   0    -
    node tokyo    230 170  -    0

    mirrors new-york berlin          # Without this line, every node is a mirror.

    loss 2%                          # of the messages on every route, in each direction
    loss 30% london tokyo            # on one route
    duplicate 1%                     # These arrive twice. It can name a route too.
    at 10m route london berlin 200   # Any change can have a time.
    at 20m loss 0%

Nodes are numbered from 0, in the order of their rows. The table has to be symmetric, and a delay
can be up to a day. The search for triples takes most of the time on a large table: 500 nodes take
about a second, and 2,000 with random delays take about 20 seconds and 240 MB.

## What's proved
- A node counts a reply at most once, only if it has the number of a ping that the node sent to
  the replier, and times it from that ping. It does count one that answers an awaited ping in time.
  Any other reply changes nothing in the node.
- A node's published position or height changes only when the working one is further from it than
  the threshold. A counted reply that takes it that far publishes it.
- A node's recommendations are other nodes that are mirrors, in order of predicted delay and then
  of node number. A mirror that has a prediction is left out only if the list is full of better ones.
- In each listed triple the detour is quicker than the direct route, and the count of such triples
  is exact.

## What's only tested
- The arithmetic of distances and predicted delays, which those proofs take as given.
- The springs: a measurement never makes the prediction for that neighbor worse, and nodes converge
  on a table that fits and follow route changes. Springs don't promise the best fit, least of all
  with few neighbors.
- The network and the loop that drives the nodes, and that a seed repeats its report.
- That the listed triples are the worst ones, the error statistics, reading the scenario, and all
  that's printed.

That a height is never negative, and that a confidence is from 0 to 0.99, are checked at run time.
