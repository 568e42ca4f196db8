# Notes
## Rules that must always hold
1. A reply counts at most once, and only against the ping or probe that caused it. Any other
   reply changes nothing. That holds across restarts too.
2. I'm never recommended a mirror that I never had a route to. The others are listed by predicted
   delay, with ties settled by node number, and none that's left out is better than one that's
   listed.
3. A node's published position changes only after its working position has moved past the
   threshold, and it does change once that's by more than a nanosecond.
4. A measurement never makes my working prediction for that neighbor worse, and no height is
   negative.
5. A triple is reported only if no geometry could fit its delays, and every such triple is counted.
   A listed triple has the table's delays, is listed once, and is worse than any that's left out.
6. The same file, options and seed give the same report.
7. A node pings or probes only nodes that the scenario gives it a route to, and has as many
   neighbors as those and `--neighbors` allow.
8. Swapping a single route's rate with one for every route, at the same time, never changes the
   report, unless the swap also reverses two competing lines. Of those, the last still wins.
9. A node's chosen mirror answered one of its probes in time, and none that answered it measured
   quicker. Ties are settled by node number.
10. Apart from its two sections, `--probe` changes nothing in the report.
11. A node that has counted no reply since it last restarted is never recommended or chosen.
12. Restarts play no part in the report of a scenario that has none, or has them only at 0s.
13. A restart disturbs the other nodes about as little after a week as after half an hour. The
    exception is nodes that restart together, count 100 replies from each other alone, and then
    rejoin a map that has drifted. They can spoil most picks.

## Other rules
- A node's neighbors are chosen at random from the seed, among the nodes that it has a route to at
  some time: by a delay in the table, or by a `route` change that gives one before the end of the
  run. They're pinged for the whole run, even before a route is added or after it's cut. Losses play
  no part in the choice. A node with no routes sends no pings, and if no node has any, the report
  comes at once, whatever the duration and interval.
- A node pings its neighbors in turn, and the nodes' turns are spread over the interval.
- A reply that arrives exactly at the timeout counts. A move of exactly the threshold isn't
  published, and nor is one within a nanosecond of it, which allows for rounding. The `updates`
  column counts how often a node published.
- The height is published by the same threshold as the position, but separately, so a change of
  height never republishes the position.
- If any nodes counted a reply but have 0 updates, the summary's last line says how many, and
  advises a lower `--threshold`. It does so even if that's 0s already, and the exit code is still 0.
- All nodes start at the origin, and each one's first move swerves at random, so that they spread
  out in all three dimensions. So does its first move after a restart, in a new direction.
- A restart puts a node's working position at the origin, and its working height and confidence at
  0. Those are published at once, by the usual threshold, and a change counts as one update. A
  published position or height within the threshold of 0 stays as it was.
- A node that restarts after its first ping searches for the map, until it counts a reply from a
  node that isn't searching, or 100 from nodes that are. If just one end of a ping is searching, and
  the working prediction is over twice the measurement, the reply counts but is no ordinary pull. If
  the searching node sent the ping, it jumps to fit the measurement. If the other did, it keeps its
  coordinates and its confidence.
- A restart takes no time, and comes before whatever the node sends or receives at the same time.
  The node keeps its number, its neighbors and its turns, and a mirror is still a mirror. The counts
  of pings, replies and updates, and which pairs were `pinged`, cover the whole run.
- A node that restarts forgets the pings that it was waiting for, so their replies are among those
  `ignored as repeated or late`. What it had already sent still arrives, and a reply among that
  counts, with the coordinates that it was sent with.
- The first line that starts with an unknown word is reported ahead of any other mistake in the
  scenario. But a file that isn't UTF-8 is refused as that, before any of its lines are read.
- Delays are rounded up to the microsecond, and the table is checked for symmetry after that. It
  never makes an impossible triple out of delays that fit, but can hide one whose detour saves under
  2 microseconds.
- A message takes half of its route's round trip, as that was when it was sent. A duplicate trails
  its original by up to a round trip, and a repeated ping is answered again.
- Of two changes at the same time to the same route's delay, the last in the file wins.
- Pings stop at the end of the run, but messages that are on their way still arrive. A change at or
  after the end isn't made, and the report says so.
- Actual delays, errors and triples use the table as it is at the end. A pair with no route is left
  out of the errors and the triples, but one that loses every message isn't.
- A coordinate that rounds to zero prints as `0.0`, with no sign.
- Recommendations and the reported errors use the published coordinates. The springs use the working
  ones, which rule 4 is about. A published prediction lags, and can get worse when it catches up.
- One counted reply is enough for a prediction. A node with none since it last started has no
  prediction, so it isn't recommended, gets no recommendations, and is left out of the errors.
- Predictions are rounded to the microsecond before they're compared.
- For recommendations and probes, a node has a route in the same sense as for neighbors. So a mirror
  whose route was cut is probed, and can be listed, even ahead of one that works. So can one that
  loses every message. A mirror is never recommended to itself.
- A pair counts as `pinged` if either end sent the other a ping, even one that was lost.
- An error is the absolute difference. The median and the 90% are the least errors that those
  shares of the pairs don't exceed.
- The worst predictions are listed by error, and then by node number.
- Triples are listed by how much the detour saves, and then by node number.
- `--duration`, `--interval` and `--timeout` can be up to 1,000 years, so that the clock can't run
  out. Probing works with any of those timeouts, however many mirrors fail to answer.
- Probing starts after the run's last messages have arrived. A probe is a ping over the network as
  it is at the end. It's timed to its first reply, which counts up to exactly the timeout. If only a
  duplicate gets an answer through, the probe can measure more than the route's delay.
- A new probe goes to the same mirror only after the last has timed out. A late reply to an earlier
  one is no answer, and isn't among the `answered`.
- The probes' losses and duplicates come from the seed, and can fall differently with another
  `--probe`.
- A node is judged even if the only mirrors in its reach have no prediction. It's never in reach of
  itself.
- A pick's extra delay is its actual delay less that of the nearest mirror in reach. The mean is
  rounded down to the microsecond, and the 90% is as for the errors. If every pick failed, or no
  node was judged, the row ends after `failed`.
