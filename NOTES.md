# Notes
## Rules that must always hold
A node "has a route" to another if the table gives them a delay, or a `route` change does before the
end of the run. That stays so if the route is cut, or loses every message.

1. A reply counts at most once, and only against the ping or probe that caused it. Any other
   reply changes nothing. That holds across restarts too.
2. Mirrors are listed by predicted delay, rounded to the microsecond, with ties settled by node
   number. Of those that may be recommended, none that's left out is better than one that's listed.
3. A node's published position changes only after its working position has moved past the
   threshold. It changes once that's by more than a nanosecond, which allows for rounding, and not
   before. The height follows the same rule separately, so it never republishes the position.
4. A measurement never makes a node's working prediction for that neighbor worse, and no height is
   negative. A published prediction lags, and can get worse when it catches up.
5. A triple is reported only if no geometry could fit its delays, and every such triple is counted.
   A listed triple has the table's delays, and is listed once. Triples go by how much the detour
   saves and then by node number, and none that's left out comes before one that's listed.
6. The same file, options and seed give the same report.
7. A node pings, probes and is recommended only nodes that it has a route to, and never itself. It
   has as many neighbors as those and `--neighbors` allow.
8. Swapping a single route's rate with one for every route, at the same time, never changes the
   report, unless the swap also reverses two competing lines.
9. A node's chosen mirror answered one of its probes in time, and none that answered it measured
   quicker. Ties are settled by node number.
10. Apart from its two sections, `--probe` changes nothing in the report.
11. A node has a prediction exactly if it has counted a reply since it last started. Without one,
    it's never recommended or chosen, gets no recommendations, and is left out of the errors.
12. A restart at 0s changes nothing in the report.
13. A restart disturbs the other nodes about as little after a week as after half an hour. The
    exception is nodes that restart together, count 100 replies from each other alone, and then
    rejoin a map that has drifted. They can spoil most picks.

## Other rules
### The scenario and the options
- A file that isn't UTF-8 is refused as that. Otherwise, the first line that starts with an unknown
  word is reported ahead of any other mistake.
- Delays are rounded up to the microsecond, and the table is checked for symmetry after that. That
  can hide a triple whose detour saves under 2 microseconds.
- Of two changes at the same time to the same route's delay, the last in the file wins.
- `--duration`, `--interval` and `--timeout` can be up to 1,000 years. Probing works with any of
  those timeouts, however many mirrors fail to answer.

### The run
- A node pings its neighbors in turn for the whole run, even before a route is added or after it's
  cut. Losses play no part in choosing them. The nodes' turns are spread over the interval.
- A message takes half of its route's round trip, as that was when it was sent. A duplicate trails
  its original by up to a round trip, and a repeated ping is answered again.
- A reply to a ping or a probe counts if it arrives exactly at the timeout.
- All nodes start at the origin. A node's first move swerves at random, and so does its first after
  each restart, in a new direction.
- Pings stop at the end of the run, but messages that are on their way still arrive. A change or a
  restart at or after the end isn't made.

### Restarts
- A restart comes before whatever its node sends or receives at the same time.
- A restart leaves a published position or height as it was if that's within the threshold of 0.
- Replies to the pings that a node forgot are among those `ignored as repeated or late`. What it had
  already sent still arrives, and a reply among that counts, with the coordinates that it was sent
  with.
- A node that restarts after its first ping searches for the map, until it counts a reply from a
  node that isn't searching, or 100 from nodes that are. If just one end of a ping is searching, and
  the working prediction is over twice the measurement, the reply counts but is no ordinary pull. If
  the searching node sent the ping, it jumps to fit the measurement. If the other did, it keeps its
  coordinates and its confidence.

### Probes
- Probing starts after the run's last messages have arrived. A probe is a ping over the network as
  it is at the end. If only a duplicate gets an answer through, it can measure more than the route's
  delay.
- A new probe goes to the same mirror only after the last has timed out. A late reply to an earlier
  one isn't among the `answered`.
- The probes' losses and duplicates can fall differently with another `--probe`.
- A node is judged even if the only mirrors in its reach have no prediction. It's never in reach of
  itself.
- A pick's extra delay is its actual delay less that of the nearest mirror in reach. The mean is
  rounded down to the microsecond. If every pick failed, or no node was judged, the row ends after
  `failed`.

### The report
- The summary's line about nodes that never published comes last, and advises a lower `--threshold`
  even if that's 0s already. The exit code is still 0.
- A coordinate that rounds to zero prints as `0.0`, with no sign.
- A mirror whose route was cut, or loses every message, keeps its place by predicted delay. So it
  can be listed and probed ahead of one that works.
- Errors and triples use the table as it is at the end. A pair with no route then is left out of
  both, but one that loses every message isn't.
- A pair counts as `pinged` if either end sent the other a ping, even one that was lost or came
  before a restart.
- An error is the absolute difference, and equal ones are listed by node number. A median or a 90%
  is the least value that that share of the errors or extra delays don't exceed.
