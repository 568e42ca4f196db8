# Reviews
## 2027-01-07, at 80ebfcc
**No bug found.**

### What I tried
- 10,000 random scenarios of 1 to 7 nodes, with cut and added routes, losses, duplicates, ties and
  restarts, many at the time of a ping or at the end. A separate model checked the recommendations,
  extra delays and triples, and, where no loss was partial and nothing doubled, the replies and
  probes. `--probe` and a restart at 0s changed nothing else.
- Tables that fit: a plane, satellite links, three data centers, clients with routes only to
  mirrors. Also a spike in one route, a mirror that restarts every 10s, and all nodes restarting.
- Malformed lines, odd times, numbers and names, and options at their limits. CR LF, a BOM, UTF-16,
  a link, a file doubled or cut short, the report piped back in, and a full disk.
- 2,000 nodes with 400,000 changes, `--neighbors 2000` and `--probe 2000` (34 s, 400 MB), and a
  simulated week of the example (3 s).

### For the owner to decide
README.md or NOTES.md allows each of these, but they could mislead a user. Worst first.

1. **A mirror that has just restarted draws clients from far away.** One reply is enough for a
   prediction, while the mirror is still near the origin, in the middle of everyone. Add
   `at 29m58s restart sao-paulo` to examples/world.txt. Tokyo's first pick is then sao-paulo
   (136.129 ms predicted, 265 actual), though singapore is 77 ms away. The mirror's confidence is
   0.30, and the summary gives no warning. `--probe 3` puts it right. Should a node need more
   replies, or some confidence, before it's recommended?
2. **A mirror with no route can beat one that works.** Here `a` is recommended only m2, shown as
   `no route`, with `--top 1`. With 60 nodes in two such islands, 24 first picks had no route.
   Should those be listed last, or left out?

       node a  0 100 - -
       node m1 100 0 - -
       node b  - - 0 100
       node m2 - - 100 0
       mirrors m1 m2

3. **A dead mirror looks healthy without `--probe`.** Here c's first pick is `near`, with an actual
   delay of 10.000, though nothing has got through for 29 minutes. Should the row say so?

       node c    0 10 50
       node near 10 0 50
       node far  50 50 0
       mirrors near far
       at 1m loss 100% c near

4. **Few neighbors give poor picks, with no warning in the summary.** On examples/world.txt with
   `--neighbors 3`, 15 of the 24 first picks aren't the nearest, by up to 202 ms. With the default
   of 16, it's 2 picks and 21 ms.
5. **A duplicate can make a probe choose the further mirror.** In the scenario of 3, change each 50
   to 12, and the last line to `loss 30%` and `duplicate 100%`. With `--probe 2`, c chooses `far`
   (12 ms) over `near` (10 ms), though both answered.

## 2027-01-07, second review, at e91ce57
**No bug found.** I looked where the first review didn't.

### What I tried
- The errors, on 2,000 random scenarios with gaps, losses, duplicates and restarts: the order of the
  worst predictions, the counts and, where every pair was pinged, the median and 90%.
- The reply counts of 3,000 pairs of nodes against a model, with routes that change while a message
  is on its way, replies that overtake each other, timeouts and restarts.
- Partial losses and duplicates against their expected rates, on a million pings for each of eight
  settings, and a loss of 50% on 92,000 probes.
- The springs, on tables of 10 to 500 nodes built from known positions and heights. They recover
  after every node moves, after all delays shrink tenfold, and after one node is slow for a while.
  Also runs of up to a week with a late restart or a long outage, and intervals down to 1ms.
- Long reports: 2.2 million triples (3 s, 690 MB), and `--top 1000` with every error on 1,000 nodes
  (6 s). Also 4,000 nodes with routes only to 5 mirrors (4 s, 670 MB), and 5 million pings on a route
  that takes a day (98 s, 730 MB).
- Names that are keywords, in other scripts, or hold an escape. CR alone, a no-break space, a FIFO, a
  folder and a closed standard input.

### For the owner to decide
No rule forbids these, but they could mislead a user. Worst first, numbered on from the first review.

6. **In a long run the whole map drifts, and then one client's restart spoils the others' picks.**
   Run examples/world.txt with `--duration 7d --neighbors 4 --probe 3`. The cities end about 38,000
   ms from the origin, and 18 of the 24 first picks are the nearest. Now add
   `at 6d23h59m30s restart lagos`, which isn't a mirror. Only 4 are the nearest, and the median error
   of pinged pairs goes from 7 to 209 ms. New York is recommended singapore (217 ms), where it had
   san-jose (60 ms), and even probing leaves 9 choices wrong, not 2. The summary gives no warning.
   With the default neighbors and `--seed 5`, the drift is 6,700 ms, and 24 nearest picks become 21.
   A node that comes back from days of 100% loss has a like effect. In the default 30 minutes the
   effect is small. Should the map be held near the origin, or README.md warn of this?
7. **A working mirror can be lost for good after a restart, even with `--probe`.** It goes on pinging
   only its first neighbors, and gets no prediction if those have all gone. Take a mirror `m` and then
   clients c1 to c100, whose only routes are to `m`, at 10 ms. Cut the routes of c11 to c100 at 5m,
   add `at 10m restart m`, and use `--seed 3 --probe 3`. The mirror answers every ping from c1 to c10
   for the last 20 minutes, yet none of them is recommended it or chooses it. Their recommendations
   are empty for 8 of the seeds from 1 to 40. Should a node replace neighbors that never answer?
8. **A mistyped `node` is blamed on the first row.** In examples/world.txt, change line 14 to start
   with `nod madrid`. The message is `line 2: expected a name and 23 delays, one for each node`,
   though line 2 is right. Should the line that can't be read be reported first?
9. **Pinging far faster than the round trip gives wrong predictions, at full confidence.** Two nodes
   4,000 ms apart, with `--interval 1ms`, predict 5094.611 ms after 30 minutes, and both have a
   confidence of 0.99. With the default interval it's 3998.650. On examples/world.txt for 5 minutes,
   the median error of pinged pairs is 3.6 ms with `--interval 10ms`, and 9.5 ms with `1ms`. Should
   README.md say that the interval mustn't be tiny beside the delays?
