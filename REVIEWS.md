# Reviews
## 2027-01-07, at 80ebfcc
**No bug found.**

### What I tried
- 10,000 random scenarios of 1 to 7 nodes, with cut and added routes, losses, duplicates, ties and
  restarts, many at the time of a ping or at the end. A separate model checked the recommendations,
  extra delays and triples, and, where no loss was partial and nothing doubled, the replies and
  probes. `--probe` and a restart at 0s changed nothing else.
- Tables that fit: a plane, satellite links, three data centers, clients with routes only to
  mirrors. Also a spike in one route, a mirror that restarts every 10s, and all nodes restarting.
- Malformed lines, odd times, numbers and names, and options at their limits. CR LF, a BOM, UTF-16,
  a link, a file doubled or cut short, the report piped back in, and a full disk.
- 2,000 nodes with 400,000 changes, `--neighbors 2000` and `--probe 2000` (34 s, 400 MB), and a
  simulated week of the example (3 s).

### For the owner to decide
README.md or NOTES.md allows each of these, but they could mislead a user. Worst first.

1. **A mirror that has just restarted draws clients from far away.** One reply is enough for a
   prediction, while the mirror is still near the origin, in the middle of everyone. Add
   `at 29m58s restart sao-paulo` to examples/world.txt. Tokyo's first pick is then sao-paulo
   (136.129 ms predicted, 265 actual), though singapore is 77 ms away. The mirror's confidence is
   0.30, and the summary gives no warning. `--probe 3` puts it right. Should a node need more
   replies, or some confidence, before it's recommended?
2. **A mirror with no route can beat one that works.** Here `a` is recommended only m2, shown as
   `no route`, with `--top 1`. With 60 nodes in two such islands, 24 first picks had no route.
   Should those be listed last, or left out?

       node a  0 100 - -
       node m1 100 0 - -
       node b  - - 0 100
       node m2 - - 100 0
       mirrors m1 m2

3. **A dead mirror looks healthy without `--probe`.** Here c's first pick is `near`, with an actual
   delay of 10.000, though nothing has got through for 29 minutes. Should the row say so?

       node c    0 10 50
       node near 10 0 50
       node far  50 50 0
       mirrors near far
       at 1m loss 100% c near

4. **Few neighbors give poor picks, with no warning in the summary.** On examples/world.txt with
   `--neighbors 3`, 15 of the 24 first picks aren't the nearest, by up to 202 ms. With the default
   of 16, it's 2 picks and 21 ms.
5. **A duplicate can make a probe choose the further mirror.** In the scenario of 3, change each 50
   to 12, and the last line to `loss 30%` and `duplicate 100%`. With `--probe 2`, c chooses `far`
   (12 ms) over `near` (10 ms), though both answered.
