# Notes
## Open questions
- **Does the threshold cover the height?** SPEC.md only speaks of the position. The height is
  published by the same rule, but separately, so a change of height never republishes the position.
- **Which positions do predictions use?** Recommendations and the reported errors use the published
  ones, since that's all that a client could look up. The springs use the working ones.
- **What is predicted for a node that never got a reply?** Nothing. It still sits at its starting
  point, where it would look close to everyone. So it isn't recommended, and gets no
  recommendations.

## Rules that must always hold
1. A reply counts at most once, and only against the ping that caused it. Any other reply changes
   nothing.
2. My mirrors are listed by predicted delay, with ties settled by node number, and no mirror that's
   left out is better than one that's listed.
3. A node's published position changes only after its working position has moved past the
   threshold, and then it does change.
4. A measurement never makes my prediction for that neighbor worse, and no height is negative.
5. A triple is reported only if no geometry could fit its delays, and every such triple is counted.
6. The same file, options and seed give the same report.
