# Notes

## Open questions
SPEC.md leaves these open. Each has the answer that the program gives today.

- **Which interpolation does the city's drainage manual ask for?** Depth is taken as a straight line
  against the logarithm of the return period, and then on a log-log plot against duration.
- **How are steps arranged around a peak that's off center?** The two sides fill in proportion to
  their lengths, as in a Chicago storm. Some manuals alternate strictly until one side is full. The
  two agree when the peak step is the middle one.
- **What if a table's rain gets more intense with duration,** as with 5 mm in 5 minutes and 12 mm in
  10? It's accepted, since no longer storm brings less. The heaviest step (7 mm) then goes at the
  peak, though that's more than the table gives for 5 minutes. This errs toward a harder test of
  the drain.
- **Should a large catchment get less rain than a point?** No areal reduction is made, since the
  spec has every series add up to its storm's depth.

## Rules that must always hold
1. Every series adds up to its storm's depth exactly, in hundredths of a millimeter, whatever its
   delay and its time step.
2. Rain is never negative.
3. A table in which a longer or rarer storm brings less rain is refused, and I'm told which cells.
4. A storm's depth comes from my table: the cell itself if there is one, and otherwise a value
   between its neighbors. It's never a guess from beyond the table's edge.
5. The heaviest step is at the peak that I chose, and the rain builds up to it and dies away after.
6. No area gets rain before the storm reaches it or after it has passed, and all of a storm's series
   share one clock.
7. I get a whole set of files or none, and nothing of mine is overwritten.
