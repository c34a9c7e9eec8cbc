# Notes

## Open questions
SPEC.md leaves these open. Each has the answer that the program gives today.

- **Should delays be rounded to whole time steps?** They aren't, so the timing is right to the
  second. But a peak that straddles two output steps is split between them, which lowered it by a
  quarter for one area of the example. README.md says how to avoid that.
- **Which interpolation does the city's drainage manual ask for?** Depth is taken as a straight line
  against the logarithm of the return period, and then on a log-log plot against duration.
- **How are steps arranged around a peak that's off center?** The two sides fill in proportion to
  their lengths, as in a Chicago storm. Some manuals alternate strictly until one side is full. The
  two agree when the peak step is the middle one.
- **What if a table's rain gets more intense with duration,** as with 5 mm in 5 minutes and 12 mm in
  10? It's accepted, since no longer storm brings less. The heaviest step (7 mm) then goes at the
  peak, though that's more than the table gives for 5 minutes. This errs toward a harder test of
  the drain.
- **Should a large catchment get less rain than a point?** No areal reduction is made, since the
  spec has every series add up to its storm's depth.

## Rules that must always hold
1. Every series adds up to its storm's depth exactly, in hundredths of a millimeter, whatever its
   delay and its time step.
2. Rain is never negative.
3. A table in which a longer or rarer storm brings less rain is refused, and I'm told which cells.
4. A storm's depth comes from my table: the cell itself if there is one, and otherwise a value
   between its neighbors. It's never a guess from beyond the table's edge.
5. A storm is built with its heaviest step at the peak that I chose, and the rain builds up to it
   and dies away after. As it's built, its wettest stretch of each length has at least my table's
   depth for that length.
6. Every area gets the same storm, later by its own delay. It has no rain before the storm reaches
   it or after it has passed, and all of a storm's series share one clock.
7. I get a whole set of files or none, and nothing of mine is overwritten.

## Other rules
- A table's rows and columns may come in any order, and equal depths are accepted. Only neighboring
  cells are named as out of order, but every such pair is.
- A table's depths run from 0.01 mm to 100,000 mm, and one with a third decimal is refused and not
  rounded. Zero is refused, since it has no logarithm.
- Durations and steps are whole minutes. They, and a storm's travel across the areas, may be up to
  366 days. Return periods run from 0.01 to 1,000,000 years, and coordinates to 100,000 km either
  way. These ranges keep the arithmetic exact.
- An interpolated depth is rounded to a hundredth twice: for the return period, then the duration.
- A step may be shorter than the table's shortest duration. Rain is then steady within that duration.
- Steps are rounded before they're put in order. Where each holds only a hundredth or two, that draws
  a little rain toward the peak: the wettest 12 hours of the example's 2-year day get 1.8% too much
  with `step_min` 1, and 0.02% with 5. Building in longer steps and writing in short ones avoids it.
- A peak that's on the line between two steps goes in the earlier one.
- Delays are rounded to the second. A storm's front is a straight line, square to its path.
- A storm's series are padded with zeros to the end of the last area's rain, in whole output steps.
- The run list gives the first of a series' heaviest steps as its peak.
- A name begins with a letter or digit, goes on with those or spaces or `-` `_` `.`, doesn't end in
  a dot, and has at most 240 bytes. Names that differ only in case count as the same.
- Headings may be in any case and order. Other columns of the areas and storms are ignored, as are
  blank rows and spaces around a cell.
- A row with text to the right of the last heading, or with more commas than the headings' row, is
  refused, since that's how a decimal comma looks.
- The first input file with a mistake stops the run. Each of its bad rows is reported once.
- The folder above the output has to exist, and the output can't be a link or `.`.
- Ctrl-C, SIGTERM or SIGHUP removes the unfinished files. A kill, a second Ctrl-C or a power cut
  leaves them in a hidden folder beside the output, until the next run with the same `--out`.
- An overview shows at most 20 areas, spread from the first reached to the last. In a chart of more
  than 600 steps, each bar shows the heaviest of several.
