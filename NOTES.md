# Notes

## Open questions
SPEC.md leaves these open. Each has the answer that the program gives today.

- **Should a long storm in short steps keep its light rain?** Steps are rounded to a hundredth before
  they're put in order, so those that round to nothing all go to the storm's ends. With `step_min` 1,
  and 49.2, 65 and 95 mm for 1, 3 and 10 days, the 3-day storm is dry for 22 of its 72 hours. The
  10-day storm is dry for 140 hours, and its wettest 3 days get 20% too much. With `step_min` 5,
  neither has a dry step and the excess is 0.7%. Rounding last would mend that, but the tails would
  then flicker between 0.00 and 0.01, against rule 5. Such a step could also be refused.
- **Should delays be rounded to whole time steps?** They aren't, so the timing is right to the
  second. But a peak that straddles two output steps is split between them, which lowered it by a
  quarter for one area of the example. README.md says how to avoid that.
- **Which interpolation does the city's drainage manual ask for?** Depth is taken as a straight line
  against the logarithm of the return period, and then on a log-log plot against duration.
- **How are steps arranged around a peak that's off center?** The two sides fill in proportion to
  their lengths, as in a Chicago storm. Some manuals alternate strictly until one side is full. The
  two agree when the peak step is the middle one.
- **May a storm's wettest stretch have more than the table gives for that length?** It may, which
  errs toward a harder test of the drain. With 5 mm in 5 minutes and 12 mm in 10, the heaviest step
  is 7 mm. Interpolation can do the same to a table whose rain eases from row to row: with 10, 30, 40
  and 70 mm for 5 minutes and 1, 6 and 24 hours, the day's wettest 6 hours get 42.93 mm. Straight
  lines between the rows would keep that table's depths, but would give less rain between them.
- **Should a row have to include its last blank cells?** It needn't, since some programs leave them
  off. So a decimal comma can still go unnoticed in a row that does: `a,60,2,5,30,5` is read as a
  2-year storm with its peak at 5%.
- **Should a large catchment get less rain than a point?** No areal reduction is made, since the
  spec has every series add up to its storm's depth.

## Rules that must always hold
1. Every series adds up to its storm's depth exactly, in hundredths of a millimeter, whatever its
   delay and its time step.
2. Rain is never negative.
3. A table in which a longer or rarer storm brings less rain is refused, and I'm told which cells.
4. A storm's depth comes from my table: the cell itself if there is one, and otherwise a value
   between its neighbors. It's never a guess from beyond the table's edge.
5. A storm is built with its heaviest step at the peak that I chose, and the rain builds up to it
   and dies away after. As it's built, its wettest stretch of each length has at least my table's
   depth for that length.
6. Every area gets the same storm, later by its own delay. It has no rain before the storm reaches
   it or after it has passed, and all of a storm's series share one clock.
7. I get a whole set of files or none, and nothing of mine is overwritten.

## Other rules
- A table's rows and columns may come in any order, and equal depths are accepted. Only neighboring
  cells are named as out of order, but every such pair is.
- A table's depths run from 0.01 mm to 100,000 mm, and one with a third decimal is refused and not
  rounded. Zero is refused, since it has no logarithm.
- Durations and steps are whole minutes. They, and a storm's travel across the areas, may be up to
  366 days. Return periods run from 0.01 to 1,000,000 years, and coordinates to 100,000 km either
  way. These ranges keep the arithmetic exact.
- An interpolated depth is rounded to a hundredth twice: for the return period, then the duration.
- A step may be shorter than the table's shortest duration. Rain is then steady within that duration.
- A peak that's on the line between two steps goes in the earlier one.
- Delays are rounded to the second. A storm's front is a straight line, square to its path.
- A storm's series are padded with zeros to the end of the last area's rain, in whole output steps.
- The run list gives the first of a series' heaviest steps as its peak.
- A name begins with a letter or digit, goes on with those or spaces or `-` `_` `.`, doesn't end in
  a dot, and has at most 240 bytes. Names that differ only in case count as the same, except that
  the Turkish `ı` and `İ` match no other letter.
- Headings may be in any case and order. Other columns of the areas and storms are ignored, as are
  blank rows and spaces around a cell.
- A row with text to the right of the last heading, or with more commas than the headings' row, is
  refused, since that's how a decimal comma looks.
- The first input file with a mistake stops the run. Each of its bad rows is reported once.
- The folder above the output has to exist, and the output can't be a link or `.`. An empty output
  folder is swapped for a new one, which doesn't keep its group or its access list.
- Ctrl-C, SIGTERM or SIGHUP removes the unfinished files. A kill, a second Ctrl-C or a power cut
  leaves them in a hidden folder beside the output, until the next run with the same `--out`.
- An overview shows at most 20 areas, spread from the first reached to the last. In a chart of more
  than 600 steps, each bar shows the heaviest of several.
