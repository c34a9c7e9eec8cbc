# Notes

## Rules that must always hold
1. Every series adds up to its storm's depth exactly, in hundredths of a millimeter, whatever its
   delay and its time step.
2. Rain is never negative.
3. A table in which a longer or rarer storm brings less rain is refused, and I'm told which cells.
   With an uplift, that goes for the table both as it's published and as it's raised.
4. A storm's depth comes from my table: exactly the cell's if there is one, and otherwise a value
   between its neighbors. It's never a guess from beyond the table's edge. With an uplift, the table
   here and in rule 5 is the raised one, and 0% in every band gives the same rain as no uplift.
5. A storm is built with its heaviest step at the peak that I chose, and the rain builds up to it
   and dies away after: no step holds more than 0.01 mm over one between it and the peak. As it's
   built, its wettest stretch of each of my table's durations, where that's whole steps, has at least
   the table's depth. For lengths between rows, it's at most 0.01 mm short.
6. However short the step, rounding never moves more than 0.02 mm into or out of any stretch of a
   built storm.
7. Every area gets the same storm, later by its own delay. It has no rain before the storm reaches
   it or after it has passed, and all of a storm's series share one clock.
8. I get a whole set of files or none, SWMM's included, and nothing of mine is overwritten.
9. If a series peaks more than 5% below its storm as built, the summary says so.
10. If a storm is built in steps shorter than my table's shortest duration, the summary says so, and
    otherwise it doesn't.
11. In every SWMM rain file, each gage gets exactly its own area's rain: over each step of a series,
    placed at its storm's beginning, the lines add up to that step's `depth_mm`, and there's no other
    rain.
12. In the joint simulation, every storm gets its full dry hours, at every gage, before the next
    begins or the simulation ends.
13. A lone quote mark never makes an area or a storm vanish, or gives it another's values. A ditto
    mark with a space after it is refused too, where the mark that closes it stands alone on a later
    line. The limit is a quote that touches text. An opening one, as in `"clay`, begins an ordinary
    quoted cell, which takes in every row down to the next quote, even if that's a ditto mark.

## Other rules

### Reading the inputs
- Headings may be in any case, and rows and columns in any order, except that the table begins with
  `minutes`. Other columns of the areas and storms are ignored, as are blank rows and spaces around
  a cell.
- A row with text to the right of the last heading, or with more commas than the headings' row, is
  refused, since that's how a decimal comma looks.
- A table's depths run from 0.01 mm to 100,000 mm, and one with a third decimal is refused and not
  rounded. Zero is refused, since it has no logarithm.
- Durations and steps are whole minutes. They, and a storm's travel across the areas, may be up to
  366 days. Return periods run from 0.01 to 1,000,000 years, and coordinates to 100,000 km either
  way. These ranges keep the arithmetic exact.
- A name begins with a letter or digit, goes on with those or spaces or `-` `_` `.`, doesn't end in
  a dot, and has at most 240 bytes. Two storms or two areas can't share one. Names that differ only
  in case count as the same, except that the Turkish `ı` and `İ` match no other letter.
- An uplift's numbers are plain digits, with no sign or point. The summary drops their leading zeros.

### Which mistakes are reported
- The checks come in this order, and the first that fails stops the run: the table, its uplift, the
  areas (with their SWMM gages), the storms, positions that look like longitude and latitude, and a
  joint simulation that ends after 9999.
- Each of a file's bad rows is reported once, but a mistake in its quotes, such as a ditto mark, is
  reported alone.
- With an uplift, every row that's beyond the last band is named, even if all the bands are 0%, and
  so is every cell that's raised too far. The raised depths are compared only if there are none of
  those.

### Building a storm
- An interpolated depth is rounded to a hundredth twice: for the return period, then the duration.
  A storm's steps come from depths that have only had the first of those.
- A peak that's on the line between two steps goes in the earlier one. The two sides of a peak
  that's off center fill in proportion to their lengths, as in a Chicago storm.
- A built storm's peak step is rounded up. Any other may go up or down, so two steps that would be
  equal may differ by 0.01 mm.
- No areal reduction is made.
- A storm's front is a straight line, square to its path. Delays are exact to the second.

### The output
- An overview shows at most 20 areas, spread from the first reached to the last. In a chart of more
  than 600 steps, each bar shows the heaviest of several.
- SWMM's calendar is Gregorian, with no daylight saving, and midnight is 00:00. The joint simulation
  may end as late as 9999-12-31 23:59.
- A storm's steps in the joint simulation count from its own beginning. If the joint step doesn't
  divide a day, they needn't line up with an earlier storm's.
- The note about a lowered peak is about the series. The joint simulation's shorter steps may keep
  more of the peak, and never less.
