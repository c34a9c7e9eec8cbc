# designstorm

Stormwater engineers test drains against made-up storms of a stated rarity, which are called design
storms. This command builds them from a city's rainfall table. It moves each storm across your
drainage areas, and writes the rain that each area gets, with charts and a list of the model runs.

## A first run
The folder example/ has the inputs for a made-up city. From the top of this project, build the
program and run it on them:

    stet build
    tmp/main --rainfall example/rainfall.csv --areas example/areas.csv \
      --storms example/storms.csv --out tmp/rain

It prints a summary, with each storm's depth and any notes about its peak:

    squall: 32.70 mm in 60 min
      note: the output step lowers the peak from 128.40 to 96.72 mm/h at Airport
    cloudburst: 52.55 mm in 90 min
    all-day: 106.40 mm in 1440 min
    Wrote 18 series to tmp/rain

The rain for the squall at the airport is now in `tmp/rain/series/squall/Airport.csv`, and its chart
is `tmp/rain/charts/squall/Airport.svg`. The program never overwrites anything, so choose another
`--out` for your next run. Read [Limits](#limits) before you size a pipe from your own inputs.

## What you give it
It reads three CSV files in UTF-8, with commas between cells and a point in each decimal. A row may
leave off its last blank cells. If a file has a mistake, the program names the cell, such as C4, and
writes nothing.

**The rainfall table** has total depths in millimeters, with durations down the side and return
periods in years across the top.

    minutes,2,10,100
    5,7.1,10.7,15.6
    60,21.3,32.7,48.7

**The areas** each have a name and a position. Positions are meters on a flat grid, such as UTM, and
not longitude and latitude.

    name,east_m,north_m
    Harbor,0,0
    Old Town,1800,900

**The storms** each have a row, and their file needs all of these columns:

    name,minutes,years,peak_percent,step_min,output_step_min,from_degrees,speed_kmh
    squall,60,10,35,5,,250,20

| Column | Meaning |
|-|-|
| `name` | The name of the storm's folders |
| `minutes`, `years` | Its duration and return period, which have to be within the table |
| `peak_percent` | How far through the storm its peak comes: 0, or from 1 to 100. It's a percent, such as 35 and not 0.35, so anything between 0 and 1 is refused |
| `step_min` | The time step that it's built in, which has to divide `minutes` |
| `output_step_min` | The time step of the files, or blank to keep `step_min` |
| `from_degrees`, `speed_kmh` | The bearing that it comes **from** (270 is from the west), and its speed. Leave both blank for a storm that falls everywhere at once |

## What you get
The output folder has to be new, or an empty one that you own. It gets these files:

| File | Holds |
|-|-|
| `runs.csv` | A row for each storm in each area, with its depth, delay, peak and files |
| `series/STORM/AREA.csv` | `start_min`, `end_min`, `depth_mm` and `intensity_mm_h` for each step |
| `charts/STORM/AREA.svg` | That series, with its running total |
| `charts/STORM/_overview.svg` | The areas one above another, in the order that the storm reaches them |
| `swmm/` | With `--swmm`, the same rain in SWMM's own files (see below) |
| `uplift.txt` | With `--uplift`, the line that says which bands were used |

Feed your model `depth_mm`, which adds up exactly. The intensity is rounded.

The program exits with 1 if an input is refused, 2 for a wrong option or a file that can't be read,
and 3 if the output can't be written. If only the summary can't be printed, the files are complete,
and it exits with 101, or 141 for a closed pipe.

## How a storm is made
1. The table is raised by any uplift. It's interpolated against the logarithm of the return period,
   and then log-log against duration.
2. Each step holds what a storm one step longer would add (the alternating block method). The last
   ones also take up the rounding of the storm's depth.
3. The heaviest step goes at the peak, and the rest on either side of it in falling order.
4. The steps are rounded to hundredths, and what's left over from each is carried into the next. So
   rain that's lighter than 0.01 mm a step comes as 0.01 mm every few steps.
5. Each area's delay is its distance along the storm's path from the first area, divided by the
   speed. Minute 0 of every series is when the storm reaches that first area.
6. The delayed rain is cut into output steps, taking it as steady within each step of the storm.

## The summary's notes
There are two notes, and each warns that a storm's peak may be too low. Neither changes a file or the
exit code.

### A step that's shorter than the table's rows
The table says nothing about bursts that are shorter than its shortest duration, so rain is taken as
steady within that. The storm `s,120,10,50,5,,,` peaks at 128.40 mm/h with the example's table, but at
only 32.76 without its rows of under 60 minutes. A pipe that's sized from that is too small. So
whenever `step_min` is less than the table's shortest duration, this comes directly under the storm's
line of the summary:

      note: the table has no row under 60 min, so the peak in 5 min steps may be too low

**To get the peak, give the table a row that's no longer than `step_min`.** The output step plays no
part: a storm that's built in 60-minute steps and written in 5-minute ones is just as flat, and gets
no note.

### A lowered peak
A delay that isn't a whole number of output steps splits the peak between two, and an output step
that's longer than `step_min` averages it with lighter rain. A pipe that's sized from such a file is
too small. So if some area's `peak_mm_h` is under 95% of the storm's peak as it's built, the summary
names the lowest, as it does for the squall:

      note: the output step lowers the peak from 128.40 to 96.72 mm/h at Airport

Other areas may be low too, and `runs.csv` has each one's peak. **To keep the peak, make
`output_step_min` at most half of `step_min`,** as the cloudburst does. That keeps it to within
0.01 mm a step. If `step_min` is 1, or your model needs the step that it has, size that area's pipes
from a storm that doesn't move and is written in its own step.

## Allowing for a wetter climate
Leave the table as it's published, and give the uplift as an option:

    tmp/main --rainfall example/rainfall.csv --areas example/areas.csv \
      --storms example/storms.csv --out tmp/wetter --uplift 60:40,1440:20

Each pair is a band: the longest duration that it covers, and the percent to add. Here the table's
rows of up to and including 60 minutes get 40%, and its longer ones, up to 1440, get 20%. Give one or
more pairs, with no spaces. Minutes are whole, from 1 to 527040, and rise from each pair to the next.
They needn't be rows of the table. A percent is a whole number from 0 to 200.

Each depth is raised by its row's percent, and rounded to the nearest hundredth, with halves going up.
All the files then have the raised rain. The summary begins with the bands, and `uplift.txt` holds
that line too:

    Uplift: 40% up to 60 min, 20% up to 1440 min
    squall: 45.78 mm in 60 min
      note: the output step lowers the peak from 179.76 to 135.36 mm/h at Airport
    cloudburst: 67.22 mm in 90 min
    all-day: 127.68 mm in 1440 min
    Wrote 18 series to tmp/wetter

**It's the rows that are raised, and not the storms.** The cloudburst lies between the rows for 60 and
120 minutes, so it gains 28%. The all-day storm gains 20% in all, but its wettest hour gains 40%.

These are refused with exit 1 and their cells named, even if no storm needs them:
- A row that's longer than the last band. To leave the longest rows alone, end with `527040:0`.
- A depth that's raised above 100000 mm.
- A longer storm that's left with less rain than a shorter one. With `60:50,1440:20`, the example's
  2-year storm would have 31.95 mm in an hour, and only 31.08 in two. Bring the two percents closer,
  or put a band between them.
- A table that would be refused without the uplift.

## Using the rain in SWMM
Add `--swmm 2027-06-01T08:00` to get SWMM's own files too. That's the start, in exactly that form and
from 1900 on. `--dry-hours N`, from 0 to 8760, is how long the drains get to empty after each storm,
and it's 24 if left out.

| File | Holds |
|-|-|
| `swmm/STORM.dat` | One storm's rain from the start: the gage, when a step begins, and its millimeters |
| `swmm/STORM.inp` | The lines to paste into a model for that storm |
| `swmm/_all.dat`, `swmm/_all.inp` | The same for all the storms in one simulation, in their file's order |
| `swmm/_all.csv` | Each storm's `start` and `end` in that simulation |

Each area has a gage, with the area's name and `_` for each space. So with `--swmm`, the areas
`Old Town` and `old_town` are refused as a repeated name.

To run the example's squall:
1. Copy `swmm/squall.dat` to the folder that has your model's own `.inp` file.
2. Open that file in a text editor, and paste in the lines of `swmm/squall.inp`. The six under
   `[OPTIONS]` replace your model's lines with the same names, and its other options stay. Those under
   `[RAINGAGES]` replace its gages:

       Old_Town VOLUME 0:05 1.0 FILE "squall.dat" Old_Town MM

3. Under `[SUBCATCHMENTS]`, make each subcatchment's rain gage, in the second column, its area's:

       ;;Name  Rain Gage  Outlet  Area  %Imperv  Width  %Slope  CurbLen
       S12     Old_Town   J7      4.2   65       180    1.5     0

4. Run the model. For another storm, or for all of them with `_all`, repeat just steps 1 and 2.

**In the joint simulation,** a storm's run lasts to the end of its series' last step, plus the dry
hours. The next begins at the start's time of day, on the first day when that isn't before that end,
so every storm meets the same sewage flow. A simulation that would end after the year 9999 is
refused. To find a storm in the results, look in `swmm/_all.csv` or under its line of the summary:

    cloudburst: 52.55 mm in 90 min
      swmm: 2027-06-03 08:00 to 2027-06-04 10:38

A gage has only one step, so the joint files use the longest that divides every storm's output step,
and the summary ends with it. The example's steps of 5, 2 and 15 minutes give:

    SWMM step for all storms: 1 min

Each storm is cut afresh in that step. Its rain still adds up to each step of its series, but it may
keep more of its peak, so its results can differ from those of the storm alone.

## Limits

### Mistakes that the program can miss
**Positions may be in the wrong unit.** If any storm moves, and `east_m` and `north_m` each span less
than 5, they're taken for degrees and the run is refused, unless the areas are all at one point.
Anything that spans more is taken for meters. So positions in kilometers pass as meters, and so do
degrees when an area is left at 0,0. The storm then crosses in seconds, so look at `delay_s` in
`runs.csv`.

**A decimal comma can hide in a short row,** among the storms or the areas. The storm `a,60,2,5,30,5`
is read as a 2-year storm with its peak at 5%, and not as a 2.5-year one. Under the headings
`name,east_m,north_m,note`, the area `E,3000,5,900` is 5 m north and not 900. If every row has all
its cells, blank or not, such a comma is refused.

**A stray quote can take in rows.** CSV takes all that's between two quotes for one cell, which may
hold commas, line breaks and doubled quotes. So don't use ditto marks. In any column of any file, a
quoted cell can't begin with a comma or a line break, and the first that does is refused as a ditto
mark, unless the file is refused for its quotes anyway. Spaces after the mark don't hide it, if the
quote that closes it stands alone on a later line. But a stray quote that touches text, as in
`"clay`, begins an ordinary cell, and takes in every row down to the next quote.

### The rain and its charts
**A storm's wettest stretch may have more rain than the table gives for that length.**
- With 5 mm in 5 minutes and 12 mm in 10, the heaviest step is 7 mm.
- Interpolation can do the same. With 10, 30, 40 and 70 mm for 5 minutes and 1, 6 and 24 hours, the
  day's wettest 6 hours get about 43 mm.
- So can an uplift. With `60:40,1440:20`, the all-day storm's wettest two hours have 75.80 mm, where
  the raised table has 71.64.

**A chart shortens long names.** Both kinds show an area's name whole if it has up to 40 characters,
however long the storm's name is. A longer one keeps its first 20 and its last 19. A line of a
heading is cut at 64 characters, which can shorten a storm's name.

### The output folder
- The folder above it has to exist, and it can't be a link or `.`.
- Someone else's folder is refused and left alone, even if it's empty and you may write to it. Give a
  new folder inside it, as in `--out team/rain`.
- An empty folder is swapped for a new one, which doesn't keep its group or its access list. So
  `--out "$PWD"` swaps the folder from under the shell, which shows no files until you enter it again.
- Ctrl-C, SIGTERM or SIGHUP removes the unfinished files. A kill, a second Ctrl-C or a power cut
  leaves them beside the output, in the hidden folder `.partial-tree-of-NAME`, until that user's next
  run with the same `--out`. After another user's killed run, that `--out` is refused as busy until
  its hidden folder is removed.

## What's proved, and what's tested
The proofs about rain start once the inputs have been read, and stop before the series become text.
With an uplift, what they say of a storm and its table is about the raised table.

**These are proved, for every input:**
- A table is refused exactly when some longer or rarer storm in it brings less rain. The refusal
  lists every pair of neighboring cells that's out of order, and no others.
- A storm that's in the table gets that cell's depth, and one beyond the table is refused. Between
  two columns, it's blended from those two alone.
- With an uplift:
  - Each depth is raised by the percent of the first band that covers its row, and rounded to the
    nearest hundredth, with halves going up. None is lowered.
  - A storm that's in the table gets exactly its cell's raised depth.
  - A table that passes without it is refused exactly when a row is beyond the last band, a depth is
    raised above 100000 mm, or a longer or rarer storm is left with less rain.
  - If every band is 0% and they cover the table, it comes out exactly as it went in.
- Every series adds up to its storm's depth exactly, whatever the delay and the time step.
- Rain is never negative, however the logarithms round.
- As it's built, before any delay or change of step:
  - No step outweighs the chosen peak step, or holds more than 0.01 mm over one between it and the
    peak.
  - Rounding to hundredths moves less than 0.015 mm into or out of any stretch.
  - For each of the table's durations that's a whole number of steps and fits in the storm, the
    wettest stretch of that length has at least the table's depth at the storm's rarity.
  - That stretch can have more than the table gives, but only if a step that's added beyond its
    duration is heavier than a step that's added within it (see item 2 of "How a storm is made").
    The excess is at most the largest such difference times the stretch's steps, rounded up to a
    hundredth.
- Every area gets that storm, later by its own delay: at the end of each output step, its total so
  far is the storm's, to the nearest hundredth. If the step is kept and the delay is a whole number
  of steps, the depths are the same ones. A storm that doesn't move has no delays.
- An area is dry in every step that ends by its delay, or begins after the storm has passed. All of
  a storm's series have the same number of steps, which is the fewest that hold the last area's
  rain.
- A series' peak is found to be the first of its heaviest steps. Writing it in the run list and the
  charts is only tested.
- A lowered peak is found exactly when some area's is under 95% of the built storm's, with both
  rounded as in the run list. It's that of the first area with the lowest. Printing the note, and
  that rounding, are only tested.
- A step is found to be too short for the table exactly when every row is longer, and the duration
  that's given is the shortest. That each storm's `step_min` is checked, and printing the note, are
  only tested.
- For SWMM, both for a storm alone and in the joint simulation:
  - Over each step of an area's series, placed at its storm's beginning, the gage's readings of that
    storm add up to that step's depth, and there are no others. None is zero, overlaps another or
    crosses the end of one of the series' steps.
  - After a gage's last rain of a storm, the full dry hours pass before any later storm begins, and
    before the simulation ends.
  - Each run begins and ends as described above, counted in minutes, and a simulation is refused
    exactly when it would end after the calendar's last minute. The step is the longest that divides
    those of all its storms.
- Files are written only by a single save of a folder, which isn't allowed to replace one that has
  anything in it.

**One rule is checked on every run,** because it rests on floating-point logarithms: a storm between
two rows or columns gets a depth between theirs. If that check failed, the program would stop and
leave no output folder.

**These are only tested:**
- The interpolated values agree with a model and with figures worked out separately, on tables of 9
  rows and 6 columns.
- Those values never fall from one minute to the next. If one did, the storm would get a dry step
  there and keep its total.
- For lengths between the table's rows, the wettest stretch is at most 0.01 mm short of the
  interpolated depth.
- With the example's table and no uplift, it's at most 0.01 mm over. With an uplift or another table,
  it may be well over, as [Limits](#limits) shows.
- Rounding moves at most 0.02 mm in any stretch, compared with a separate model. The proof's 0.015 mm
  is measured from the program's own unrounded storm.
- Each step goes to its proper side of the peak, and each delay follows from its area's position.
- Positions that look like longitude and latitude are refused.
- The inputs are read correctly, ditto marks are refused, and a mistake is named by the right cell.
- The series files, the run list and the charts show the rain that was worked out.
- An area's name fits in its charts, with letters up to a third wider than the font's size. The
  viewer chooses the font.
- `--uplift` is read correctly, and is recorded in the summary and `uplift.txt`. The right cells are
  named as beyond its bands or raised too far.
- The command hands the raised table to the storms. Its files are compared with those from a table
  that's been retyped, and at 0% with those from no uplift.
- SWMM's options are read correctly, each gage gets its name, minutes become the right dates, and the
  calendar ends with 9999.
- SWMM's files have the right text, with each area's readings under its own gage. They're compared
  with a model, and haven't been tried in SWMM itself.
- The save makes the folder appear whole or not at all, and overwrites nothing.
- A run that's stopped by Ctrl-C leaves no unfinished files.

## Changing the program
NOTES.md has the rules that must always hold. Run `stet prove` for the proofs, and
`stet test --scripts` for the tests. Each module in src/ has its tests in it or beside it. Those that
run the whole command are in src/scenes/, with a file for each subject, and the scripts in test/ try
the built program on a real disk and at its largest inputs.
