# designstorm

Builds design storms from a city's rainfall table, and writes a matching rain series for each
drainage area as the storm moves across, with charts and a run list.

Build it with `stet build`, and try the made-up city in example/:

    tmp/main --rainfall example/rainfall.csv --areas example/areas.csv \
      --storms example/storms.csv --out tmp/rain

It prints:

    squall: 32.70 mm in 60 min
    cloudburst: 52.55 mm in 90 min
    all-day: 106.40 mm in 1440 min
    Wrote 18 series to tmp/rain

It exits with 1 if an input is refused, 2 for a wrong option or a file that can't be read, and 3 if
the output can't be written.

## What you give it
Three CSV files in UTF-8, with commas between cells. A mistake is named by its cell, such as C4.

**The rainfall table** has total depths in millimeters, with durations down the side and return
periods in years across the top.

    minutes,2,10,100
    5,7.1,10.7,15.6
    60,21.3,32.7,48.7

**The areas** have the columns `name`, `east_m` and `north_m`. Positions are meters on a flat grid,
such as UTM, and not longitude and latitude.

**The storms** have all of these columns:

| Column | Meaning |
|-|-|
| `name` | The name of the storm's folders |
| `minutes`, `years` | Its duration and return period, which have to be within the table |
| `peak_percent` | How far through the storm its peak comes, from 0 to 100 |
| `step_min` | The time step that it's built in, which has to divide `minutes` |
| `output_step_min` | The time step of the files, or blank to keep `step_min` |
| `from_degrees`, `speed_kmh` | The bearing that it comes **from** (270 is from the west), and its speed. Leave both blank for a storm that falls everywhere at once |

## What you get
The output folder has to be new or empty.

| File | Holds |
|-|-|
| `runs.csv` | A row for each storm in each area, with its depth, delay, peak and files |
| `series/STORM/AREA.csv` | `start_min`, `end_min`, `depth_mm` and `intensity_mm_h` for each step |
| `charts/STORM/AREA.svg` | That series, with its running total |
| `charts/STORM/_overview.svg` | The areas one above another, in the order that the storm reaches them |

Feed your model `depth_mm`, which adds up exactly. The intensity is rounded.

## How a storm is made
1. The table is interpolated: against the logarithm of the return period, and then log-log against
   duration.
2. Each step holds what a storm one step longer would add (the alternating block method).
3. The heaviest step goes at the peak, and the rest on either side of it in falling order.
4. Each area's delay is its distance along the storm's path from the first area, divided by the
   speed. Minute 0 of every series is when the storm reaches that first area.
5. The delayed rain is cut into output steps, taking it as steady within each step of the storm.

**A delay that isn't a whole number of output steps splits the peak between two.** In the example,
the squall peaks at 128 mm/h at Harbor but 97 mm/h at Airport. To keep the peak, make the output
step at most half of `step_min`, as the cloudburst does.

## What's proved, and what's tested
Proved, for every input:
- A table is refused exactly when some longer or rarer storm in it brings less rain, and each pair
  of cells that's picked out really breaks that rule.
- A storm that's in the table gets that cell's depth, and one beyond the table is refused.
- Every series adds up to its storm's depth exactly, whatever the delay and the time step. Delaying
  a storm or changing its step never makes a depth negative.
- Before it's delayed or its step is changed, a storm's rain builds up to the chosen peak step and
  dies away after it.
- An area is dry in every step that ends by its delay, or begins after the storm has passed. All of
  a storm's series have the same number of steps.

Checked on every run, because they rest on floating-point logarithms: a storm between two rows or
columns gets a depth between theirs, and no step is negative as the storm is first broken up. If a
check failed, the program would stop and leave no output folder.

Only tested: the interpolated values themselves, which side of the peak each step goes to, working
out delays from positions, reading the inputs and naming their cells, writing the series and the run
list as text, the charts, and that the folder appears whole or not at all and overwrites nothing.
