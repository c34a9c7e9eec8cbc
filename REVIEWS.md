# Reviews

## 2027-01-07, at 10de152 (after `--uplift`)
**No bug was found.**

### What was tried
All of it was run through the built program.
- 3,000 random runs against a separately written model, with shuffled tables, moving storms, `--swmm`
  and, in about 70% of them, an uplift. Depths, shapes, delays, SWMM's rain and times, and the cells
  named in 583 refusals all agreed, and every chart was well-formed XML.
- The edges of `--uplift`, `--swmm` and the 100000 mm limit, and 0% against no uplift.
- Odd CSV (byte-order marks, line endings, quotes, other encodings, a file twice over or cut short),
  odd numbers, and names that are long or nearly the same.
- Inputs from pipes and from its own output. An output that's a link, inside another, or filled by
  someone else during the run. Two runs at once, signals, a kill and a failing write.
- 50,000 areas (11 s), 5,000 storms, 100,000 columns, 527,040 rows, and a year in steps of a minute.

SWMM itself wasn't tried, and the charts were read as text and not viewed.

### Gaps for the owner to decide
Each of these exits with 0 and gives no warning. All but the last follow from README.md or NOTES.md.
1. **Positions that aren't meters can stop a storm from moving.** `W,12.4512,55.6761` and
   `E,12.6203,55.7012` are refused as degrees. Add an area that's been left at `0,0` and they pass,
   with delays of at most 1 s for a storm from 270° at 36 km/h. Kilometers pass too: `0,0` and
   `13.5,5.2` give 1 s, where meters give 1350 s. Should a storm that crosses in seconds get a note?
2. **A decimal comma can hide in a short row.** With the example's table, the storm `a,60,2,5,30,5`
   gets 21.30 mm in 30-minute steps, where `a,60,2.5,30,5` gets 22.93 mm in 5-minute ones. Areas have
   the same gap: under `name,east_m,north_m,note`, the row `E,3000,5,900` is 5 m north and not 900.
3. **A storm can get less than its own band's percent,** since it's the rows that are raised. With
   just the rows `5,10` and `1440,70`, `--uplift 60:40,1440:20` raises a 60-minute storm by 31%, from
   23.49 to 30.73 mm, under a summary that says "40% up to 60 min". The ticket asks for that, but a
   design standard may not. Should a band that ends between two rows get a note?
4. **A drop between bands makes a storm's wettest hours wetter than the raised table.** With the
   example's table and `60:40,1440:20`, the all-day storm's wettest two hours have 75.80 mm, where the
   raised cell has 71.64. Without the uplift they match the table exactly. The owner has accepted this
   for unusual tables, and it errs toward more rain, but an ordinary uplift now brings it about.
5. **An empty output folder loses its group.** One that was shared with a group, with mode 2770, came
   back with the user's own group and mode 750. So the team that it was made for can't read it.
6. **Ditto marks can drop an area.** If a column that's ignored has a lone `"` in two rows running,
   CSV takes them as one quoted cell. So `M,1000,0,"` and then `N,2000,0,"` give no series for N, and
   only the summary's count shows it. A spreadsheet that saves the file quotes such marks safely.

## 2027-01-07, at 5810e74 (where the last review didn't look)
**Two small bugs were found, both in folders that people share.** Neither gives wrong rain or loses
anything.

### Bugs
Another user's folder was made with `chown`, and the program was run as root on the example's files.
1. **An empty folder that someone else owns is refused as not empty.**
   - Input: `mkdir -m 777 team; chown 1234 team`, and then `--out team`.
   - Right answer: the files, since README.md asks only that the folder be "new or empty", and
     NOTES.md's limits on it don't mention its owner. If it has to be refused, the message should give
     the true reason.
   - What it did: exit 3, with "team already exists and isn't an empty folder. Remove it, or choose
     another --out". The folder was empty and writable. Once it was mine, the same command worked.
2. **After someone else's run is killed, its `--out` stays "busy" with nothing running.**
   - Input: kill a run of 5,000 areas into `--out k` while it's writing. Then
     `chown -R 1234 .partial-tree-of-k`, and run into `--out k` again.
   - Right answer: the files, since NOTES.md says that the hidden folder stays only "until the next
     run with the same `--out`". If it can't be removed, the message should name it.
   - What it did: exit 3 on each of three tries, with "can't write the output: k: it's busy". There's
     no `k` to be seen, and waiting doesn't help. Once the hidden folder was mine, the same command
     worked.

### What was tried
All of it was run through the built program.
- The charts of 495 random runs, measured against their series: 6,151 of areas and 495 overviews.
  Bars, both scales, running totals, time marks, delays and the order of the rows all agreed.
- README.md's advice to halve the output step, which kept the peak to 0.01 mm a step in 1,745 series.
  Over 981 return periods, a rarer storm never had a lower peak or depth.
- Exports from a map, with quotes, line breaks and up to 300 MB in a column that's ignored. Names in
  other scripts, with invisible letters, or like the program's own files.
- Outputs with long or odd names, inside a group's folder or a link, or whose parent is moved during
  the run. The hidden folder removed during the run, holding someone's file, or replaced by a link.
- `nohup`, an ignored Ctrl-C, closed standard streams, few open files, and another time zone.
- 100,000 bad storms, 200,000 repeated names, and a year's storm over 3,000 areas (each under 2 s).

There was no SWMM or SVG viewer to hand, so SWMM is still untried and nobody has viewed the charts.

### More gaps for the owner to decide
Each of these exits with 0, and nothing warns of it. The last review's six are still open.

7. **A table with no short rows gives a far lower peak.** The storm `s,120,10,50,5,,,` peaks at
   128.40 mm/h with the example's table. Without its rows of under 60 minutes, the peak is 32.76 mm/h,
   though the files are still in 5-minute steps. NOTES.md says that rain is steady there, but
   README.md doesn't, and a pipe that's sized from it is too small. Should a step that's shorter than
   the table's first row get a note?
8. **An overview can give every area the same label.** `Mill Creek Subcatchment 1` to `4` all appear
   as "Mill Creek Subcatch…", so only their delays tell the rows apart. Likewise, a storm's name of 60
   letters pushes the area's name out of each chart's heading.
9. **A `peak_percent` that's written as a fraction puts the peak first.** Chicago storms usually give
   it as a ratio, and `0.35` in a 60-minute storm peaks at minute 0, where `35` peaks at minute 20.
   The rain then only dies away. Should a value between 0 and 1 get a note?
10. **One storm can change another's peak in `_all.dat`.** With just the squall, Airport peaks at
    96.72 mm/h there. With the example's other two storms, it peaks at 128.40. README.md allows that,
    but the joint results of two scenarios then can't be compared unless their joint steps match.
11. **`--out "$PWD"` in an empty folder seems to write nothing.** `--out .` is refused, but this swaps
    the folder from under the shell. The summary says "Wrote 18 series", and `ls` shows no files until
    you enter the folder again.
