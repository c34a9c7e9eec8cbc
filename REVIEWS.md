# Reviews

## 2027-01-07, at 10de152 (after `--uplift`)
**No bug was found.**

### What was tried
All of it was run through the built program.
- 3,000 random runs against a separately written model, with shuffled tables, moving storms, `--swmm`
  and, in about 70% of them, an uplift. Depths, shapes, delays, SWMM's rain and times, and the cells
  named in 583 refusals all agreed, and every chart was well-formed XML.
- The edges of `--uplift`, `--swmm` and the 100000 mm limit, and 0% against no uplift.
- Odd CSV (byte-order marks, line endings, quotes, other encodings, a file twice over or cut short),
  odd numbers, and names that are long or nearly the same.
- Inputs from pipes and from its own output. An output that's a link, inside another, or filled by
  someone else during the run. Two runs at once, signals, a kill and a failing write.
- 50,000 areas (11 s), 5,000 storms, 100,000 columns, 527,040 rows, and a year in steps of a minute.

SWMM itself wasn't tried, and the charts were read as text and not viewed.

### Gaps for the owner to decide
Each of these exits with 0 and gives no warning. All but the last follow from README.md or NOTES.md.
1. **Positions that aren't meters can stop a storm from moving.** `W,12.4512,55.6761` and
   `E,12.6203,55.7012` are refused as degrees. Add an area that's been left at `0,0` and they pass,
   with delays of at most 1 s for a storm from 270° at 36 km/h. Kilometers pass too: `0,0` and
   `13.5,5.2` give 1 s, where meters give 1350 s. Should a storm that crosses in seconds get a note?
2. **A decimal comma can hide in a short row.** With the example's table, the storm `a,60,2,5,30,5`
   gets 21.30 mm in 30-minute steps, where `a,60,2.5,30,5` gets 22.93 mm in 5-minute ones. Areas have
   the same gap: under `name,east_m,north_m,note`, the row `E,3000,5,900` is 5 m north and not 900.
3. **A storm can get less than its own band's percent,** since it's the rows that are raised. With
   just the rows `5,10` and `1440,70`, `--uplift 60:40,1440:20` raises a 60-minute storm by 31%, from
   23.49 to 30.73 mm, under a summary that says "40% up to 60 min". The ticket asks for that, but a
   design standard may not. Should a band that ends between two rows get a note?
4. **A drop between bands makes a storm's wettest hours wetter than the raised table.** With the
   example's table and `60:40,1440:20`, the all-day storm's wettest two hours have 75.80 mm, where the
   raised cell has 71.64. Without the uplift they match the table exactly. The owner has accepted this
   for unusual tables, and it errs toward more rain, but an ordinary uplift now brings it about.
5. **An empty output folder loses its group.** One that was shared with a group, with mode 2770, came
   back with the user's own group and mode 750. So the team that it was made for can't read it.
6. **Ditto marks can drop an area.** If a column that's ignored has a lone `"` in two rows running,
   CSV takes them as one quoted cell. So `M,1000,0,"` and then `N,2000,0,"` give no series for N, and
   only the summary's count shows it. A spreadsheet that saves the file quotes such marks safely.
