#!/bin/sh
# Runs the built program, $PROGRAM, at its limits, and adds up every series that it writes.
set -eu

storms_header=name,minutes,years,peak_percent,step_min,output_step_min,from_degrees,speed_kmh

# Builds the storms into the folder $1, and checks its $2 series against the run list. $3 may be
# an uplift.
build_and_check() {
  "$PROGRAM" --rainfall rainfall.csv --areas areas.csv --storms storms.csv --out "$1" \
    ${3:+--uplift "$3"}
  (cd "$1" && awk -F, -v expected="$2" '
    function hundredths(text) { sub(/\./, "", text); return text + 0 }
    NR > 1 {
      sum = 0; steps = 0
      getline line < $11
      while ((getline line < $11) > 0) {
        split(line, cells, ",")
        if (cells[3] !~ /^[0-9]+\.[0-9][0-9]$/) { print $11 ": bad depth in " line; bad = 1 }
        sum += hundredths(cells[3]); steps++
      }
      close($11)
      if (sum != hundredths($5) || steps != $8) { print $11 ": " sum " in " steps " steps"; bad = 1 }
    }
    END { exit bad || NR - 1 != expected }
  ' runs.csv)
}

# Builds the storms into the folder $1 for SWMM too. Each gage's lines have to be in order of time,
# and add up to what the run list gives its area, in the storms' own files and in the joint one.
build_and_check_swmm() {
  "$PROGRAM" --rainfall rainfall.csv --areas areas.csv --storms storms.csv --out "$1" \
    --swmm 1900-01-01T00:00 --dry-hours 8760
  (cd "$1" && awk '
    function hundredths(text) { sub(/\./, "", text); return text + 0 }
    FILENAME == "runs.csv" {
      if (FNR == 1) next
      split($0, cells, ",")
      owed["swmm/" cells[1] ".dat", cells[2]] += hundredths(cells[5])
      owed["swmm/_all.dat", cells[2]] += hundredths(cells[5])
      next
    }
    {
      when = $2 $3 $4 $5 $6
      if (when <= latest[FILENAME, $1]) { print FILENAME ": out of order at " $0; bad = 1 }
      latest[FILENAME, $1] = when
      owed[FILENAME, $1] -= hundredths($7)
    }
    END {
      for (gage in owed) if (owed[gage] != 0) { print gage ": off by " owed[gage]; bad = 1 }
      exit bad
    }
  ' runs.csv swmm/*.dat)
}

# The deepest storm lasts a year in steps of a minute, and takes a year to reach the second area.
printf 'minutes,0.01,1000000\n1,0.01,0.01\n527040,0.02,100000\n' > rainfall.csv
printf 'name,east_m,north_m\nfirst,0,0\nlast,31622400,0\n' > areas.csv
printf '%s\n' "$storms_header" deepest,527040,1000000,37.5,1,,270,3.6 \
  driest,527040,0.01,100,527040,1,, > storms.csv
build_and_check year 4
grep -q '^deepest,last,527040,1000000,100000.00,31622400,1,1054080,' year/runs.csv

# A third storm's series is padded to almost three years, and the joint step is a minute.
echo padded,527040,0.01,50,527040,527039,270,3.6 >> storms.csv
build_and_check_swmm years
grep -qx 'padded,1905-01-03 00:00,1909-01-04 23:57' years/swmm/_all.csv
grep -qx 'last VOLUME 8783:59 1.0 FILE "padded.dat" last MM' years/swmm/padded.inp

# A table has a row for every minute of a year. This takes a second or two, unless each step of
# the storm goes through the rows.
awk 'BEGIN { print "minutes,2"; for (i = 1; i <= 527040; i++) printf "%d,%.2f\n", i, i / 100 }' \
  > rainfall.csv
printf 'name,east_m,north_m\nonly,0,0\n' > areas.csv
printf '%s\n' "$storms_header" steady,527040,2,50,1,,, > storms.csv
started=$(date +%s)
build_and_check rows 1
[ $(($(date +%s) - started)) -le 30 ] || { echo "the longest table took over 30 seconds"; exit 1; }

# The same table is raised by 10,540 bands, which is about all that one argument can hold.
bands=$(awk 'BEGIN { for (i = 1; i < 10540; i++) printf "%d:%d,", 50 * i, i / 53 }')527040:200
started=$(date +%s)
build_and_check raised 1 "$bands" > summary.txt
[ $(($(date +%s) - started)) -le 30 ] || { echo "the most bands took over 30 seconds"; exit 1; }
grep -qx 'steady: 15811.20 mm in 527040 min' summary.txt
head -n 1 summary.txt | cmp - raised/uplift.txt

# Three storms cross a city of 1,000 areas.
printf 'minutes,2,100\n5,7.1,15.6\n60,21.3,48.7\n1440,49.2,106.4\n' > rainfall.csv
awk 'BEGIN {
  print "name,east_m,north_m"
  for (i = 0; i < 1000; i++) print "area-" i "," (i * 7919) % 30000 "," (i * 104729) % 20000
}' > areas.csv
printf '%s\n' "$storms_header" a,60,10,35,5,1,250,20 b,360,75,50,10,7,45,12 \
  c,1440,100,50,5,,180,40 > storms.csv
build_and_check city 3000
grep -q 'Showing 20 of 1000 areas' city/charts/a/_overview.svg
build_and_check_swmm city-swmm
