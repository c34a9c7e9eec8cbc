#!/bin/sh
# Tries the built program, $PROGRAM, on a real disk. It runs in an empty folder.
set -eu

printf 'minutes,2,10\n10,10,16\n20,14,22\n' > rainfall.csv
printf 'name,east_m,north_m\nÖstra Å,0,0\n' > areas.csv
printf 'name,minutes,years,peak_percent,step_min,output_step_min,from_degrees,speed_kmh\n' > storms.csv
printf 'burst,20,10,0,10,,,\n' >> storms.csv

build_into() { "$PROGRAM" --rainfall rainfall.csv --areas areas.csv --storms storms.csv --out "$1"; }

mkdir empty
for folder in new slash/ empty; do
  build_into "$folder"
  grep -qx '0,10,16.00,96.00' "$folder/series/burst/Östra Å.csv"
done

# Colleagues can use the files as far as the umask allows.
(umask 002 && build_into shared)
ls -l shared/runs.csv | grep -q '^-rw-rw-r--'

mkdir elsewhere hidden
ln -s elsewhere link
echo mine > hidden/.notes
for folder in new . missing/new link link/ hidden; do
  code=0
  build_into "$folder" || code=$?
  [ "$code" = 3 ]
done

[ -z "$(ls -A elsewhere)" ]
[ "$(ls -A hidden)" = .notes ]

"$PROGRAM" --help | grep -q usage
