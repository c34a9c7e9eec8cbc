#!/bin/sh
# Tries the built program, $PROGRAM. It runs in an empty folder.
set -eu

printf 'minutes,2,10\n10,10,16\n20,14,22\n' > rainfall.csv
"$PROGRAM" --rainfall rainfall.csv
"$PROGRAM" --help | grep -q usage
