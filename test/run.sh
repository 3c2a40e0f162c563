#!/bin/sh
# Tries the built program, $PROGRAM, in an empty folder.
set -eu

"$PROGRAM" --help | grep -q usage

# A volcano from a seed gives the same answers once it's saved as files, and on one core or several.
"$PROGRAM" heights 7 > heights.txt
"$PROGRAM" plan 7 > plan.json
STET_CORES=3 "$PROGRAM" map --volcano 7 > seeded.txt
STET_CORES=1 "$PROGRAM" map --heights heights.txt --plan plan.json > saved.txt
"$PROGRAM" map --volcano 7 --plan plan.json > mixed.txt
grep -q 'Erupted in 2,000 trials' seeded.txt
cmp seeded.txt saved.txt
cmp seeded.txt mixed.txt
