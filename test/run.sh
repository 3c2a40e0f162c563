#!/bin/sh
# Tries the built program, $PROGRAM, in an empty folder.
set -eu

"$PROGRAM" --help | grep -q usage

# A volcano from a seed gives the same answers once it's saved as files, and on one core or several.
"$PROGRAM" heights 7 > heights.txt
"$PROGRAM" plan 7 > plan.json
STET_CORES=3 "$PROGRAM" map --volcano 7 -o seeded.svg > seeded.txt
STET_CORES=1 "$PROGRAM" map --heights heights.txt --plan plan.json -o saved.svg > saved.txt
"$PROGRAM" map --volcano 7 --plan plan.json > mixed.txt
grep -q 'Erupted in 2,000 trials' seeded.txt
cmp seeded.txt saved.txt
cmp seeded.txt mixed.txt
cmp seeded.svg saved.svg

# The curator's plan takes the place of the made-up one.
echo '{"cell_meters": 50, "vents": [{"name": "Maw", "x": 9, "y": 9}],
  "eruptions": [{"cubic_meters": 5000}], "villages": [{"name": "Folly", "x": 9, "y": 9}]}' > own.json
"$PROGRAM" map --volcano 7 --plan own.json -n 3 > own.txt
grep -Eq '^ +1 +Folly +3 +100% +2\.0 m +Maw$' own.txt

# Made-up villages reach 300 m.
[ "$(grep -c '"radius_meters": 300$' plan.json)" = 12 ]

# Another seed gives other eruptions.
"$PROGRAM" map --volcano 7 --seed 2 > other.txt
if cmp -s seeded.txt other.txt; then exit 1; fi
