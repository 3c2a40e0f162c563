#!/bin/sh
# Tries the built program, $PROGRAM, in an empty folder.
set -eu

"$PROGRAM" --help | grep -q usage

# A volcano from a seed gives the same answers once it's saved as files, and on one core or several.
"$PROGRAM" heights 7 > heights.txt
"$PROGRAM" plan 7 > plan.json
STET_CORES=3 "$PROGRAM" map --volcano 7 -o seeded.svg > seeded.txt
STET_CORES=1 "$PROGRAM" map --heights heights.txt --plan plan.json -o saved.svg > saved.txt
"$PROGRAM" map --volcano 7 --plan plan.json > mixed.txt
grep -q 'Erupted in 2,000 trials' seeded.txt
cmp seeded.txt saved.txt
cmp seeded.txt mixed.txt
cmp seeded.svg saved.svg

# The curator's plan takes the place of the made-up one.
echo '{"cell_meters": 50, "vents": [{"name": "Maw", "x": 9, "y": 9}],
  "eruptions": [{"cubic_meters": 5000}], "villages": [{"name": "Folly", "x": 9, "y": 9}]}' > own.json
"$PROGRAM" map --volcano 7 --plan own.json -n 3 > own.txt
grep -Eq '^ +1 +Folly +3 +100% +2\.0 m +Maw$' own.txt

# Made-up villages reach 300 m, which counts the lava in their outskirts and moves none of it.
[ "$(grep -c '"radius_meters": 300$' plan.json)" = 12 ]
"$PROGRAM" map --volcano 2 -o two.svg > two.txt
burials() { awk -v name="$1" '$2 == name { gsub(",", "", $3); print $3 }' two.txt; }
[ "$(burials Foneda)" -ge 314 ]
[ "$(burials Belina)" -ge 278 ]
[ "$(burials Toreda)" -ge 157 ]
grep -Eq "^Left the map's edge +5,263,134,514\.160 m³$" two.txt

# None of its names is too long for the wall.
if grep -q '…' two.svg; then exit 1; fi

# Another seed gives other eruptions.
"$PROGRAM" map --volcano 7 --seed 2 > other.txt
if cmp -s seeded.txt other.txt; then exit 1; fi

# A table that can't be written is a failure.
if [ -w /dev/full ]; then
  code=0
  "$PROGRAM" map --volcano 7 -n 1 > /dev/full 2> error.txt || code=$?
  [ "$code" = 1 ]
  grep -q 'the output is incomplete' error.txt
fi

# A mistyped folder is reported at once. These trials would take days.
code=0
timeout 20 "$PROGRAM" map --volcano 2 -n 1000000000 -o nope/map.svg > out.txt 2> error.txt || code=$?
[ "$code" = 1 ]
grep -q nope error.txt
[ ! -s out.txt ]
[ ! -e nope ]

# A map on standard output has it to itself, and the table goes to standard error.
"$PROGRAM" map --volcano 2 -n 5 -o map.svg > table.txt
"$PROGRAM" map --volcano 2 -n 5 -o /dev/stdout > out.svg 2> error.txt
cmp out.svg map.svg
cmp error.txt table.txt
