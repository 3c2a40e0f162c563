#!/bin/sh
# Maps a ground of three million cells, and checks the SVG and the printed totals from outside.
set -eu

awk 'BEGIN {
  for (y = 0; y < 1500; y++) {
    for (x = 0; x < 2000; x++) {
      printf "%.1f ", 2000 * exp(-sqrt((x - 1700) ^ 2 + (y - 750) ^ 2) / 500) + 9 * sin(x / 23) * cos(y / 31)
    }
    print ""
  }
}' > heights.txt
cat > plan.json <<'PLAN'
{
  "cell_meters": 15,
  "vents": [{"name": "Top & <bottom>", "x": 1700, "y": 750, "spread_meters": 300}],
  "eruptions": [{"cubic_meters": 1e7}],
  "villages": [
    {"name": "Ærø", "x": 1900, "y": 760},
    {"name": "County", "x": 1999, "y": 300, "radius_meters": 10000}
  ]
}
PLAN
"$PROGRAM" map --heights heights.txt --plan plan.json -n 200 -o map.svg > table.txt

# The widest radius that's allowed takes in every spot where the vent can open.
grep -Eq '^ +1 +County +200 +100% ' table.txt

python3 - <<'CHECK'
import os, re, xml.dom.minidom
xml.dom.minidom.parse("map.svg")
assert os.path.getsize("map.svg") < 10_000_000
volumes = re.findall(r"([\d,.]+) m³", open("table.txt", encoding="utf-8").read())
erupted, on_map, off_map = [int(re.sub(r"\D", "", volume)) for volume in volumes]
assert erupted == 200 * 10**10 == on_map + off_map and on_map > 0 and off_map > 0, volumes
CHECK

# The same ground as a survey grid, with all its values on one line, and a sea over the low west.
printf 'ncols 2000\nnrows 1500\nxllcorner 500000\nyllcorner 3150000\ncellsize 15\n' > ground.asc
tr '\n' ' ' < heights.txt >> ground.asc
sed 's/"cell_meters": 15/"sea_meters": 300/' plan.json > sea.json
"$PROGRAM" map --heights ground.asc --plan sea.json -n 20 > table.txt
grep -Eq '^ +1 +County +20 +100% ' table.txt
grep -q '^Entered the sea' table.txt

# A fissure from corner to corner, with the widest spread that's allowed.
sed 's/"x": 1700.*300}/"x": 0, "y": 0, "to": {"x": 1999, "y": 1499}, "spread_meters": 1e6}/' plan.json > rift.json
grep -q '"to"' rift.json
"$PROGRAM" map --heights heights.txt --plan rift.json -n 20 > table.txt
grep -Eq '^Erupted in 20 trials +200,000,000\.000 ' table.txt
