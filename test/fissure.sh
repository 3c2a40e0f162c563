#!/bin/sh
# Maps volcano 2 with a fissure in place of its own vents.
set -eu

"$PROGRAM" plan 2 > plan.json
python3 - <<'WRITE'
import json
plan = json.load(open("plan.json"))
top, foot = {"x": 176, "y": 159}, {"x": 196, "y": 219}
for name, start, end in [("swapped.json", foot, top), ("rift.json", top, foot)]:
    plan["vents"] = [{"name": "South rift", **start, "to": end}]
    json.dump(plan, open(name, "w"))

# A single lobe shows where each trial opened, to a village on every cell around the rift.
plan["eruptions"] = [{"cubic_meters": 1}]
plan["villages"] = [{"name": f"{x}/{y}", "x": x, "y": y} for x in range(175, 198) for y in range(158, 221)]
json.dump(plan, open("cells.json", "w"))
WRITE

"$PROGRAM" map --volcano 2 --plan cells.json > cells.txt
[ "$(grep -c 'South rift$' cells.txt)" = 61 ]

"$PROGRAM" map --volcano 2 --plan rift.json -n 200 -o rift.svg > rift.txt
"$PROGRAM" map --volcano 2 --plan swapped.json -n 200 -o swapped.svg > swapped.txt
cmp rift.txt swapped.txt
cmp rift.svg swapped.svg
[ "$(grep -c '>South rift</text>' rift.svg)" = 1 ]

# The large map starts at 40, 130 on the page, and a cell is 3 units wide.
python3 - <<'CHECK'
import xml.etree.ElementTree as tree
lines = tree.parse("rift.svg").findall("{*}line")
ends = {tuple(float(line.get(key)) for key in ["x1", "y1", "x2", "y2"]) for line in lines}
assert ends == {(569.5, 608.5, 629.5, 788.5)}, ends
CHECK
