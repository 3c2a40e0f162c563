#!/bin/sh
# Floods volcano 2 to make an island, and maps it both as plain rows and as a survey grid.
set -eu

"$PROGRAM" heights 2 > heights.txt
"$PROGRAM" plan 2 > dry.json

cat > island.py <<'SEA'
import json
rows = [line.split() for line in open("heights.txt")]
low = {(x, y) for y, row in enumerate(rows) for x, word in enumerate(row) if float(word) <= 400}
sea, front = set(), {(x, y) for x, y in low if x in (0, 399) or y in (0, 299)}
while front:
    sea |= front
    front = {p for x, y in front for p in [(x-1, y), (x+1, y), (x, y-1), (x, y+1)]} & low - sea
assert (len(sea), len(low - sea)) == (37827, 23)
SEA

python3 - <<'WRITE'
from island import *
with open("island.asc", "w") as grid:
    grid.write("ncols 400\nnrows 300\nxllcorner 500000\nyllcorner 3150000\ncellsize 50\nNODATA_value -9999\n")
    for y, row in enumerate(rows):
        print(*["-9999" if (x, y) in sea else word for x, word in enumerate(row)], file=grid)

plan = json.load(open("dry.json"))
json.dump({**plan, "sea_meters": 400}, open("cells.json", "w"))
for place in plan["vents"] + plan["villages"]:
    place.update(east=500025 + 50 * place.pop("x"), north=3164975 - 50 * place.pop("y"))
json.dump(plan, open("no-sea.json", "w"))
json.dump({**plan, "sea_meters": 400}, open("coordinates.json", "w"))
WRITE

"$PROGRAM" map --heights heights.txt --plan cells.json -n 200 -o plain.svg > plain.txt
"$PROGRAM" map --heights island.asc --plan coordinates.json -n 200 -o survey.svg > survey.txt
cmp plain.txt survey.txt
grep -Eq '^Entered the sea +[1-9]' plain.txt

code=0
"$PROGRAM" map --heights island.asc --plan no-sea.json > out.txt 2> error.txt || code=$?
[ "$code" = 2 ]
[ ! -s out.txt ]
grep -q 'x 0, y 0 .*sea_meters' error.txt

# The water covers the centers of just the sea's cells. A cell is 10 units wide in its outline.
python3 - <<'CHECK'
from island import *
import re, xml.etree.ElementTree as tree
for name in ["plain.svg", "survey.svg"]:
    crossings = {y: [] for y in range(300)}
    for loop in tree.parse(name).find(".//*[@id='water']").get("d").split("M")[1:]:
        steps = [int(number) for number in re.findall(r"-?\d+", loop)]
        steps += [-sum(steps[2::2]), -sum(steps[3::2])]
        x, y = steps[:2]
        for dx, dy in zip(steps[2::2], steps[3::2]):
            for row in range(max(min(y, y + dy) // 10, 0), min(max(y, y + dy) // 10 + 1, 300)):
                if (y <= 10 * row + 5) != (y + dy <= 10 * row + 5):
                    crossings[row].append(x + dx * (10 * row + 5 - y) / dy)
            x, y = x + dx, y + dy
    wet = {(x, y) for y in range(300) for x in range(400) if sum(at < 10 * x + 5 for at in crossings[y]) % 2}
    assert wet == sea, name
CHECK
