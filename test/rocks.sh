#!/bin/sh
# Opens a vent with the widest spread on a sea of nine million cells, with a rock in two corners.
set -eu

python3 - <<'CHECK'
import json, os, subprocess

with open("sea.txt", "w") as sea:
    sea.write("9" + " 0" * 2999 + "\n" + ("0 " * 3000 + "\n") * 2998 + "0 " * 2999 + "9\n")

# The rocks' burials, and the processor time, which other scripts that run beside this one don't add to.
def run(spread):
    with open("plan.json", "w") as plan:
        json.dump({
            "cell_meters": 10,
            "sea_meters": 0,
            "vents": [{"name": "Maw", "x": 0, "y": 0, "spread_meters": spread}],
            "eruptions": [{"cubic_meters": 1}],
            "villages": [{"name": "Here", "x": 0, "y": 0}, {"name": "There", "x": 2999, "y": 2999}],
        }, plan)
    start = os.times().children_user
    command = [os.environ["PROGRAM"], "map", "--heights", "sea.txt", "--plan", "plan.json"]
    rows = subprocess.check_output(command, encoding="utf-8", timeout=240).splitlines()[1:3]
    return [int(row.split()[2].replace(",", "")) for row in rows], os.times().children_user - start

(narrow, narrow_seconds), (wide, wide_seconds) = run(0), run(1e6)
assert narrow == [2000, 0] and all(900 <= burials <= 1100 for burials in wide), (narrow, wide)
assert wide_seconds < 4 * narrow_seconds, (narrow_seconds, wide_seconds)
CHECK
