#!/bin/sh
# Maps round cones, on which only a village's distance from the top should matter. The arguments
# are the number of trials and each cone's fall, which slow/cones.sh gives in full.
set -eu
[ $# -gt 0 ] || set -- 20000 30

python3 - "$@" <<'CHECK'
import json, math, os, subprocess, sys

# Each village's burials, on a cone that falls this many meters in each cell of 50 m.
def burials(fall, villages, trials):
    with open("cone.txt", "w") as cone:
        for y in range(401):
            print(*(round(4500 - fall * math.hypot(x - 200, y - 200), 1) for x in range(401)), file=cone)
    with open("plan.json", "w") as plan:
        json.dump({
            "cell_meters": 50,
            "vents": [{"name": "Top", "x": 200, "y": 200}],
            "eruptions": [{"cubic_meters": 15e6}],
            "villages": [{"name": f"{x}/{y}", "x": x, "y": y, "radius_meters": 300} for x, y in villages],
        }, plan)
    command = [os.environ["PROGRAM"], "map", "--heights", "cone.txt", "--plan", "plan.json", "-n", str(trials)]
    rows = [line.split() for line in subprocess.check_output(command, encoding="utf-8").splitlines()]
    counts = {row[1]: int(row[2].replace(",", "")) for row in rows[1:1 + len(villages)]}
    return [counts[f"{x}/{y}"] for x, y in villages]

# One village is 4 km east of the top, and the other is 5 km south-east of it.
near, far = burials(15, [(280, 200), (271, 271)], 10_000)
assert near > far, (near, far)

# The same two, and then five that are all about 4.95 km away, as steps east and south of the top.
places = [(80, 0), (71, 71), (99, 0), (97, 19), (92, 37), (82, 55), (70, 70)]

# Those are turned and mirrored into each eighth of the cone.
eighths = [[(200 + across * x, 200 + down * y) for x, y in half]
           for half in [places, [(y, x) for x, y in places]] for across in [1, -1] for down in [1, -1]]
villages = sorted({place for eighth in eighths for place in eighth})
trials, *falls = map(int, sys.argv[1:])
for fall in falls:
    counts = dict(zip(villages, burials(fall, villages, trials)))
    ring = [counts[place] for eighth in eighths for place in eighth[2:]]
    print(f"{fall} m a cell: {min(ring)} to {max(ring)}")
    assert 0 < max(ring) <= 1.25 * min(ring), (fall, ring)
    assert min(counts[eighth[0]] for eighth in eighths) > max(counts[eighth[1]] for eighth in eighths), fall
CHECK
