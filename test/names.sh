#!/bin/sh
# Has a browser measure the names on the wall, since it's the viewer that sets them in type.
set -eu

if ! command -v chromium > /dev/null || ! fc-match Helvetica | grep -Eq 'Helvetica|Arial|Liberation Sans'; then
  echo "this needs Chromium, and Helvetica or a font with its widths" > "$SKIP_FILE"
  exit 0
fi

cat > measure.html <<'PAGE'
<script>
const faults = [];
const box = element => element.getBoundingClientRect();
const meet = (a, b) => a.left < b.right && b.left < a.right && a.top < b.bottom && b.top < a.bottom;

function check(text, left, right) {
  if (box(text).left < left || box(text).right > right) faults.push(`${text.textContent} runs out of its place`);
}

for (const wall of document.querySelectorAll("body > svg")) {
  wall.setAttribute("width", wall.viewBox.baseVal.width);
  const texts = [...wall.querySelectorAll("text")];
  const panel = wall.lastElementChild, column = box(panel.querySelector("rect"));
  const bars = [...panel.querySelectorAll("rect")];
  for (const name of panel.querySelectorAll("text")) {
    if (!name.matches(".village") && !name.textContent.includes("mostly from")) continue;
    check(name, column.left, column.right);
    // The boxes of a village's two lines touch, though their letters don't.
    const middle = new DOMRect(box(name).left, box(name).top + 3, box(name).width, box(name).height - 6);
    if ([...bars, ...texts].some(other => other != name && meet(middle, box(other)))) {
      faults.push(`${name.textContent} is covered`);
    }
  }

  for (const [index, caption] of texts.filter(text => text.textContent.endsWith(" m³")).entries()) {
    const frame = box(wall.querySelectorAll(":scope > svg + rect")[1 + index]);
    check(caption, frame.left, frame.right);
  }
}

document.body.textContent = faults.length ? [...new Set(faults)].join("\n") : "All is well";
</script>
PAGE

python3 - <<'CHECK'
import json, os, subprocess

def lava(*args):
    return subprocess.check_output([os.environ["PROGRAM"], *args], encoding="utf-8")

def wall(plan, *ground):
    with open("plan.json", "w") as file:
        file.write(plan)
    lava("map", *ground, "--plan", "plan.json", "-n", "20", "-o", "map.svg")
    return open("map.svg", encoding="utf-8").read()

# Every trial buries the villages in the pit, and none buries those on its rim.
def pit_wall(vent, in_pit, on_rim=[]):
    with open("pit.txt", "w") as file:
        file.write("100 100 100\n100 0 100\n100 100 100\n")
    return wall(json.dumps({
        "title": vent,
        "cell_meters": 10,
        "vents": [{"name": vent, "x": 1, "y": 1}],
        "eruptions": [{"cubic_meters": 1000}],
        "villages": [{"name": name, "x": x, "y": 1} for x, names in [(1, in_pit), (2, on_rim)] for name in names],
    }), "--heights", "pit.txt")

village, vent = "WAIMANALO HOMESTEADS", "MOKUAWEOWEO NORTHWEST WALL"
walls = [
    wall(lava("plan", "2").replace("Foneda", village).replace("Northwest flank", vent), "--volcano", "2"),
    pit_wall(vent, [village, "San Giovanni la Punta"]),
    pit_wall("W" * 30, ["W" * 30]),
]

with open("walls.html", "w", encoding="utf-8") as page:
    page.write("<meta charset='utf-8'><body>" + "".join(walls) + open("measure.html", encoding="utf-8").read())
browser = ["chromium", "--headless", "--no-sandbox", "--user-data-dir=profile", "--dump-dom", "walls.html"]
found = subprocess.run(browser, capture_output=True, encoding="utf-8", timeout=300)
assert "<body>All is well" in found.stdout, found.stdout[:4000] or found.stderr
CHECK
