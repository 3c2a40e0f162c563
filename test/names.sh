#!/bin/sh
# Has a browser measure the names on the wall, since it's the viewer that sets them in type.
set -eu

if ! command -v chromium > /dev/null || ! fc-match Helvetica | grep -Eq 'Helvetica|Arial|Liberation Sans'; then
  echo "this needs Chromium, and Helvetica or a font with its widths" > "$SKIP_FILE"
  exit 0
fi

cat > measure.html <<'PAGE'
<script>
const faults = [];
const box = element => element.getBoundingClientRect();
const meet = (a, b) => a.left < b.right && b.left < a.right && a.top < b.bottom && b.top < a.bottom;

function check(text, left, right) {
  if (box(text).left < left || box(text).right > right) faults.push(`${text.textContent} runs out of its place`);
}

// If a name was shortened, the whole of it has to need at least this much room.
function checkShortened(text, wall, room) {
  const shown = text.textContent, [, start, end] = shown.match(/^(?:.* from )?(.*)…(.*)$/) ?? [];
  const whole = JSON.parse(wall.dataset.measured).find(name => name.startsWith(start));
  if (!shown.includes("…") || !whole) return;
  text.textContent = shown.replace(`${start}…${end}`, () => whole + end);
  if (box(text).width < room) faults.push(`${shown} would have fit`);
  text.textContent = shown;
}

for (const wall of document.querySelectorAll("body > svg")) {
  wall.setAttribute("width", wall.viewBox.baseVal.width);
  const texts = [...wall.querySelectorAll("text")];
  const panel = wall.lastElementChild, column = box(panel.querySelector("rect"));
  const title = wall.querySelector(".title");
  check(title, box(wall).left, column.right);
  checkShortened(title, wall, 1100);  // It's fitted to a wider font than most viewers choose.

  const bars = [...panel.querySelectorAll("rect")];
  for (const name of panel.querySelectorAll("text")) {
    if (!name.matches(".village") && !name.textContent.includes("mostly from")) continue;
    check(name, column.left, column.right);
    const isBesideBar = bars.some(bar => meet(box(bar), new DOMRect(column.left, box(name).top + 6, 400, 1)));
    checkShortened(name, wall, isBesideBar ? 165 : 290);

    // The boxes of a village's two lines touch, though their letters don't.
    const middle = new DOMRect(box(name).left, box(name).top + 3, box(name).width, box(name).height - 6);
    if ([...bars, ...texts].some(other => other != name && meet(middle, box(other)))) {
      faults.push(`${name.textContent} is covered`);
    }
  }

  for (const [index, caption] of texts.filter(text => text.textContent.endsWith(" m³")).entries()) {
    const frame = box(wall.querySelectorAll(":scope > svg + rect")[1 + index]);
    check(caption, frame.left, frame.right);
    checkShortened(caption, wall, 0.9 * frame.width);
  }
}

document.body.textContent = faults.length ? [...new Set(faults)].join("\n") : "All is well";
</script>
PAGE

python3 - <<'CHECK'
import html, json, os, random, string, subprocess

def lava(*args):
    return subprocess.check_output([os.environ["PROGRAM"], *args], encoding="utf-8")

# The `measured` names are in letters whose widths the program knows, so they're whole if they fit.
def wall(plan, *ground, measured=[]):
    with open("plan.json", "w") as file:
        file.write(plan)
    lava("map", *ground, "--plan", "plan.json", "-n", "20", "-o", "map.svg")
    svg = open("map.svg", encoding="utf-8").read()
    return svg.replace("<svg", f'<svg data-measured="{html.escape(json.dumps(measured))}"', 1)

# Every trial buries the villages in the pit, and none buries those on its rim.
def pit_wall(vent, in_pit, on_rim=[], is_measured=True):
    with open("pit.txt", "w") as file:
        file.write("100 100 100\n100 0 100\n100 100 100\n")
    return wall(json.dumps({
        "title": vent,
        "cell_meters": 10,
        "vents": [{"name": vent, "x": 1, "y": 1}],
        "eruptions": [{"cubic_meters": 1000}],
        "villages": [{"name": name, "x": x, "y": 1} for x, names in [(1, in_pit), (2, on_rim)] for name in names],
    }), "--heights", "pit.txt", measured=[vent, *in_pit, *on_rim] if is_measured else [])

village, vent = "WAIMANALO HOMESTEADS", "MOKUAWEOWEO NORTHWEST WALL"
walls = [
    wall(lava("plan", "2").replace("Foneda", village).replace("Northwest flank", vent), "--volcano", "2"),
    pit_wall(vent, [village, "San Giovanni la Punta"]),
    pit_wall("W" * 30, ["W" * 30]),
]

# Each name starts with a number of its own, so that a shortened one can be told from the others.
random.seed(1)
measured = [
    string.ascii_lowercase, string.ascii_uppercase, string.printable[:94], "il", "WM@", "áéíîïõüßæøłžÆÅŒʻā",
    "абвгдежзийклмнопрстуфхцчшщыюяЖМШЩЮ", "αβγδεζηθικλμνξοπρστυφχψωάΑΘΜΩ",
]
guessed = ["ạếồữẢỢ", "富士山阿蘇", "אבגדהושת", "ابتسشصضعمن", "🌋★", "\x01x"]
for letters in measured + guessed:
    def name(number, length):
        return f"{number:02}" + "".join(random.choices(letters, k=length))
    for length in [8, 16, 24, 40, 60, 150]:
        villages = [name(number, random.randint(1, 45)) for number in range(14)]
        walls.append(pit_wall(name(99, length), villages[:7], villages[7:], letters in measured))

with open("walls.html", "w", encoding="utf-8") as page:
    page.write("<meta charset='utf-8'><body>" + "".join(walls) + open("measure.html", encoding="utf-8").read())
browser = ["chromium", "--headless", "--no-sandbox", "--user-data-dir=profile", "--dump-dom", "walls.html"]
found = subprocess.run(browser, capture_output=True, encoding="utf-8", timeout=300)
assert "<body>All is well" in found.stdout, found.stdout[:4000] or found.stderr
CHECK
