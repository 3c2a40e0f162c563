# Where the Lava Goes

Sends thousands of cooling lava flows down a volcano. It draws a wall map, in SVG, that shades how
often each spot was buried, and prints a table that ranks the villages.

    stet build -o lava
    ./lava map --volcano 2 -o map.svg

That makes up a volcano from the seed 2, with vents, villages and eruption sizes, and runs 2,000
trials. `--trials` changes their number, and `--seed` picks other eruptions on the same ground.

To use your own, start from a made-up one's files, and edit or replace them:

    ./lava heights 2 > heights.txt
    ./lava plan 2 > plan.json
    ./lava map --heights heights.txt --plan plan.json --trials 5000 -o map.svg

**The heights** are in meters, with a line for each row from the north, and spaces or commas between
them. **The plan** looks like this, and also works with `--volcano`:

    {
      "title": "Mount Example",
      "cell_meters": 50,
      "vents": [{"name": "Summit", "x": 176, "y": 159, "weight": 3, "spread_meters": 600}],
      "eruptions": [{"cubic_meters": 3e6, "weight": 5}, {"cubic_meters": 5e7}],
      "villages": [{"name": "Ashford", "x": 120, "y": 230}]
    }

| Field | Meaning |
|-|-|
| `cell_meters` | The width of one cell of the heights |
| `x`, `y` | A column and a row, from 0 at the north-west corner, as numbered along the map's edges |
| `weight` | How likely a vent or a size is, compared with the others. The default is 1 |
| `spread_meters` | How far from its spot a vent may open. The default is 0 |
| `lobe_meters` | How thick a whole lobe is. The default is 2 |
| `tongue_meters` | How far lava runs, on average, before it crusts over. The default is 400 |

## How the lava moves
A lobe covers one cell. It buds from a neighboring lobe, most likely the steepest way down, stays
below its parent, and hardens into terrain. When a chain of lobes crusts over, the next breaks out of
a lobe that's still warm. In a hollow, lava backs up toward the vent until it finds room. This is a
model for an exhibit, and not a hazard forecast.

The time taken goes with the number of lobes, so halving `cell_meters` makes it about four times
longer. On four cores the first example takes about a second, and 2,000 trials of 10 million m³ on
4,000 by 3,000 cells of 10 m take about seven.

## What's proved
These are proved of any run that finishes:
- In each trial, the lava on the map plus the lava that left its edge is exactly what erupted, to the
  liter, and the totals over all trials add up too.
- After every lobe, no cell on or beyond the rim of any basin around the vent is buried, unless some
  lava in the basin stands higher than the rim's lowest cell. That includes rims joined only at corners.
- Every buried cell but the vent has a buried neighbor that stands higher, so it leads back to the vent.
- A trial never changes the ground, and clearing the field between trials leaves no lava behind.
- Counting a trial adds one to each cell that it buried, and nothing to any other. The ranking is in
  order of burials.

That each new lobe fits below its parent is checked on every call, and the ridge proof rests on that.

## What's only tested
Favoring steep ground, that a full basin does spill, that each trial is counted once on a cleared
field, getting the same result on any number of cores, reading the files, turning meters into liters,
making up a volcano, the table's other columns, and the drawing.
