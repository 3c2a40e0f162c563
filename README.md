# Where the Lava Goes

This program makes a wall map for a volcano museum, to show why some valleys are buried again and
again. The curator gives it the ground's heights, the vents, the villages and the sizes of eruption, or
has it make them up. It then runs thousands of trials, each of which is one eruption on the untouched
ground. It draws a map, in SVG, that shades how often each spot was buried, and prints a table that
ranks the villages. It's a model for an exhibit, and not a hazard forecast.

## Making a map
These commands build the program, make up a volcano from the seed 2, and run 2,000 trials on it:

    stet build -o lava
    ./lava map --volcano 2 -o map.svg

The second one saves the map as map.svg, which a browser can open, and prints this table:

    Rank  Village  Buried  Share  Mean depth  Mostly from
       1  Foneda      406  20.3%      11.9 m  Southwest flank
       2  Belina      281  14.1%      19.1 m  Northeast flank
       3  Toreda      157   7.9%       5.9 m  Northeast flank
       4  Galia       121   6.1%      29.3 m  Northwest flank
       5  Valeda       87   4.4%      12.9 m  Southeast flank
       6  Raneto       44   2.2%      17.8 m  Southeast flank
       7  Soleda       27   1.4%      20.0 m  Northwest flank
       8  Zafona       12   0.6%      23.8 m  Summit
       9  Caseto        5   0.3%      23.1 m  Summit
      10  Niceda        0     0%           -  -
      10  Aleda         0     0%           -  -
      10  Maruro        0     0%           -  -

    Erupted in 2,000 trials  25,535,000,000.000 m³
    Hardened on the map      20,271,865,485.840 m³
    Left the map's edge       5,263,134,514.160 m³

| Column | Meaning |
|-|-|
| Rank | The village that was buried most often comes first. Those that tie share a rank, and keep the plan's order. |
| Buried | This is how many trials left lava anywhere in the village. A made-up village has a radius of 300 m. |
| Share | This is that count as a share of all the trials. |
| Mean depth | This is the village's deepest lava, averaged over just the trials that buried it. |
| Mostly from | This vent buried it most often, or is the first in the plan of those that tie. Vents that share a name count as one. |

The last three lines say how much lava erupted in all the trials, and where it ended up.

`--trials` changes the number of trials, and `--seed` picks other eruptions on the same ground. Without
`-o`, only the table is printed. With `-o /dev/stdout`, the map goes to standard output, and the table
goes to standard error.

## Mapping your own volcano
You need a file of heights and a plan. You can start from a made-up volcano's, and edit or replace them:

    ./lava heights 2 > heights.txt
    ./lava plan 2 > plan.json
    ./lava map --heights heights.txt --plan plan.json --trials 5000 -o map.svg

**The heights** are in meters, with a line for each row from the north, and spaces or commas between
them. These plain rows have no header, so remove any row of column numbers, or it's read as ground.
Each height has to be from -9,000 to 25,000, so a file that marks gaps with -9999 is refused until you
fill them in.

**A survey grid** in ESRI's ASCII format also works as `--heights`:

    ncols 400
    nrows 300
    xllcorner 500000
    yllcorner 3150000
    cellsize 50
    NODATA_value -9999
    -9999 -9999 412.5 415.1 ...

`ncols` comes first, and the other keys in any order, all in any letter case. `xllcenter` and
`yllcenter` may give the south-west cell's center in place of its corner. `cellsize` is meters, from 0.1
to 10,000, so a grid in degrees needs reprojecting. The heights follow from the north, with line breaks
anywhere. One that equals the optional `NODATA_value` is missing, and is refused unless it's sea.

**The plan** looks like this, and also works with `--volcano`:

    {
      "title": "Mount Example",
      "cell_meters": 50,
      "vents": [
        {"name": "Summit", "x": 176, "y": 159, "weight": 3, "spread_meters": 600},
        {"name": "South rift", "x": 176, "y": 159, "to": {"x": 196, "y": 219}}
      ],
      "eruptions": [{"cubic_meters": 3e6, "weight": 5}, {"cubic_meters": 5e7}],
      "villages": [{"name": "Ashford", "x": 120, "y": 230, "radius_meters": 300}]
    }

| Field | Meaning |
|-|-|
| `cell_meters` | The width of one cell of the heights. For a survey grid, leave it out or give its `cellsize` |
| `sea_meters` | The height of the sea, from -9,000 to 25,000. Without it, there's no sea |
| `x`, `y` | A column and a row, from 0 at the north-west corner |
| `east`, `north` | On a survey grid, map coordinates in place of `x` and `y`. A point on a line is in the cell east or north of it, so the east and north borders are off the map |
| `to` | A vent's far end, which makes it a fissure. It has `x` and `y`, or `east` and `north`. Either end may use either form |
| `weight` | How likely a vent or a size is, compared with the others. The default is 1 |
| `spread_meters` | How far from its spot a vent may open, measured as a village's radius is. The default is 0 |
| `radius_meters` | How far a village reaches, from 0 to 10,000. The default is 0, which is just its own cell |
| `lobe_meters` | How thick a whole lobe is. The default is 2 |
| `tongue_meters` | How far lava runs, on average, before it crusts over. The default is 400 |

The map's edges are numbered in map coordinates for a survey grid, and otherwise in columns and rows.

**A name** in the wall's title, ranking and captions is whole if it fits, and is otherwise shortened with
"…". The printed table keeps it whole. What fits is judged by the Latin, Greek and Cyrillic letters of
Helvetica or Arial, so a viewer that stands in a wider font can still overrun. The title allows for a wide
serif font, and other scripts are taken to be wide, so those may be shortened sooner than they need.

**A fissure** runs from a vent's own cell to that of its `to`, and both have to be on the map and on
land. If they're the same cell, it's an ordinary vent. If n is the larger of their distances in columns
and in rows, its cells are those that hold n + 1 evenly spaced points from one center to the other. A
point on a line is in the cell east or north of it. A trial picks one of those cells, each as likely as
another, and measures any spread from there. A fissure may cross the sea, but only its cells on land
are picked. Its `weight` is for the whole of it, however long, and it's one vent in "Mostly from". The
large map draws it as a thin line with one name.

**A village's cells** are those whose centers are at most its radius from the center of its own cell.
That cell has to be on the map, any part beyond the edge is ignored, and villages may share cells. A
trial buries a village, once, if it leaves lava on any of them, so a village's count can exceed that
of each of its cells. The wall map draws each radius as a circle, to scale.

**The sea** comes in from the map's edge, over cells that are at most `sea_meters` high, or missing,
and share a side. All else is land, even a hollow below sea level. A vent's or a village's own cell has
to be land, and a vent opens only on land. To a lobe, the sea is as high as `sea_meters` whatever its
depth. One that steps into it doesn't harden, and the rest of its tongue follows, so the sea never
fills. The totals are then "Hardened on land", "Entered the sea" and "Left the map's edge".

## How the lava moves
A lobe covers one cell. It buds from a neighboring lobe, most likely the steepest way down, stays
below its parent, and hardens into terrain. When a chain of lobes crusts over, the next breaks out of
a lobe that's still warm. In a hollow, lava backs up toward the vent until it finds room.

## What can mislead
- **The grid's directions still matter a little.** On round cones that fall 1 to 30 m in each 50 m cell,
  with eruptions of 15 million m³, villages 5 km from the top differ by up to 1.15 times in how often
  they're buried, mostly in favor of north, south, east and west. But lava gets a few percent further
  along a diagonal, which counts for more at the very limit of its reach. With `tongue_meters` 100, on
  the 15 m cone, a village 4 km south-east is buried in 1.6% of trials, and one 4 km east in 0.8%.
- **Lava piles more steeply on finer cells, and tops a rim sooner.** One cell of lava that's higher
  than a ridge is enough to cross it, so a crater that holds on 50 m cells may spill on 5 m cells.
- **A short `tongue_meters` piles lava high around the vent.** On flat 10 m cells, 100 million m³ stand
  about 16 m deep at the vent by default, 46 m with `tongue_meters` 50, and 240 m with 10. Such a pile can
  top a rim that would otherwise hold, and the program gives no warning.
- **Counts near an edge can be low,** because lava that leaves the map never returns. Leave ground
  beyond the outermost villages.
- **A mark for a missing height, such as 0, -999 or 9999, is read as ground.** Every number in range is
  a real height, and a false pit can make a village below it look safe. Fill in the gaps first, or
  name the mark as a survey grid's `NODATA_value`.
- **Gaps at the edge are taken for sea.** With `sea_meters`, any missing height on the map's edge or
  joined to the sea is water, even where the survey only stopped short of high land. Lava that reaches
  it goes no further, so a village beyond can look safe. Check the coastline on the map.

The time taken goes with the number of lobes, so halving `cell_meters` makes it about four times
longer. On four cores the first example takes about a second, and 2,000 trials of 10 million m³ on
4,000 by 3,000 cells of 10 m take about seven. Wide villages add to that: 200 of radius 10 km add about
half a minute there.

## What's proved
Stet's prover has shown that these hold for any input, in any run that finishes.

**No lava is lost.**
- In each trial, the lava on land, in the sea and past the edge adds up to exactly what erupted, to the
  liter, and the totals over all trials add up too.
- A lobe is counted as past the edge only if it steps off the map from a buried cell, or follows a lobe
  that did. So a flow that stops short of the edge loses nothing over it.
- A lobe is counted as entering the sea only if it steps down into it from a buried cell next to it,
  by a side or a corner, or follows a lobe that did. That the step leads down is checked on every call.

How much lava follows a lobe over the edge or into the sea is only tested.

**The sea stays sea.**
- Given the heights and a sea level, the sea is just the cells that the water reaches from the map's
  edge, through cells that share a side. They all get the sea's height, and land keeps its own. That
  this starts from your file's heights and your plan's `sea_meters` is only tested.
- No missing height is accepted unless it's sea. That the sea does cover missing heights is only tested.
- No sea cell is ever buried, and a vent only opens on land.

**A fissure opens on its line.** With no spread, a trial's flow starts on one of its fissure's cells, as
they're defined above, or on an ordinary vent's own cell. That a fissure's land cells are all equally
likely is only tested.

**A vent opens within its spread,** counted in cells from its own cell or one of its fissure's. Turning
the spread from meters into cells is only tested, and so is that all the land in it is equally likely.

**Ridges hold,** after every lobe. "The vent" here is the cell where the ground opened in that trial,
which a wide `spread_meters` can put on the far side of a ridge.
- Apart from the vent, a cell only gets lava if the lava on a neighboring cell already stood higher.
  To pass between two cells that meet at a corner, it had to stand higher than one of them too,
  with any lava that had hardened on it.
- Draw any line around the vent, such as a crater's rim, or a valley's sides and a dam across it.
  Nothing on or beyond the line is buried, unless lava inside stands higher than a cell of the line
  that it touches. The line may rise and fall, and be far below the vent.
- Every buried cell has an unbroken route that runs downhill from the vent, over the lava's surface.
  Where that route crosses a ridge, even a spur that it could have gone around, the lava just behind
  stands higher than the crest.

That each new lobe has room below its parent is checked on every call, and these proofs rest on that.
They don't limit how high lava piles up. That it spreads out first is only tested.

**The counts are those of the trials.**
- As many trials are run as `--trials` asks for, with the given seed, ground and plan. Each erupts one
  of the plan's sizes.
- Each trial comes out just as it would alone, on the original ground.
- Each cell's count is the number of those trials that buried it, and a village's is the number that
  left lava on at least one of its cells. The totals, a village's count from each vent and the sum of
  its deepest lava are exactly theirs too. So none depends on the number of cores, given that Stet's
  threads work as they should. Turning a village's radius from meters into cells is only tested.
- So a village's count is never below that of any of its cells.
- The villages and their radii change no flow, no cell's count and no total of lava.
- The ranking has each village once, with its own count, and the most often buried first.
  A rank is one more than the number of villages that were buried more often.

The proofs stop at these numbers, which are handed unchanged to the table and the map.

## What's only tested
Tests try the following on chosen and random inputs, but nothing proves them.

- **The lava's habits:** that it favors steep ground, that a round cone is buried about evenly, that
  lobes thin and cool, that a full basin or a dam does spill, and that neither the grid nor the map's
  edge turns a flow on an even slope.
- **The input:** reading the files and the options, making up a volcano, turning meters into liters,
  finding a map coordinate's cell, and picking vents, openings and sizes as often as the plan says.
  So is the refusal of bad input, and that the same ground and places give the same table in either form.
- **The table:** its text, the order of ties, the shares, the mean depths and "Mostly from". Its rows
  are compared with trials that are run one by one.
- **The map:** the tests read the SVG back, and compare the shade at each cell's center with the key's
  swatch for that cell's count. They also check the small maps, the markers, the villages' outlines,
  the fissures' lines and names, the sea, the numbers on the edges, the north arrow and the panel's
  figures. Between the centers, the coastline and the edges of the shading are only smoothed
  estimates. Where Chromium is installed, it measures that names fit their places and aren't covered.
- **Saving:** that the map is saved whole or not at all, and never over an input, that a missing
  folder is reported before any trial, and that a map on standard output has it to itself.

`stet test --scripts` runs all of these but for the full set of round cones, which is slow/cones.sh.
