# Notes

## Rules that must always hold
1. No lava is lost or made up: what's on land, in the sea and past the edge adds up to what erupted, to
   the liter. Lava is counted as past the edge only if it went over it, and as in the sea only if it
   stepped down into it from a buried shore cell, or if it followed some that did.
2. Lava crosses a ridge only after it has piled higher than the ridge behind it, even where the
   ridge's cells touch only at their corners, and however far below the vent it is.
3. Every lobe buds from earlier lava, so a flow is one unbroken piece that leads back to its vent.
4. Each trial starts from the original ground.
5. The map and the table show exactly how many trials buried each spot and each village. A trial buries
   a village if it leaves lava on at least one of its cells.
6. The same ground, plan and seed give the same map and table on any number of cores, and the same table
   whichever form the ground and places are written in.
7. A village's radius changes no flow, no cell's count and no total of lava.
8. No sea cell is ever buried.
9. A vent can open on just those land cells whose centers are at most its spread from its own cell, or
   from one of its fissure's land cells, even across a ridge or the sea. A spread is measured as a
   village's radius is, so with none, a vent opens only on those cells themselves.
10. On a round cone, a village's direction from the top makes little difference to how often it's buried.
11. Nothing covers a name in the wall's ranking, and none runs out of its column.

## Other rules
These are the ones that neither SPEC.md nor README.md gives.

### The lava
- Of two equally long steps, a lobe is eight times as likely to take the one that drops twice as far.
- A lobe with too little room is made thinner, down to a quarter of a whole one. There's no least slope.
- Beyond the map's edge the ground is bare, and keeps the slope of the last two cells, up or down.
  When lava leaves, the rest of its tongue follows it, as do tongues that break out of it.
- Lava in the sea never goes on to leave the map's edge.
- Swapping a fissure's ends changes neither the table nor the map.

### The input
- Heights and volumes are rounded to whole liters on a cell as they come in, and never afterward.
- An eruption is 1 to 10^13 m³. A cell, a lobe and a tongue are 0.1 m to 10 km, and a spread is up to
  1,000 km. These limits only keep the arithmetic in range.
- A vent whose own cell is off the map is refused, and so is an unknown field in the plan.
- A refusal of a vent's `to` gives the vent's name, followed by "(far end)".
- A survey grid's keys end at the first line that starts with a number. Giving both a corner and a
  center for one axis is refused, as a repeated key is.
- A value is missing if it's the same number as `NODATA_value`, however it's spelled. `nan` is refused.
- Map coordinates are compared as the decimals that they're written in, to 15 digits, so rounding never
  moves a point across a line.

### The table and the wall
- A share is never rounded to 0% or 100%. It's shown as <0.1% or >99.9% instead.
- The wall map lists the first 14 villages. The printed table has them all.
- The four small maps are the first four trials, each with a triangle where the ground opened.
- A caption keeps within its small map's width, unless that would leave its vent's name less than about
  eight letters. A village that was never buried has no bar, and its name may use that room.
- A name on the large map is never shortened. It may stick out of the map, but not into the column beside it.
- A village's outline is only on the large map. It's never enlarged, so the rank's badge covers one
  that's smaller than the badge.
- A fissure's line joins the centers of its ends' cells, even over the sea. It's never lengthened, so a
  very short one is a dot. Its name is by its middle, and names keep off the line where there's room.
  Fissures that share a name are each named.
- The coastline is drawn on the sea's side, and the north arrow beside the map, so neither hides land.
- An edge of a survey grid that's too short to meet the usual round coordinates gets one that's less round.
- A ground of over 700 cells across is averaged for the relief, but not for the lava.

### The output
- An `--out` that's a folder, or a new file that can't be made, is refused before any trial, and nothing
  is created. A full disk, or an old file that can't be replaced, is only found when the map is saved.
- The table goes to standard error if `--out` leads to standard output by any name, such as a link or
  the file that it's redirected to. `-o /dev/null` never moves the table.
- The exit code is 2 for bad input, and 1 if the output can't be written.
