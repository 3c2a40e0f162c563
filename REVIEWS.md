# Reviews

## 2027-01-06, at 7b599e4
One small bug was found. The program wasn't changed.

### Bug: a vent may never open on cells that are exactly its spread away
The heights are one row of 16 zeros, and the plan is:

    {"cell_meters": 2.2,
     "vents": [{"name": "V", "x": 0, "y": 0, "spread_meters": 33}],
     "eruptions": [{"cubic_meters": 1}],
     "villages": [{"name": "Rim", "x": 15, "y": 0}]}

Run `lava map --heights heights.txt --plan plan.json -n 16000`.

- **The right answer:** Rim is buried about 1,000 times. It's 15 × 2.2 = 33 m from the vent, and
  NOTES.md says that a vent opens on any land within its spread. With 2 m cells and a spread of 30, it's
  buried 1,010 times, and a village's radius of 33 does reach 15 cells of 2.2 m.
- **The program:** buries Rim 0 times, with no warning.

The same happens with a spread of 110 on 1.1 m cells, 90.3 on 30.1 m and 0.3 on 0.1 m, and with a
fissure's spread. Only the cells on the very rim are missed, so a real map would change little. A fix
changes these plans' tables, which the fissure ticket asked to keep as they were.

### For the owner to decide
None of these is counted as a bug, but each can mislead with no warning from the program.

- **A fissure across a bay erupts only from its land.** One of 21 cells, with 19 in the sea, ran 10 m
  off a shore with a spread of 20 m. A village on the middle of that shore got 0 of 2,000 one-lobe
  eruptions, as they all opened around the two ends. This is NOTES.md's open question.
- **A gap that touches the edge becomes sea at any height.** With `sea_meters` 0, a strip of 12 missing
  cells at 400 m up took the village below from 100% to 1.4%. README.md warns of it.
- **A mark of -999 in plain rows is a pit.** Three such cells in a valley took the village below from
  100% to 1.1%. This is settled, and README.md warns of it.
- **A village on the edge looks safer.** Cropping volcano 2 at Foneda's own column, which also drops
  the village's west half, took it from 21.0% to 3.8%. This is settled, and README.md warns of it.
- **Some files that are cut short are accepted.** Plain rows that end after a whole line are a smaller
  map. A 3 by 3 survey grid whose last `100` was cut to `10` took that cell from 14.5% to 99.6%.

### What was tried
- **Fissures:** 700 random survey grids, with and without a sea, against a separate model in exact
  arithmetic. They had ties, ends in either form, points on lines, spreads and far ends in the sea. Only
  the bug above differed. Swapping the ends, or a `to` on the vent's own cell, changed no byte.
- **Input:** byte order marks, each kind of line end, doubled, empty and cut files, a repeated field,
  twelve bad forms of `to`, extreme numbers, 52 volcano seeds, and names with markup or control codes.
  Nothing panicked, and the maps with odd names were still well-formed XML.
- **Saving:** links of both kinds to the inputs, dangling and looping links, a named pipe, standard
  output by four names, a full disk, a save that failed midway, and `lava heights` piped into `lava map`.
  Nothing was lost. One core gave the same bytes as four.
- **Pictures,** in a browser: an island with crossing fissures, a narrow map with long names, and the
  12-million-cell map below.
- **Time:** 2,000 trials of volcano 2's sizes on 4,000 by 3,000 cells of 5 m took 48 s, and 5,000
  villages with 500 fissures took 3 s. Flat ground, bowls and craters slowed about as README.md says.
  One contrived case was stopped after 100 s: two one-cell rocks at opposite corners of a sea of 12
  million cells, with a spread of 1,000 km. With rocks of 10 by 10 cells it took 2 s.
- **Finer cells:** README.md warns that they top a rim sooner. In two tries with a crater, a village
  outside was spared on both 50 m and 5 m cells, so that wasn't seen here.
