# Reviews

## 2027-01-06, at 7b599e4
One small bug was found. The program wasn't changed.

### Bug: a vent may never open on cells that are exactly its spread away
The heights are one row of 16 zeros, and the plan is:

    {"cell_meters": 2.2,
     "vents": [{"name": "V", "x": 0, "y": 0, "spread_meters": 33}],
     "eruptions": [{"cubic_meters": 1}],
     "villages": [{"name": "Rim", "x": 15, "y": 0}]}

Run `lava map --heights heights.txt --plan plan.json -n 16000`.

- **The right answer:** Rim is buried about 1,000 times. It's 15 × 2.2 = 33 m from the vent, and
  NOTES.md says that a vent opens on any land within its spread. With 2 m cells and a spread of 30, it's
  buried 1,010 times, and a village's radius of 33 does reach 15 cells of 2.2 m.
- **The program:** buries Rim 0 times, with no warning.

The same happens with a spread of 110 on 1.1 m cells, 90.3 on 30.1 m and 0.3 on 0.1 m, and with a
fissure's spread. Only the cells on the very rim are missed, so a real map would change little. A fix
changes these plans' tables, which the fissure ticket asked to keep as they were.

### For the owner to decide
None of these is counted as a bug, but each can mislead with no warning from the program.

- **A fissure across a bay erupts only from its land.** One of 21 cells, with 19 in the sea, ran 10 m
  off a shore with a spread of 20 m. A village on the middle of that shore got 0 of 2,000 one-lobe
  eruptions, as they all opened around the two ends. This is NOTES.md's open question.
- **A gap that touches the edge becomes sea at any height.** With `sea_meters` 0, a strip of 12 missing
  cells at 400 m up took the village below from 100% to 1.4%. README.md warns of it.
- **A mark of -999 in plain rows is a pit.** Three such cells in a valley took the village below from
  100% to 1.1%. This is settled, and README.md warns of it.
- **A village on the edge looks safer.** Cropping volcano 2 at Foneda's own column, which also drops
  the village's west half, took it from 21.0% to 3.8%. This is settled, and README.md warns of it.
- **Some files that are cut short are accepted.** Plain rows that end after a whole line are a smaller
  map. A 3 by 3 survey grid whose last `100` was cut to `10` took that cell from 14.5% to 99.6%.

### What was tried
- **Fissures:** 700 random survey grids, with and without a sea, against a separate model in exact
  arithmetic. They had ties, ends in either form, points on lines, spreads and far ends in the sea. Only
  the bug above differed. Swapping the ends, or a `to` on the vent's own cell, changed no byte.
- **Input:** byte order marks, each kind of line end, doubled, empty and cut files, a repeated field,
  twelve bad forms of `to`, extreme numbers, 52 volcano seeds, and names with markup or control codes.
  Nothing panicked, and the maps with odd names were still well-formed XML.
- **Saving:** links of both kinds to the inputs, dangling and looping links, a named pipe, standard
  output by four names, a full disk, a save that failed midway, and `lava heights` piped into `lava map`.
  Nothing was lost. One core gave the same bytes as four.
- **Pictures,** in a browser: an island with crossing fissures, a narrow map with long names, and the
  12-million-cell map below.
- **Time:** 2,000 trials of volcano 2's sizes on 4,000 by 3,000 cells of 5 m took 48 s, and 5,000
  villages with 500 fissures took 3 s. Flat ground, bowls and craters slowed about as README.md says.
  One contrived case was stopped after 100 s: two one-cell rocks at opposite corners of a sea of 12
  million cells, with a spread of 1,000 km. With rocks of 10 by 10 cells it took 2 s.
- **Finer cells:** README.md warns that they top a rim sooner. In two tries with a crater, a village
  outside was spared on both 50 m and 5 m cells, so that wasn't seen here.

## 2027-01-07, at e1102b6
This review looked where the last one didn't, mostly at how the lava moves. Two bugs were found, and the
second is only cosmetic. The program wasn't changed, so the bug above is still open too.

### Bug: lava favors the grid's diagonals, so a round cone is mapped as a four-pointed star
The heights are a round cone with no valleys, and a slope of 17°:

    python3 -c "
    import math
    for y in range(401): print(*(round(4500-15*math.hypot(x-200,y-200),1) for x in range(401)))" > cone.txt

The plan has one village 4.0 km east of the top, and another 5.0 km southeast of it:

    {"cell_meters": 50,
     "vents": [{"name": "Top", "x": 200, "y": 200}],
     "eruptions": [{"cubic_meters": 15e6}],
     "villages": [{"name": "Near", "x": 280, "y": 200, "radius_meters": 300},
                  {"name": "Far", "x": 271, "y": 271, "radius_meters": 300}]}

Run `lava map --heights cone.txt --plan plan.json -n 10000 -o map.svg`.

- **The right answer:** Near ranks first, and the shading is roughly round. The ground is the same in
  every direction, the villages are the same size, and the wall tells visitors that "the land decides
  the odds".
- **The program:** ranks Far first, with 911 burials to Near's 639. The map shows an X, whose arms look
  like four dangerous valleys. Nothing warns of this, in the program, README.md or NOTES.md.

With both villages 4.95 km away, at x 299, y 200 and x 270, y 270, the counts are 482 and 915. Seeds 2
and 3 agree, and so do the other three quarters of the cone. At that distance, the diagonal village is
still buried about 1.5 times as often with 10 m cells, or with a spread of 600 m, even on ground that's
roughened by 3 m. At 4 km it's 1.5 times on a slope of 6°, and the gap is gone at 1°.

It matters less where valleys steer the lava. Turning volcano 2 by 45° changed its villages' shares
about as much as turning it by 2° did. A fix is likely to change every plan's table.

### Bug: the wall's ranking can paint a bar over the end of a village's name
In the plan from `lava plan 2`, rename Foneda to `WAIMANALO HOMESTEADS`. Map it with `--volcano 2`, and
open the SVG in Chromium.

- **The right answer:** the list shows the whole name, or shortens it as NOTES.md says. It does show
  "San Giovanni la Punta" as "San Giovanni la Pun…".
- **The program:** the red bar hides the last two and a half letters. The printed table is right.

### For the owner to decide
- **The size of the cells can change a village's share a lot.** README.md warns of this for rims, and
  the last review didn't see it. A flat basin of radius 1 km had a 5 m rim, and a vent 200 m inside that.
  With 8 million m³, about half of what it holds, a village outside was buried in 75 of 200 trials on
  50 m cells, and in all 200 on 5 m cells. Volcano 2's own ground, resampled from 50 m to 10 m, took
  Foneda from 21% to 29%, though its first two villages kept their ranks.
- **A short `tongue_meters` piles lava very high.** README.md says that no proof limits the height. On
  flat 10 m cells, 100 million m³ stood 16 m deep at the vent by default, and 246 m with a tongue of 10 m.
  With a tongue of 50 m, the basin above spilled onto its village in every trial, even on 50 m cells.
- **A row of column numbers is read as ground.** A CSV file that starts with `0,1,2` is accepted, so the
  real ground is one row south of where the plan expects it. The settled rule for plain rows allows this.

### What was tried
- **Known answers:** cones of three slopes, even slopes facing four ways, a straight valley along the
  grid and across it, and volcano 2 at five angles and six sizes of cell. Raising the ground and the sea
  by 20 km changed no total. Cropping near a vent barely changed the villages far from the cut.
- **Time:** eruptions of up to 100 km³, a dammed canyon 20 km long, tongues of 10 m to 10 km, and heights
  in whole meters. None was slower than its number of lobes suggests. 400 more volcano seeds all ran.
- **Input:** decimal commas, quotes, semicolons, UTF-16, a million nested brackets, the smallest weight,
  and negative seeds and coordinates. Nothing panicked.
- **Saving:** an input that's redirected in or appended to, closed streams, a hard link, a name of 255
  bytes or not in UTF-8, a folder removed during the trials, and two runs saving one file at once. No
  input was overwritten, and no map was left half written.
- **Pictures,** in a browser: the cone, a 9 by 7 island with three trials, noisy ground, and an island
  with 132 villages, one of them named in Arabic.
