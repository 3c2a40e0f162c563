#!/bin/sh
# Shows any change to volcano 2's plan, table or map, which are README.md's example. If a change is
# meant, look at the new table and map, and then update both these sums and that example.
set -eu

"$PROGRAM" plan 2 > plan.json
"$PROGRAM" map --volcano 2 -o map.svg > table.txt
[ "$(cksum < plan.json)" = "1549782243 2094" ]
[ "$(cksum < table.txt)" = "3546830783 835" ]
[ "$(cksum < map.svg)" = "2872914088 1230755" ]

# None of its names is too long for the wall.
if grep -q '…' map.svg; then exit 1; fi

# This sum does the same for another volcano's table, with other eruptions.
[ "$("$PROGRAM" map --volcano 7 --seed 2 --trials 500 | cksum)" = "3402919946 804" ]
