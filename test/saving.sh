#!/bin/sh
# Tries each kind of place that --out can name, on a real disk and with real streams.
set -eu

fail() { echo "$1" >&2; exit 1; }

echo '9 5 0' > heights.txt
echo '{"cell_meters": 10, "vents": [{"name": "Maw", "x": 0, "y": 0}],
  "eruptions": [{"cubic_meters": 1e6}], "villages": [{"name": "Ærø", "x": 1, "y": 0}]}' > plan.json
map="map --heights heights.txt --plan plan.json"

mkdir -p disk/folder
touch disk/file
ln -s folder disk/to-folder
ln -s nope/map.svg disk/to-nowhere
ln -s loop disk/loop
ls -AR disk > before.txt

# If a place can't hold the map, that's said before any trial, and nothing is created. These trials
# would take hours.
for out in nope/map.svg folder/nope/map.svg nope/deeper/map.svg nope/../map.svg nope/ file/map.svg \
  folder folder/ . to-folder to-nowhere loop
do
  code=0
  timeout 20 "$PROGRAM" $map -n 1000000000 -o "disk/$out" > out.txt 2> error.txt || code=$?
  [ "$code" = 1 ] || fail "$out: exited with $code"
  grep -qF "lava: disk/$out" error.txt || fail "$out: the message doesn't name it"
  [ ! -s out.txt ] || fail "$out: something was printed"
  ls -AR disk | cmp - before.txt
done

# A run that's stopped during its trials leaves nothing behind either.
timeout 3 "$PROGRAM" $map -n 1000000000 -o disk/map.svg || [ $? = 124 ]
ls -AR disk | cmp - before.txt

# Every other place gets the same map, and the table is printed.
map_to() { "$PROGRAM" $map -n 5 -o "$1"; }
map_to map.svg > table.txt
ln -s folder/linked.svg disk/to-new
for out in file to-folder/map.svg to-new; do
  map_to "disk/$out" > out.txt
  cmp "disk/$out" map.svg
  cmp out.txt table.txt
done

mkfifo pipe
timeout 20 cat pipe > piped.svg &
map_to pipe > out.txt
wait
cmp piped.svg map.svg
cmp out.txt table.txt

# By any name, and whether it's a file or a pipe, standard output gets just the map.
ln -s /dev/stdout to-stdout
for out in /dev/stdout /dev/fd/1 /dev/./stdout to-stdout /dev/fd/3; do
  map_to "$out" > direct.svg 2> direct.txt 3>&1
  map_to "$out" 2> piped.txt 3>&1 | cat > piped.svg
  for way in direct piped; do
    cmp -s $way.svg map.svg || fail "$out, $way: standard output isn't the map"
    cmp -s $way.txt table.txt || fail "$out, $way: standard error isn't the table"
  done
done

map_to same.svg > same.svg 2> error.txt
cmp same.svg map.svg
cmp error.txt table.txt

# The table stays on standard output if the map goes to another stream, or is thrown away.
map_to /dev/stderr > out.txt 2> error.svg
cmp error.svg map.svg
cmp out.txt table.txt
map_to /dev/null | cmp - table.txt
map_to /dev/null > /dev/null 2> error.txt
[ ! -s error.txt ] || fail "a run that was silenced printed its table"

# A table that can't be written is a failure, on standard output or on standard error.
if [ -w /dev/full ]; then
  code=0
  "$PROGRAM" $map -n 1 > /dev/full 2> error.txt || code=$?
  [ "$code" = 1 ] || fail "a full standard output: exited with $code"
  grep -q 'the output is incomplete' error.txt

  code=0
  map_to /dev/stdout > out.svg 2> /dev/full || code=$?
  [ "$code" = 1 ] || fail "a lost table: exited with $code"
fi
