#!/bin/sh
# Tries each kind of place that --out can name, on a real disk and with real streams.
set -eu

fail() { echo "$1" >&2; exit 1; }

mkdir -p disk/folder
touch disk/file
ln -s folder disk/to-folder
ln -s nope/map.svg disk/to-nowhere
ln -s loop disk/loop
ls -AR disk > before.txt

# If a place can't hold the map, that's said before any trial, and nothing is created. These trials
# would take days.
for out in nope/map.svg folder/nope/map.svg nope/deeper/map.svg nope/../map.svg nope/ file/map.svg \
  folder folder/ . to-folder to-nowhere loop
do
  code=0
  timeout 20 "$PROGRAM" map --volcano 2 -n 1000000000 -o "disk/$out" > out.txt 2> error.txt || code=$?
  [ "$code" = 1 ] || fail "$out: exited with $code"
  grep -qF "lava: disk/$out" error.txt || fail "$out: the message doesn't name it"
  [ ! -s out.txt ] || fail "$out: something was printed"
  ls -AR disk | cmp - before.txt
done

# A run that's stopped during its trials leaves nothing behind either.
timeout 3 "$PROGRAM" map --volcano 2 -n 1000000000 -o disk/map.svg || [ $? = 124 ]
ls -AR disk | cmp - before.txt

# Every other place gets the same map, and the table is printed.
map_to() { "$PROGRAM" map --volcano 2 -n 5 -o "$1"; }
map_to map.svg > table.txt
ln -s folder/linked.svg disk/to-new
for out in file to-folder/map.svg to-new; do
  map_to "disk/$out" > out.txt
  cmp "disk/$out" map.svg
  cmp out.txt table.txt
done

mkfifo pipe
timeout 20 cat pipe > piped.svg &
map_to pipe > out.txt
wait
cmp piped.svg map.svg
cmp out.txt table.txt
