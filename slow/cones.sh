#!/bin/sh
# Rings four round cones with villages. Run it in an empty folder, with the built program in $PROGRAM.
exec "$(dirname "$0")/../test/cone.sh" 40000 1 5 15 30
