#!/bin/sh
# Runs the built program, $PROGRAM, on real files. It starts in an empty folder.
set -eu

echo 'radius 100 repeat 5 mirrored background ivory polygon gold 0,0 80@0 30@36' > star.glass
"$PROGRAM" star.glass -o star.svg
"$PROGRAM" - < star.glass | cmp - star.svg
"$PROGRAM" --help | grep -q usage

code=0
"$PROGRAM" missing.glass 2> errors || code=$?
[ "$code" = 2 ]
grep -q 'no such file or folder' errors
