#!/bin/sh
# Runs the built program, $PROGRAM, on real files. It starts in an empty folder.
set -eu

echo 'radius 100 repeat 5 mirrored background ivory polygon gold 0,0 80@0 30@36' > star.glass
"$PROGRAM" star.glass -o star.svg
"$PROGRAM" - < star.glass | cmp - star.svg
"$PROGRAM" --help | grep -q usage

code=0
"$PROGRAM" missing.glass 2> errors || code=$?
[ "$code" = 2 ]
grep -q 'no such file or folder' errors

# The design is never overwritten, however it's read and whichever of its names is the output.
cp star.glass kept.glass
ln -s star.glass link.glass
ln star.glass twin.glass
for design in star.glass link.glass /dev/stdin -; do
  for out in star.glass link.glass twin.glass; do
    code=0
    "$PROGRAM" "$design" -o "$out" < star.glass 2> errors || code=$?
    cmp "$out" kept.glass
    [ "$code" = 2 ]
    grep -q 'is the design file' errors
  done
done

# Any other file is replaced.
"$PROGRAM" - -o kept.glass < star.glass
cmp kept.glass star.svg
