#!/bin/sh
# Runs the built program, $PROGRAM, on real files. It starts in an empty folder.
set -eu

echo 'radius 100 repeat 5 mirrored background ivory polygon gold 0,0 80@0 30@36' > star.glass
"$PROGRAM" star.glass -o star.svg
"$PROGRAM" - < star.glass | cmp - star.svg
"$PROGRAM" --help | grep -q usage

code=0
"$PROGRAM" missing.glass 2> errors || code=$?
[ "$code" = 2 ]
grep -q 'no such file or folder' errors

# The design is never overwritten, however it's read and whichever of its names is the output.
cp star.glass kept.glass
ln -s star.glass link.glass
ln star.glass twin.glass
for design in star.glass link.glass /dev/stdin -; do
  for out in star.glass link.glass twin.glass; do
    code=0
    "$PROGRAM" "$design" -o "$out" < star.glass 2> errors || code=$?
    cmp "$out" kept.glass
    [ "$code" = 2 ]
    grep -q 'is the design file' errors
  done
done

# Any other file is replaced.
"$PROGRAM" - -o kept.glass < star.glass
cmp kept.glass star.svg

# The cut list is never lost without a word, and never lands inside the picture.
"$PROGRAM" star.glass -o star.svg > list
for out in '' --out=/dev/stdout --out=/dev/fd/1; do
  "$PROGRAM" - $out < star.glass 2> printed_list | cmp - star.svg
  cmp printed_list list
done

if [ -e /dev/full ]; then
  for redirects in '> /dev/full' '2> /dev/full' '-o star.svg > /dev/full'; do
    code=0
    eval '"$PROGRAM" star.glass > printed 2> errors' "$redirects" || code=$?
    [ "$code" = 3 ]
  done
fi
