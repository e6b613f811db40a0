#!/bin/sh
# The patterns never share a file with the design, the picture or the list, however it's spelled.
set -eu

echo 'radius 100 repeat 5 mirrored background ivory polygon gold 0,0 80@0 30@36' > star.glass
cp star.glass kept.glass
ln -s star.glass link.glass
ln star.glass twin.glass
mkdir folder
ln -s folder shortcut
ln -s ../a.svg folder/dangling

# Its arguments are the exit code, some words of the message, and the rest of the command.
refused() {
  code=0
  eval '"$PROGRAM" < star.glass > printed 2> errors' "$3" || code=$?
  cmp star.glass kept.glass
  [ "$code" = "$1" ] && grep -q "$2" errors && [ ! -s printed ] && [ ! -e a.svg ] || {
    echo "it wasn't refused properly: $3"
    exit 1
  }
}

for design in star.glass link.glass /dev/stdin -; do
  for file in star.glass link.glass twin.glass; do
    refused 2 'is the design file' "$design -o a.svg --patterns $file"
  done
done

for file in a.svg ./a.svg '"$PWD/a.svg"' shortcut/../a.svg folder/dangling; do
  refused 2 'where the picture goes' "star.glass -o a.svg --patterns $file"
  refused 2 'where the picture goes' "star.glass -o $file --patterns a.svg"
done

for file in /dev/stdout /dev/fd/1 printed; do
  refused 2 'where the picture goes' "star.glass --patterns $file"
  refused 2 'where the list goes' "star.glass -o a.svg --patterns $file"
done

for file in /dev/stderr /dev/fd/2 errors; do
  refused 2 'where the list goes' "star.glass --patterns $file"
  refused 2 'where the list goes' "star.glass -o /dev/stdout --patterns $file"
done

for file in folder lost/a.html star.glass/a.html; do
  refused 3 "$file" "star.glass -o a.svg --patterns $file"
done

# Anywhere else will do, and a second run replaces what the first one wrote.
for run in first second; do
  "$PROGRAM" star.glass -o a.svg --patterns a.html > list
done

"$PROGRAM" star.glass --patterns b.html 2> printed_list | cmp - a.svg
cmp printed_list list
cmp a.html b.html

ln a.svg twin.svg
code=0
"$PROGRAM" star.glass -o a.svg --patterns twin.svg 2> errors || code=$?
[ "$code" = 2 ]
cmp a.svg twin.svg
