#!/bin/sh
# Small designs that are hard on the search for cuts. None should take more than a few seconds.
set -eu

finishes() {
  echo "$1 background ivory" > design.glass
  timeout 30 "$PROGRAM" design.glass -o design.svg > list 2>&1 || {
    echo "it failed or was too slow: $1"
    exit 1
  }
}

# A plain border that's as wide as the cutter's limit.
finishes 'radius 1000 repeat 2 polygon blue 0,0 995@0 via 995@90 995@180'

# Hundreds of copies of flaws that no line can mend.
finishes 'radius 150 repeat 360 polygon red 60@0 79@0.75 77@0.5 129@0.5 17@0'
