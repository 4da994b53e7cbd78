#!/bin/sh
# This truck's axles and conditions heat and cool very differently, and it only just gets down. A
# search that ranks plans by their hottest brake alone finds no plan for it.
set -eu

inputs=$(dirname "$0")/uneven
"$PROGRAM" "$inputs/truck.json" "$inputs/route.json" --step 15 > usual
"$PROGRAM" "$inputs/truck.json" "$inputs/route.json" --step 15 --width 1000000 > every

grep -q 'covering every combination' every
grep -q 'following only the most promising' usual
grep -q 'Quickest tested plan: 0:57:54,' every
grep -q 'Quickest tested plan: 0:57:54,' usual
