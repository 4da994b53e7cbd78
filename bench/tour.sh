#!/bin/sh
# Plans each night of the tour in FOLDER, for each show's loads and with each set of options.
#     python3 bench/make_tour.py tmp/tour
#     stet profile tmp/old tmp/main --command 'sh bench/tour.sh tmp/tour'
for night in "$1"/night*.json; do
  for loads in 5000,5500,5500,4500,4500 5300,6600,6600,6000,6000 5300,7000,7000,6500,6500 \
    5400,7400,7400,7000,7000; do
    for options in "" "--step 1" "--step 1 --width 1024"; do
      "$PROGRAM" "$1/truck.json" "$night" --loads $loads $options 2>&1
      echo "exit $?"
    done
  done
done
