#!/bin/sh
# Plans far more road than a night's drive: 10,000 km of hills, in 2,000 stretches and 100,000
# grades, with 1,000 pullouts.
set -eu

awk 'BEGIN {
  split("4 3 -5 -6 -5 0", slope, " ")
  printf "{\"name\": \"Long\", \"air_c\": 15, \"start_c\": 40, \"stretches\": ["
  for (s = 0; s < 2000; s++) {
    printf "%s{\"name\": \"hill %d\", \"min_kmh\": 30, \"max_kmh\": %d, \"grades\": [", s ? "," : "", s, 60 + 20 * (s % 7 % 3)
    for (g = 0; g < 50; g++)
      printf "%s{\"meters\": 100, \"percent\": %.1f}", g ? "," : "", slope[s % 6 + 1] + (s * 7 + g * 13) % 41 / 10 - 2
    printf "]%s}", s % 2 ? ", \"pullout\": {\"name\": \"turnout\", \"max_minutes\": 45}" : ""
  }
  print "]}"
}' > route.json

timeout 120 "$PROGRAM" "$(dirname "$0")/../examples/truck.json" route.json > sheet
grep -q '^Route  *10000.0 km' sheet

# Each stretch is listed, and so are five thinnest places. All have the 15 degrees to spare.
[ "$(grep -c ' hill [0-9]' sheet)" = 2005 ]
awk '/ hill [0-9]| STOP / && $NF < 15 { print; exit 1 }' sheet

# The same from its first pullout, with a day to wait there and brakes that need some of it.
sed 's/"turnout", "max_minutes": 45/"first", "max_minutes": 1440/' route.json > parked.json
timeout 120 "$PROGRAM" "$(dirname "$0")/../examples/truck.json" parked.json \
  --from first --temps 244,244,244,244,244 > sheet
grep -q '^ *10.0  STOP [0-9]* min at first .* 244 ' sheet
[ "$(grep -c ' hill [0-9]' sheet)" = 2003 ]
awk '/ hill [0-9]| STOP / && $NF < 15 { print; exit 1 }' sheet

# The same with the longest rest there is, near the end of the route, and with the shortest.
sed 's/\(.*\)"turnout", "max_minutes": 45\(.*"turnout"\)/\1"motel", "max_minutes": 1440\2/' \
  parked.json > resting.json
for minutes in 1440 1; do
  timeout 120 "$PROGRAM" "$(dirname "$0")/../examples/truck.json" resting.json \
    --from first --temps 244,244,244,244,244 --rest $minutes --rest-at motel > sheet
  [ "$(awk '$1 == 9990 && $2 == "STOP" && $6 == "motel" { print $3 }' sheet)" -ge $minutes ]
  awk '/ hill [0-9]| STOP / && $NF < 15 { print; exit 1 }' sheet
done
