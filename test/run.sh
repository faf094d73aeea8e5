#!/bin/sh
# Runs the built program, $PROGRAM, on the example and on a year of hourly weather.
set -eu
project=$(dirname "$0")/..

"$PROGRAM" "$project/example/plant.json" "$project/example/weather.csv" > out
diff "$project/test/example.out" out

# A report that couldn't be written mustn't look like a success.
if [ -c /dev/full ]; then
  code=0
  "$PROGRAM" "$project/example/plant.json" "$project/example/weather.csv" > /dev/full || code=$?
  [ "$code" -eq 3 ]
fi

awk 'BEGIN {
  print "name,dry_bulb_c,humidity_percent"
  for (hour = 0; hour < 8760; hour++) {
    daily = cos(hour / 24 * 6.2832)
    printf "hour,%.1f,%d\n", 11 - 16 * cos(hour / 8760 * 6.2832) - 6 * daily, 65 + 25 * daily
  }
}' > year.csv
"$PROGRAM" "$project/example/plant.json" year.csv > out

# Checks the spec's three rules on what was printed.
awk '$1 == "hour" {
  rows++
  wet_bulb = $4; setpoint = $5; cells = $6; chillers = $9
  if (cells !~ /^[1-4]$/ || setpoint <= wet_bulb || (chillers == "off") != (wet_bulb <= 4.57)) {
    print "breaks a rule: " $0
    broken++
  }
}
END { exit !(rows == 8760 && broken == 0) }' out
