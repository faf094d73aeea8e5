#!/bin/sh
# Runs the built program, $PROGRAM, on the example and on a year of hourly weather.
set -eu
project=$(dirname "$0")/..

"$PROGRAM" "$project/example/plant.json" "$project/example/weather.csv" > out
diff "$project/test/example.out" out

# A report that couldn't be written mustn't look like a success.
if [ -c /dev/full ]; then
  code=0
  "$PROGRAM" "$project/example/plant.json" "$project/example/weather.csv" > /dev/full || code=$?
  [ "$code" -eq 3 ]
fi

awk 'BEGIN {
  print "name,dry_bulb_c,humidity_percent"
  for (hour = 0; hour < 8760; hour++) {
    daily = cos(hour / 24 * 6.2832)
    printf "hour,%.1f,%d\n", 11 - 16 * cos(hour / 8760 * 6.2832) - 6 * daily, 65 + 25 * daily
  }
}' > year.csv
"$PROGRAM" "$project/example/plant.json" year.csv > out

# Checks the spec's three rules on what was printed.
awk '$1 == "hour" {
  rows++
  wet_bulb = $4; setpoint = $5; cells = $6; chillers = $9
  if (cells !~ /^[1-4]$/ || setpoint <= wet_bulb || (chillers == "off") != (wet_bulb <= 4.57)) {
    print "breaks a rule: " $0
    broken++
  }
}
END { exit !(rows == 8760 && broken == 0) }' out

# The same year at a load that changes by the hour, against a fixed setpoint.
awk 'NR == 1 { print $0 ",heat_load_kw"; next } { print $0 "," 2000 + 80 * (NR % 24) }' year.csv > loads.csv
"$PROGRAM" --fixed 27 "$project/example/plant.json" loads.csv > out

# Each row's power is printed to within 0.05 kW, so the rows add up to within that of the totals.
awk 'function near(a, b) { return a - b <= 0.05 * 8760 && b - a <= 0.05 * 8760 }
$1 == "hour" { best += $13; fixed += $18; if ($18 < $13) broken++ }
$1 == "Hours" && $2 == "met" { met = $3 }
$1 == "Total" { adds_up = near($3, best) && near($4, fixed) && $5 > 0 }
END { exit !(met == 8760 && adds_up && broken == 0) }' out

# The first year in whole degrees. Near their limit, the towers alone can't get down to 12 °C.
"$PROGRAM" --fixed 27 --step 1 "$project/example/plant.json" year.csv > out
awk '$1 == "hour" {
  rows++; shown += $12
  wet_bulb = $4; setpoint = $5; is_alone = $9 == "off"
  if (setpoint <= wet_bulb || is_alone != (wet_bulb <= 4.57)) broken++
  if (is_alone && (setpoint > 12.5 || $16 != setpoint || $17 != $12)) broken++
  if (setpoint !~ /\.0$/) { unrounded++; if (!is_alone || wet_bulb < 3.8) broken++ }
}
$1 == "Not" && $2 == "rounded:" { noted = $(NF - 3) }
$1 == "Total" { adds_up = $3 - shown <= 0.05 * 8760 && shown - $3 <= 0.05 * 8760 && $5 > 0 }
END { exit !(rows == 8760 && unrounded > 0 && noted == unrounded && adds_up && broken == 0) }' out
