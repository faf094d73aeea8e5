# Notes

## Open questions
- Should `!` go by where the water settles? It goes by one pass of the plan's own hot water, as was
  asked. But with no bypass, colder water comes back colder, so an unmarked row can settle well below
  `min_water_c`. Take the example with `supply_c` 7, `return_c` 13 and `approach_c` 2, at -25 °C and
  70%. These rows show 5.0 °C, with `*` but no `!`:
  - At 1,450 kW, the water settles near 3.8 °C.
  - At 310 kW, with `min_fan_percent` 5, it settles below 1 °C.
  - At 80 kW, with `min_fan_percent` 2, it would freeze.

## Rules that must always hold
1. A whole number of tower cells runs, and the required spare cells are always left idle.
2. Water is never predicted to leave the towers at or below the air's wet-bulb temperature, or below
   `min_water_c`, even for part of a cycle. A plan that's marked `!` takes a bypass to keep to that.
3. The chillers are switched off only when the towers meet the entire load.
4. A setpoint is one that the plant can hold: no chiller is overloaded, and the towers get rid of
   the building's heat and the chillers' own. Cycling fans do so in the time that they run.
5. No plan that works with a setpoint in tenths of a degree, cycling or not, uses less power than the
   best plan. The plan that `--step` shows in its place may use more.
6. Weather in which the plant can't meet the load is reported as that, and no other weather is. The
   same goes for the towers alone. Both hold for setpoints to a hundredth of a degree.
7. In their rated weather at sea level, cells do exactly their rated duty for exactly their rated
   fan power.
8. Every rule about a plan holds at its row's own load. Fixed and rounded plans keep them all too,
   except for using the least power.
9. The saving in total energy is never negative, even with rounding, and compares the same hours on
   both sides.
10. Every hour is counted exactly once, as met or as not met.
11. A row's fans, power and water are those of the setpoint that it shows, and the totals add up the
    plans that are shown. Without `--step`, those are the best plans.
12. A row is marked `!` exactly when the plan that it shows needs a bypass.
13. In an accepted weather file, every line below the header that isn't a blank row gives exactly one
    row of the table.
14. Adding blank rows changes no report.
15. Rounding never switches the chillers on or off.

## Other rules
- Cells are all alike, and so are chillers. Those that run share the work equally.
- The spare is whole cells, which stay idle even if the load then can't be met. No chiller is spare.
- The heat exchanger takes all of the load or none.
- The water flow is constant, so pump power is the same in every plan, and is left out.
- Every running cell has its fan on, at the same speed. There's no credit for natural draft.
- Fans at `min_fan_percent`, and at no other speed, may run together for a whole percent of the time.
  Each setpoint and number of cells takes the least share that works.
- While fans rest, nothing cools or evaporates, but drift goes on. The setpoint is the average of the
  water that leaves, and the chillers and the exchanger are judged by that average.
- Icing in the fill isn't predicted, so `min_water_c` has to allow for it.
- At a given speed, a fan moves the same volume in every weather. For its mass and the fan's power,
  that air is taken as saturated at the row's printed wet bulb and the site's pressure.
- A humidity above 0 and below 1 is refused as a fraction.
- Humidity and the wet bulb are over liquid water, even below freezing. The wet bulb is rounded up
  to 0.01 °C.
- Chiller curves are joined by straight lines. Below its lowest listed load, a chiller draws as much
  as it does at that load. All of its power ends up in the tower water.
- A load may be exactly at any of the plant's limits. For rounding, the chillers' capacity is allowed
  a part in a trillion, Merkel's test a part in a billion, and the hot water a billionth of a degree.
  So is the colder water that cycling fans make.
- Power is compared in whole watts. In a tie, the towers alone win, then the warmer setpoint, then
  fewer machines.
- A weather file that names a used column twice is refused. Other columns may share a name.
- A carriage return inside a quoted cell counts as a line break, even with no line feed after it.
- A quoted cell can be blank, as `" "` is. One with a no-break space isn't.
- `hours`, `--fixed` and `--step` are judged by their value, so 1.500 hours, `--fixed 27.00` and
  `--step 0.50` are accepted.
- The header decides whether `Load` and `Time` are shown, even if there are no rows.
- The lightest and heaviest loads are taken from all rows, even those that are `NONE` or have no
  hours. They're compared before rounding, so two that print alike still get a note each.
- A `could` row's fixed plan runs chillers, even if the towers alone would use less than that plan.
- A `could` row stays `could` with `--step`, even if the towers alone would use less than its rounded
  plan.
- Each total is rounded by itself, with halves away from zero, and a zero has no minus sign.
- Towers that could never run are refused as bad input. Too few chillers give `NONE` instead, since
  the towers may still manage alone in the cold.
- Each number is checked against a wide range as it's read, such as 1 to 1,000 cells or chillers and
  water up to 70 °C. An unknown name in the plant file is refused.
