# Notes

## Rules that must always hold
1. A whole number of tower cells runs, and the required spare cells are always left idle.
2. Water is never predicted to leave the towers at or below the air's wet-bulb temperature, or below
   `min_water_c`, even for part of a cycle. A row is marked `!` exactly when the plan that it shows
   needs a bypass to keep to that, judged by one pass through the towers.
3. The chillers are switched off only when the towers meet the entire load.
4. Every plan, be it best, rounded or fixed, is one that the plant can hold at its row's own load: no
   chiller is overloaded, and the towers get rid of the building's heat and the chillers' own.
   Cycling fans do so in the time that they run. Rules 1 to 3 hold for all of these plans too.
5. A row shows its best plan, and no plan that works with a setpoint in tenths of a degree, cycling or
   not, uses less power. Only `--step` shows another, which may use more, but never switches the
   chillers on or off. A row's fans, power and water, and the totals, are those of the plans shown.
6. Weather in which the plant can't meet the load is reported as that, and no other weather is. The
   same goes for the towers alone. Both hold for setpoints to a hundredth of a degree.
7. In their rated weather at sea level, cells do exactly their rated duty for exactly their rated
   fan power.
8. Every hour is counted exactly once, as met or as not met.
9. The saving in total energy is never negative, even with rounding, and compares the same hours on
   both sides.
10. In an accepted weather file, blank rows change nothing, and every other line below the header
    gives exactly one row of the table.

## Other rules

### The plant
- Cells are all alike, and so are chillers. Those that run share the work equally.
- The spare cells stay idle even if the load then can't be met. No chiller is spare.
- The heat exchanger takes all of the load or none.
- The water flow is constant, so pump power is the same in every plan, and is left out. Drift goes
  on while fans rest.
- Every running cell has its fan on, at the same speed. There's no credit for natural draft.
- Icing in the fill isn't predicted, so `min_water_c` has to allow for it.
- Humidity and the wet bulb are over liquid water, even below freezing. The wet bulb is rounded up
  to 0.01 °C.
- Chiller curves are joined by straight lines. Below its lowest listed load, a chiller draws as much
  as it does at that load.

### The input
- Each number is checked against a wide range as it's read, such as 1 to 1,000 cells or chillers and
  water up to 70 °C. An unknown name in the plant file is refused.
- Towers that could never run are refused as bad input. Too few chillers give `NONE` instead, since
  the towers may still manage alone in the cold.
- `hours`, `--fixed` and `--step` are judged by their value, so 1.500 hours, `--fixed 27.00` and
  `--step 0.50` are accepted.
- A weather file that names a used column twice is refused, even if a heading is padded with form
  feeds. Other columns may share a name.
- A carriage return inside a quoted cell counts as a line break, even with no line feed after it.
- A quoted cell can be blank, as `" "` is. One with a no-break space isn't.
- A weather file with several faults is told of one. An open quote on any line comes first, then a
  fault in the header, then the first bad row, and last of all the first blank load.

### The report
- The header decides whether `Load` and `Time` are shown, even if there are no rows.
- The lightest and heaviest loads are taken from all rows, even those that are `NONE` or have no
  hours. They're compared before rounding, so two that print alike still get a note each.
- `could` goes by the best plan. So such a row's rounded and fixed plans run chillers, and it's
  marked `could`, even if the towers alone would use less than they do.
- In the totals, halves are rounded away from zero, and a zero has no minus sign.
