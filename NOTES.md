# Notes

## Open questions
- **Are all the tower cells alike, and all the chillers?** The spec doesn't say. They're taken to
  be, and those that run share the work equally.
- **May the towers take part of the load while chillers take the rest?** The spec only speaks of
  the towers cooling the building alone, so the heat exchanger takes all of the load or none. So the
  example plant's power jumps from 88 kW to 326 kW just above the towers' limit.
- **Is the required spare a number of cells?** It's taken to be a number of whole cells that stand
  idle in every weather, even if the load then can't be met. No chiller is held back as a spare.
- **Should evaporation allow for fog in the towers?** The spec names Merkel's theory, which has none,
  so it doesn't. In a hard frost, that can understate the water use by a fifth or more.
- **Should fans that cycle be counted only for the time that they run?** They're counted in full, so
  a row with a `*` overstates their power. With single-speed fans, the example plant shows 66 kW in a
  hard frost, where cycling takes about 35 kW. Its slowest fans, left running in that frost at a load
  of 500 kW, would freeze the water, and the `*` is the only warning.
- **Should air flow go with the air's temperature?** It goes only with the site's pressure. For the
  example plant, that puts the fans 4 to 8 points too fast in winter, and about 4 too slow at a wet
  bulb of 33 °C. So near full speed on the hottest days, a plan may have less in hand than it shows.
- **Should every setpoint be to a hundredth of a degree?** Tenths are used wherever one works, since
  they're ten times quicker to search. That cost the example plant 0.01% of a year's energy. With
  limits converted from Fahrenheit it cost 0.2%, and 3% in the worst hour.

## Rules that must always hold
1. A whole number of tower cells runs, and the required spare cells are always left idle.
2. Water is never predicted to leave the towers at or below the air's wet-bulb temperature.
3. The chillers are switched off only when the towers meet the entire load.
4. A setpoint is one that the plant can hold: no chiller is overloaded, and the towers get rid of
   the building's heat and the chillers' own.
5. No other setpoint in tenths of a degree, or number of cells or chillers, would use less power.
6. Weather in which the plant can't meet the load is reported as that, and no other weather is. The
   same goes for the towers alone. Both hold for setpoints to a hundredth of a degree.

## Other rules
- The water flow is constant, so pump power is the same in every plan, and is left out.
- Every running cell has its fan on, at the same speed. There's no credit for natural draft.
- If the slowest fans would overcool the water, their full power at that speed is still counted.
  Icing in the fill isn't predicted, so `min_water_c` has to allow for it.
- Air flow and fan power go with the site's air pressure, and not with the air's temperature.
- Humidity and the wet bulb are over liquid water, even below freezing. The wet bulb is rounded up
  to 0.01 °C.
- Chiller curves are joined by straight lines. Below its lowest listed load, a chiller draws as much
  as it does at that load. All of its power ends up in the tower water.
- A load may be exactly at any of the plant's limits. For rounding, the chillers' capacity is allowed
  a part in a trillion, Merkel's test a part in a billion, and the hot water a billionth of a degree.
- Power is compared in whole watts. In a tie, the towers alone win, then the warmer setpoint, then
  fewer machines.
- A weather file that names a used column twice is refused. Other columns may share a name.
- Towers that could never run are refused as bad input. Too few chillers give `NONE` instead, since
  the towers may still manage alone in the cold.
- Each number is checked against a wide range as it's read, such as 1 to 1,000 cells or chillers and
  water up to 70 °C. An unknown name in the plant file is refused.
