# Notes

## Open questions
- **Are all the tower cells alike, and all the chillers?** The spec doesn't say. They're taken to
  be, and those that run share the work equally.
- **May the towers take part of the load while chillers take the rest?** The spec only speaks of
  the towers cooling the building alone, so the heat exchanger takes all of the load or none.
- **Is the required spare a number of cells?** It's taken to be a number of whole cells that stand
  idle in every weather, even if the load then can't be met. No chiller is held back as a spare.

## Rules that must always hold
1. A whole number of tower cells runs, and the required spare cells are always left idle.
2. Water is never predicted to leave the towers at or below the air's wet-bulb temperature.
3. The chillers are switched off only when the towers meet the entire load.
4. A setpoint is one that the plant can hold: no chiller is overloaded, and the towers get rid of
   the building's heat and the chillers' own.
5. No other setpoint, or number of cells or chillers, would use less power.
6. Weather in which the plant can't meet the load is reported as that, and no other weather is.
