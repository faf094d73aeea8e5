# Reviews

## 2027-01-08, at ef2a975

One small bug, in reading the weather. No wrong plan, wrong total or panic was found.

### What was tried
- 890 generated plants, with four rows each, against a model written for this review from the same
  formulas. Best, fixed and rounded plans, `NONE` and `no` agreed, allowing 0.3% of the air flow and
  the fill, and the rows' energy added up. Water use wasn't compared.
- 75 plants with numbers at the ends of their ranges, of which 25 were refused as bad input.
- Odd files: byte-order marks, line endings, quotes, control characters, short, long and blank rows,
  two files joined, no rows, and null, repeated or unknown names. Odd values of `--step` and `--fixed`.
- Size: an hourly year took 0.9 s for the example and under 10 s for 50 cells. Ten years of the
  example took 8 s, and 100 rows for 1,000 cells and chillers took 2.4 s.

### Bugs
1. **Minor: a blank row is refused if its cells hold spaces.**
   - Input: example/plant.json, and the weather that this writes:

         printf 'name, dry_bulb_c, humidity_percent\nMild, 15, 60\n, , \n'

   - Right answer: Mild's row, and exit code 0. NOTES.md says that "a row whose cells are all blank is
     skipped". Spaces around the other cells are ignored, and the file is accepted if it ends in `,,`.
   - What it did: no table, exit code 2, and `dry_bulb_c: is empty, but must be a number, on line 3`.

### For the owner to decide
Each of these is as README.md or NOTES.md says, but could hurt a user. The plant is the example's,
with any change that's named.

1. **Should a row warn, or switch the chillers on, where rounding costs a lot?** The ticket expects "a
   little more power". At 11 °C, 100% and 500 kW, the best plan is 12.5 °C for 24.3 kW. `--step 1` shows
   12.0 °C for 81.2 kW with no note, though one chiller at 18.0 °C takes 52.5 kW. With `supply_c` 14.4,
   it turns 11.7 kW into 81.2 kW. `--fixed` doesn't show the loss, since that plan is on both sides.
2. **Should a column whose name is nearly right be refused?** With the headings `Heat_Load_kW` and
   `Hours`, a row at 15 °C and 60% for 1,000 kW and 100 hours is planned at 4,000 kW for one hour. The
   total is 374 kWh in place of about 7,700, with exit code 0. A no-break space beside a name does the same.
3. **What should a whole-degree controller be given where `--step 1` shows tenths?** These are
   NOTES.md's open questions.
   - At 6 °C and 75%, the row stays at 12.5 °C, as `Not rounded`.
   - `Left fixed` happens even if `--fixed` is a whole degree. With `min_fan_percent` 100, Muggy alone
     and `--fixed 27`, the row shows 31.8 °C.
   - One row's setpoint can depend on the others. With `--fixed 25.1`, Summer alone shows 25.1 °C, and
     25.0 °C once Mild is in the file.
4. **Should a humidity of exactly 1 get a warning?** A file that gives saturated air as `1.0`, and has
   no other fraction, is read as 1%. At 15 °C, it's told to switch the chillers off and hold 12.5 °C,
   which is below the real wet bulb.
5. **Should the exchanger's limit be tried where it's between two tenths?** With `supply_c` 14.09, at
   11.3 °C, 100% and 500 kW, the row shows 12.5 °C for 45.7 kW. But 12.59 °C works, for 36.8 kW, as the
   program itself shows if `min_water_c` is 12.51.
