# Reviews

## 2027-01-08, at ef2a975

One small bug, in reading the weather. No wrong plan, wrong total or panic was found.

### What was tried
- 890 generated plants, with four rows each, against a model written for this review from the same
  formulas. Best, fixed and rounded plans, `NONE` and `no` agreed, allowing 0.3% of the air flow and
  the fill, and the rows' energy added up. Water use wasn't compared.
- 75 plants with numbers at the ends of their ranges, of which 25 were refused as bad input.
- Odd files: byte-order marks, line endings, quotes, control characters, short, long and blank rows,
  two files joined, no rows, and null, repeated or unknown names. Odd values of `--step` and `--fixed`.
- Size: an hourly year took 0.9 s for the example and under 10 s for 50 cells. Ten years of the
  example took 8 s, and 100 rows for 1,000 cells and chillers took 2.4 s.

### Bugs
1. **Minor: a blank row is refused if its cells hold spaces.**
   - Input: example/plant.json, and the weather that this writes:

         printf 'name, dry_bulb_c, humidity_percent\nMild, 15, 60\n, , \n'

   - Right answer: Mild's row, and exit code 0. NOTES.md says that "a row whose cells are all blank is
     skipped". Spaces around the other cells are ignored, and the file is accepted if it ends in `,,`.
   - What it did: no table, exit code 2, and `dry_bulb_c: is empty, but must be a number, on line 3`.

### For the owner to decide
Each of these is as README.md or NOTES.md says, but could hurt a user. The plant is the example's,
with any change that's named.

1. **Should a row warn, or switch the chillers on, where rounding costs a lot?** The ticket expects "a
   little more power". At 11 °C, 100% and 500 kW, the best plan is 12.5 °C for 24.3 kW. `--step 1` shows
   12.0 °C for 81.2 kW with no note, though one chiller at 18.0 °C takes 52.5 kW. With `supply_c` 14.4,
   it turns 11.7 kW into 81.2 kW. `--fixed` doesn't show the loss, since that plan is on both sides.
2. **Should a column whose name is nearly right be refused?** With the headings `Heat_Load_kW` and
   `Hours`, a row at 15 °C and 60% for 1,000 kW and 100 hours is planned at 4,000 kW for one hour. The
   total is 374 kWh in place of about 7,700, with exit code 0. A no-break space beside a name does the same.
3. **What should a whole-degree controller be given where `--step 1` shows tenths?** These are
   NOTES.md's open questions.
   - At 6 °C and 75%, the row stays at 12.5 °C, as `Not rounded`.
   - `Left fixed` happens even if `--fixed` is a whole degree. With `min_fan_percent` 100, Muggy alone
     and `--fixed 27`, the row shows 31.8 °C.
   - One row's setpoint can depend on the others. With `--fixed 25.1`, Summer alone shows 25.1 °C, and
     25.0 °C once Mild is in the file.
4. **Should a humidity of exactly 1 get a warning?** A file that gives saturated air as `1.0`, and has
   no other fraction, is read as 1%. At 15 °C, it's told to switch the chillers off and hold 12.5 °C,
   which is below the real wet bulb.
5. **Should the exchanger's limit be tried where it's between two tenths?** With `supply_c` 14.09, at
   11.3 °C, 100% and 500 kW, the row shows 12.5 °C for 45.7 kW. But 12.59 °C works, for 36.8 kW, as the
   program itself shows if `min_water_c` is 12.51.

## 2027-01-08, second review, at 50aaebc

This looked where the review above didn't. It found two small bugs, and no wrong plan, wrong total or
panic. The code hasn't changed since that review, so its bug and its questions are still open.

### What was tried
- Water use: 3,748 best and rounded plans on 500 generated plants, against Merkel's theory worked
  separately. Evaporation and makeup agreed to 0.2%, and the shown plans' makeup and the towers' hours
  alone added up. Another 38 rows were compared with Poppe's method, in dry to saturated air.
- One change at a time, on 150 plants with ten rows each. Another cell, more chillers, no spare or a
  looser limit never cost power or gave `NONE`. Reversing the rows, splitting their hours, or moving a
  load to the plant file changed no answer.
- Files through links and pipes, swapped, empty, not UTF-8, and cut short at every byte. A plant that's
  cut short is refused. A weather file that's cut inside its last number is accepted, as it has to be.
- Hourly years for 13 plants, some overloaded or with many `NONE` rows. None took a minute, but 50 cells
  can take more than README.md's ten seconds: 28 s with `supply_c` 30 and `return_c` 42, and 54 s with
  cells so weak that 70% of the rows are `NONE`.
- The gaps that README.md and NOTES.md name and that the review above didn't list. See below.

### Bugs
1. **Minor: in saturated air, evaporation is further below Poppe's than README.md says.**
   - Input: example/plant.json, and the weather that this writes:

         printf 'dry_bulb_c,humidity_percent\n2,100\n27,100\n'

   - Right answer: README.md says that the example plant is "3 to 6% below" Poppe's method "in air from
     2 to 40 °C". That method gives 3.51 and 5.62 m³/h here, so at least 3.30 and 5.28, or else README.md
     should give a wider range. The same working gives the project's own figures for the example's rows
     from 2 to 40 °C.
   - What it did: 3.16 and 5.23 m³/h, which are 10% and 7% below.
2. **Minor: two more kinds of blank row are refused.** These go with the bug in the review above.
   - Input: example/plant.json, and either of these. The first is what a spreadsheet saves if its top
     row is empty.

         printf ',,\nname,dry_bulb_c,humidity_percent\nMild,15,60\n'
         printf 'name,dry_bulb_c,humidity_percent\nMild,15,60\n \n'

   - Right answer: Mild's row, and exit code 0. NOTES.md says that "a row whose cells are all blank is
     skipped", and an empty line above the header is.
   - What it did: no table, and exit code 2. The first says `dry_bulb_c: there's no column with this
     name`, and the second `a row has a different number of cells than the header, on line 3`.

### For the owner to decide
None of these breaks a rule, but each could hurt a user. The plant is the example's, with any change
that's named.

1. **Should a row say when it needs a bypass to keep from freezing?** With `supply_c` 7, `return_c` 13
   and `approach_c` 2, at -25 °C, 70% and 1,000 kW, the row shows 5.0 °C, with three cells at 20% that
   never rest. Run like that with no bypass, the water settles at about -3 °C by Merkel's theory. The
   only warning is the usual `*`, with "Cycle them, or bypass", though cycling breaks `min_water_c` here.
2. **Should a `--fixed` that the chillers can never take be refused, or get a note?** Their curves end
   at 35 °C. On example/year.csv, `--fixed 65`, meant as °F, drifts to 35.0 °C in every row with chillers,
   and `Saved` is 1,584,729 kWh, with exit code 0. The setpoint that was meant, 18.3 °C, gives 33,654.
3. **Should a row be marked if its fans draw more than `fan_kw`?** At 4.57 °C and 100%, the chillers are
   off, and four 22 kW fans draw 95.5 kW, or 8.5% over. If the drives stop at their rating, the towers
   alone fall short from a wet bulb of about 4.3 °C, and not 4.57 °C as the note says.
4. **Should a `could` row's saving be counted against the towers alone?** At 11.4 °C, 100% and 500 kW
   for 1,000 hours, `--fixed 27` saves 32,676 kWh over chillers at 85.2 kW. A plant that uses its
   exchanger whenever it can takes 58.4 kW, and would save about 5,900. At 11.3 °C, the saving is 0.
5. **Should a cell that spans lines get a warning?** Two ditto marks are read as one quoted cell, as CSV
   has it. In a column that's ignored, that drops a row from the table and the totals, with exit code 0:

       printf 'dry_bulb_c,humidity_percent,note\n15,60,est.\n20,60,"\n25,60,"\n'
