# Cooling Tower Setpoint

This command is for technicians who run a data center's cooling towers and chillers. Colder tower
water makes the chillers more efficient, but it costs fan power and water. For each kind of weather,
the command finds the water temperature, or *setpoint*, at which the fans and chillers together use
the least power, and it shows when the towers can cool the building alone. It can also add up a year,
and show what's saved over a fixed setpoint.

The main safety rules are proved, and the physics is only tested. The
[last section](#whats-proved-and-whats-tested) says just what that covers.

## Running it

Build the command in this folder:

    stet build -o tmp/tower-setpoint

Then give it a file that describes [the plant](#the-plant), and one that lists
[the weather](#the-weather):

    tmp/tower-setpoint example/plant.json example/weather.csv

```
              Air  RH  Wet bulb  Setpoint  Cells  Fans  Run  Chillers  Fans  Chillers  Total  Evap.  Makeup  Towers
Weather        °C   %        °C        °C     on     %    %        on    kW        kW     kW   m³/h    m³/h   alone
Hard frost  -15.0  70    -15.72      12.5      4  34.9  100       off   4.4       0.0    4.4   2.64    3.51     yes
Winter        2.0  80      0.76      12.5      4  72.0  100       off  36.2       0.0   36.2   3.33    4.44     yes
Dry spring    9.0  30      2.80      12.5      4  84.5  100       off  58.0       0.0   58.0   4.41    5.88     yes
Mild         15.0  60     10.82      18.8      4  80.9  100         3  49.4     324.6  374.0   4.83    6.45      no
Summer       27.0  50     19.53      25.1      4  80.6  100         3  47.2     459.1  506.3   6.08    8.10      no
Dry heat     40.0  15     20.33      25.8      4  79.1  100         3  44.5     477.0  521.5   8.30   11.06      no
Muggy        34.0  70     29.15      32.6      4  78.8  100         3  42.4     664.9  707.3   6.26    8.35      no

The towers can cool the building alone at wet bulbs up to 4.57 °C.
```

The setpoint is the average temperature of the water that leaves the towers. Run is the share of the
time that the fans run, and is 100 if they never rest. Makeup is all the water used, by evaporation,
blowdown and drift.

The exit code is 1 if any row is `NONE`, 2 for bad input, 3 if the output couldn't be written, and
otherwise 0.

## Marks and notes

Whenever one of these applies, the report explains it in a note below its rows.

| Mark | Where | Meaning |
|-|-|-|
| `NONE` | Setpoint | The plant can't meet the load in that weather, within its limits. |
| `!` | Setpoint, as in `!5.0` | The fans would cool the water below `min_water_c`. Use a bypass, even if they cycle, or the towers may freeze. |
| `*` | Fans, as in `*20.0` | The fans are at their slowest, so they may have to cycle to hold the setpoint. |
| `could` | Towers alone | The towers could do it alone, but running chillers takes less power. |
| `Not rounded` | Only a note, with `--step` | It counts the rows in which no multiple of the step works without switching the chillers on or off. They keep their best plans. Don't round them by hand, since the plant can't hold the result. |
| `Left fixed` | Only a note, with `--step` and `--fixed` | Rounding would have made the total saving negative. So the rows that would lose energy show their fixed plans, even if those aren't at a multiple. |

**A row without `!` can still freeze if nothing holds the setpoint,** because the mark judges one pass
through the towers, and water that leaves colder comes back colder. Take the example plant with
`supply_c` 7, `return_c` 13, `approach_c` 2 and `min_fan_percent` 2. At -25 °C, 70% and a load of
80 kW, its row shows 5.0 °C with `*` and no `!`. But if those fans ran on with no bypass, the water
would go on cooling until it froze.

## What a year saves

    tmp/tower-setpoint --fixed 27 example/plant.json example/year.csv

```
          Air  RH  Wet bulb    Load     Time  Setpoint  Cells  Fans  Run  Chillers  Fans  Chillers  Total  Evap.  Makeup  Towers  Fixed  Fixed
Weather    °C   %        °C      kW        h        °C     on     %    %        on    kW        kW     kW   m³/h    m³/h   alone     °C     kW
Winter    2.0  80      0.76  2800.0  3000.00      12.5      4  51.4  100       off  13.2       0.0   13.2   2.31    3.08     yes   12.5   13.2
Mild     15.0  60     10.82  3000.0  4000.00      18.0      4  70.8  100         3  33.1     226.6  259.7   3.67    4.90      no   27.0  381.1
Summer   27.0  50     19.53  3600.0  1700.00      24.8      4  78.5  100         3  43.6     406.3  449.9   5.55    7.40      no   27.0  473.7
Muggy    34.0  70     29.15  4000.0    60.00      32.6      4  78.8  100         3  42.4     664.9  707.3   6.26    8.35      no   31.8  720.8

At 2800.0 kW, the towers can cool the building alone at wet bulbs up to 7.06 °C.
At 4000.0 kW, the towers can cool the building alone at wet bulbs up to 4.57 °C.

Totals                 Best    Fixed    Saved
Hours met           8760.00
Hours not met          0.00
Hours towers alone  3000.00
Fans kWh             248499    76384  -172115
Chillers kWh        1636930  2336150   699219
Total kWh           1885429  2412533   527104
Makeup m³           41929.3  41622.3   -307.0
```

`--totals` adds the second table, with just `Best`. A `NONE` row adds only to `Hours not met`, and
`Hours towers alone` counts `yes` but not `could`. Each figure is rounded once, at the end, so they
may not add up in the last digit.

`--fixed` implies `--totals`, and compares with holding one setpoint whenever chillers run. It takes
tenths of a degree Celsius, above 0 and up to the chillers' warmest curve. A warmer one is refused,
whatever the weather, since it may be in °F. The `Fixed` columns give each row's fixed plan:

- If the best plan has the chillers off, it's that plan, so nothing is credited for the exchanger.
- Otherwise it's the plan with chillers that uses least power at that setpoint, within the same
  limits. Its cells, fans and chillers are still chosen at their best.
- If none works there, the plant drifts to the nearest tenth at which one does, as Muggy shows. Of
  two that are as near, it takes the warmer.
- If no tenth works, it's the best plan.

`Saved` is fixed minus best. It may be negative for fans, chillers or water, but never for total
energy. The marks and notes speak of the plan that's shown, and never of the `Fixed` columns.

## Whole or half degrees

    tmp/tower-setpoint --step 1 example/plant.json example/weather.csv

```
              Air  RH  Wet bulb  Setpoint  Cells  Fans  Run  Chillers  Fans  Chillers  Total  Evap.  Makeup  Towers
Weather        °C   %        °C        °C     on     %    %        on    kW        kW     kW   m³/h    m³/h   alone
Hard frost  -15.0  70    -15.72      12.0      4  36.0  100       off   4.8       0.0    4.8   2.61    3.48     yes
Winter        2.0  80      0.76      12.0      4  76.1  100       off  42.7       0.0   42.7   3.32    4.42     yes
Dry spring    9.0  30      2.80      12.0      4  90.1  100       off  70.3       0.0   70.3   4.45    5.93     yes
Mild         15.0  60     10.82      19.0      4  78.7  100         3  45.4     328.6  374.1   4.83    6.44      no
Summer       27.0  50     19.53      25.0      4  82.1  100         3  49.9     456.5  506.4   6.09    8.12      no
Dry heat     40.0  15     20.33      26.0      4  76.3  100         3  39.9     482.1  522.0   8.21   10.94      no
Muggy        34.0  70     29.15      33.0      4  71.7  100         3  31.9     677.4  709.4   6.22    8.29      no

The towers can cool the building alone at wet bulbs up to 4.57 °C.
```

`--step` takes 0.5 or 1, for a controller that takes nothing finer. Each row then shows a rounded
plan in place of its best. Its setpoint is the nearest multiple of the step, and the warmer of two.
Its chillers stay on or off, and its cells, fans and number of chillers are those that use least
power there. That may be more than the best plan uses. The columns, the marks and the totals under
`Best` speak of the plan that's shown. The note on the towers alone doesn't change.

With `--fixed`, the saving is that of the plans that are shown. A row with the chillers off has its
rounded plan on both sides. Other rows' fixed plans aren't rounded.

Rounding gives way in three cases:

- If no plan works at the nearest multiple, the nearest that works is taken. Above, Winter's 12.5 °C
  becomes 12 °C, since 13 °C is too warm for the exchanger.
- If no multiple works with the chillers left on or off, the row is `Not rounded`.
- If the saving in total energy would be negative, each row that loses energy is `Left fixed`.

## The weather

The weather is a CSV file with the columns `dry_bulb_c` (-70 to 60) and `humidity_percent` (relative,
0 to 100). It may also have these:

| Column | Meaning | Without it |
|-|-|-|
| `name` | What to call the row | |
| `heat_load_kw` | The building's heat in that row | The plant's |
| `hours` | The time that the row stands for, from 0 to 1,000,000, with at most two decimals | 1 |

With loads, the note on the towers alone is given for the lightest and the heaviest. Other columns
are ignored. On four cores, a year of hourly weather takes a second or two for the example plant, and
from ten seconds to a minute for one with 50 cells, whatever the options.

A row whose cells are all empty, or hold only spaces and tabs, is skipped, above or below the header.
Line numbers in messages still count it. In any other row, a blank load or time is refused.

A heading that's nearly `heat_load_kw` or `hours` is refused, even if the right one is there too.
*Nearly* means that it has the same letters A to Z and digits, in either case, as `Heat Load (kW)`
does, or `hours` beside a no-break space. Spaces and tabs around a heading are fine. No other slip is
caught: `Hour` and `NAME` are ignored like any other column.

A cell may be quoted, but has to end on the line where it begins, even in a column that's ignored.
A line break inside one is refused as a quote that isn't closed. So is a lone `"` as a ditto mark.

A humidity above 0 and below 1 is refused, since some files give 60% as the fraction 0.6. Exactly 0
and 1 are read as percents.

## The plant

The plant is a JSON file, and [example/plant.json](example/plant.json) is a good one to start from.
Temperatures are in °C, with at most two decimal places.

| Field | Meaning | Default |
|-|-|-|
| `heat_load_kw` | The building's heat, unless the weather file gives it | |
| `elevation_m` | The site's height above sea level | 0 |
| **`towers`** | | |
| `cells`, `spare_cells` | How many cells there are, and how many must stay idle | |
| `water_l_s` | The total water flow, which the running cells share | |
| `cell_rating` | One cell at sea level and full speed: `water_l_s`, `air_m3_s`, `fan_kw`, `hot_water_c`, `cold_water_c` and `wet_bulb_c` | |
| `fill_exponent` | The n in KaV/L = C (L/G)⁻ⁿ. C comes from the rating | 0.6 |
| `min_fan_percent` | The slowest that a fan may run, and the only speed at which it may cycle | 20 |
| `min_flow_percent`, `max_flow_percent` | A cell's limits, as a share of its rated water flow | 50, 120 |
| `min_water_c`, `max_water_c` | The coldest water that may leave, even for part of a cycle, and the hottest that may come back | 5, 55 |
| `cycles_of_concentration` | How far minerals may build up in the water | 4 |
| `drift_percent` | The share of the flow that's lost as spray | 0.005 |
| **`chillers`** | | |
| `count` | How many may run | |
| `load_percent` | The part loads that the curves list, rising to 100 | |
| `curves` | Two or more, from cold to warm. Each has an entering `condenser_water_c`, one chiller's `capacity_kw` there, and its `power_kw` at each part load. The first and last are the chillers' temperature limits | |
| **`heat_exchanger`** | Leave it out if there's none, and the chillers always run | |
| `supply_c`, `return_c` | The chilled water that the building needs, and sends back | |
| `approach_c` | How much colder tower water has to be, at both ends, to take the entire load | |

## How it works

The wet bulb comes from ASHRAE's moist-air formulas. Every setpoint is tried, in steps of 0.1 °C,
with the chillers on and off. At each, the chillers' power is read from their curves and added to
the building's heat. Merkel's integral then gives the slowest fans, in steps of 0.1%, that get rid
of that heat, for each number of cells that may run. *Merkel's test*, below, asks whether the towers
can cool the water at least as far as a plan needs. If no setpoint works with the chillers on, or none
with them off, the search is repeated in steps of 0.01 °C. So a setpoint may be 4.44.

Power is compared in whole watts. In a tie, the towers alone win, then the warmer setpoint, then fewer
cells and chillers, and then the shorter run. A load may be exactly at any of the plant's limits. To
allow for rounding, the chillers' capacity is given a part in a trillion, and Merkel's test a part in
a billion. The hot water, and the water that cycling fans make, are given a billionth of a degree.

At a given speed, a fan moves the same volume in every weather. That air is taken as saturated at the
row's wet bulb and the site's pressure, as the rating's air is at the rated wet bulb and sea level.
Cold air is denser, so it carries more heat and takes more power to move. In the cold, a fan's power
may exceed `fan_kw`, and isn't capped.

Fans at `min_fan_percent` may cycle together, and run for the least whole percent of the time that
works. While they rest, nothing cools or evaporates. So while they run, they have to cool the water
to hot − (hot − setpoint) × 100 / share. That has to pass Merkel's test, and be above the wet bulb
and no colder than `min_water_c`. Fan power and evaporation are those while running, times the share.
The chillers and the exchanger are taken to get water at the setpoint, as from a basin that mixes it.

Where `min_water_c` decides the share, the fans could cool the water further than they're allowed
to. There the fan power errs high.

A plan *needs a bypass*, and is marked `!`, if its cells, at its fan speed, pass Merkel's test for
cooling its hot water to 0.1 °C below `min_water_c`, and that's above the wet bulb. The mark changes
no plan or figure.

Evaporation follows Merkel's theory too, and errs low. For the example plant, it's 3 to 6% below
what Poppe's fuller method gives in the example's weather from 2 to 40 °C. It's further below where
fog forms in the towers. In saturated air, that's 7% at 27 °C and 10% at 2 °C. In frost, it's about
18% at -15 °C, and 30% at -40 °C and 3,000 m.

## What's proved, and what's tested

These are proved, for every plant and every kind of weather:

- A whole number of cells runs, and the spare cells are left idle.
- The setpoint is above the wet bulb, and no colder than `min_water_c`.
- Every plan meets the entire load by the program's formulas. So the chillers are off only if the
  towers can do it alone.
- The search overlooks no better setpoint in tenths of a degree, provided that more air, a longer run
  or less heat never hurts. That proviso is only tested.
- The totals count every hour once, and the saving in total energy is never negative. With `--step`,
  that's checked on every run.

The formulas themselves are only tested, and so are water use, the reading of the files and the
printing. **Nothing has been compared with a real plant.** The rest of this page gives the exact limits.

### That each plan works

The report is proved to have a row for each kind of weather, in order, planned for the wet bulb and
the load that the row holds. The first three rules above hold for its best, rounded and fixed plans.
In detail:

- Fans cycle only at `min_fan_percent`, and pass Merkel's test for doing all of the cooling while they
  run. The water that they then have to make is above the wet bulb, and no colder than `min_water_c`.
- With the chillers off, there's a heat exchanger, the water is cold enough at both of its ends, and
  the towers pass Merkel's test for the entire load. They're said to be able to work alone only if
  there's such a plan.
- Running chillers have the capacity for the load, and the towers pass Merkel's test for the
  building's heat plus all of the chillers' power.
- It isn't proved that the towers cool the water no further than the plan needs. A row is proved to be
  marked `!` exactly when the test for a bypass holds for the plan that it shows, at its own load and
  wet bulb. That test itself, and the note, are only tested.

### That nothing better was missed

The proofs compare the answer only with plans that work, and that would still work if their fans ran
for longer, or ran faster without resting. If such a plan has chillers on, their number is one that
draws least power at its setpoint. The code calls these plans *rivals*. Among them:

- None at a tenth of a degree uses less power than the best plan, or beats it in a tie. A setpoint or
  a fan speed between the steps may use less: a fifth less in one case, with the towers alone near
  their limit.
- If there's one at any hundredth of a degree, the row isn't `NONE`. If its chillers are off, the
  towers are said to be able to work alone.
- The towers can work alone at the wet bulb that's given as their limit, and none does so at 0.01 °C
  above it, unless the limit is 60 °C. If they're said never to, none does even at -71 °C.
- None with chillers at a tenth is nearer to `--fixed` than a fixed plan with chillers is.
- None at a multiple of `--step`, with the chillers on or off as they are, is nearer to the best
  setpoint than the rounded plan is. If there's one, the rounded plan is at a multiple too.
- For those two, the warmer wins if two are as near, and none at the same setpoint uses less power.

### The comparison and the totals

These are proved of the figures before they're rounded for printing:

- No comparison is made with a `--fixed` above the chillers' warmest curve. That the others are
  accepted is only tested.
- Without `--step`, each row shows its best plan. With it, each shows its rounded plan, unless it's
  `Left fixed`.
- A rounded plan is at a multiple of the step, or else is the best plan. Its chillers are on or off as
  the best plan's are. Nothing limits its power, which can be several times the best plan's.
- With the chillers off, the fixed plan is the one that's shown. Otherwise it has chillers, is the
  best plan or is at a tenth, and uses no less power than the best.
- Rows are `Left fixed` only if the rounded plans would lose in total. Otherwise a single rounded row
  may use more than its fixed plan.
- A row's hours count as not met if it's `NONE`, and otherwise as met. On both sides, total energy is
  each plan's whole watts times its hours, over the rows that are met.

### What's only tested

- **The physics** is shared by the proofs and the code. It includes the wet bulb, the air's density,
  Merkel's test and the hot water that goes into it, a cell's flow limits, fan power, and the chillers'
  capacity and power. It's compared with handbook values, cases worked by hand and the model below.
- **Cells do exactly their rated duty for their rated fan power,** to the watt, in their rated weather
  at sea level.
- **More air, a longer run, less heat or colder air never hurts.** This is why the plans that the
  proofs leave out do no better, and why the towers can work alone at every wet bulb up to the limit,
  and at none above.
- **Water use** is within 0.5% of the model's, and is compared with Poppe's method.
- **The rest of the totals** are the towers' hours alone, the split between fans and chillers, the
  water and the rounding. The choice of loads for the notes on the towers alone is only tested too.
- **Reading the files, printing and the exit codes** are tested on chosen cases, which include the
  three tables on this page. On generated weather files, each line gives one row or a refusal, blank
  rows change nothing, and no nearly right heading is ignored.

The tests have a plain model that shares no code with the program. On chosen and generated plants,
from frost to desert heat and up to 5,000 m, it's asked whether each printed plan works and uses the
least power, and whether `NONE`, `could`, `!`, the limit and the fixed and rounded plans' setpoints
and power are true, all to within 0.3% of the air flow. The handbook values and the model's formulas
were written from memory.

Overflow and indexes are checked as the program runs, and it isn't proved that those checks never
stop it.
