# Cooling Tower Setpoint

Finds the cooling water temperature at which tower fans and chillers together use the least power,
for each kind of weather. It prints the setpoint, fan speed and water use, and shows when the towers
can cool the building alone.

    stet build -o tmp/tower-setpoint
    tmp/tower-setpoint example/plant.json example/weather.csv

```
              Air  RH  Wet bulb  Setpoint  Cells  Fans  Chillers  Fans  Chillers  Total  Evap.  Makeup  Towers
Weather        °C   %        °C        °C     on     %        on    kW        kW     kW   m³/h    m³/h   alone
Hard frost  -15.0  70    -15.72      12.5      4  41.8       off   6.4       0.0    6.4   2.64    3.51     yes
Winter        2.0  80      0.76      12.5      4  80.6       off  46.1       0.0   46.1   3.33    4.44     yes
Dry spring    9.0  30      2.80      12.5      4  93.8       off  72.6       0.0   72.6   4.41    5.88     yes
Mild         15.0  60     10.82      19.1      4  83.2         3  50.7     330.6  381.3   4.83    6.44      no
Summer       27.0  50     19.53      25.2      4  81.6         3  47.8     461.6  509.5   6.06    8.08      no
Dry heat     40.0  15     20.33      25.8      4  81.2         3  47.1     477.0  524.1   8.30   11.06      no
Muggy        34.0  70     29.15      32.5      4  79.1         3  43.6     661.8  705.3   6.27    8.36      no

The towers can cool the building alone at wet bulbs up to 3.55 °C.
```

The setpoint is the temperature of the water that leaves the towers. Makeup is all the water used,
by evaporation, blowdown and drift. Three more marks can appear:

- `NONE`: the plant can't meet the load in that weather, within its limits.
- `could`: the towers could do it alone, but running chillers takes less power.
- `*`: the fans are at their slowest, so they may have to cycle to hold the setpoint.

The exit code is 1 if any row is `NONE`, 2 for bad input, and 3 if the output couldn't be written.

## The weather

A CSV file with the columns `dry_bulb_c` (-70 to 60), `humidity_percent` (relative, 0 to 100) and,
if you like, `name`. Other columns are ignored. A year of hourly weather takes a few seconds.

## The plant

A JSON file: start from [example/plant.json](example/plant.json). Temperatures are in °C, with at
most two decimal places.

| Field | Meaning | Default |
|-|-|-|
| `heat_load_kw` | The building's heat | |
| `elevation_m` | The site's height above sea level | 0 |
| **`towers`** | | |
| `cells`, `spare_cells` | How many cells there are, and how many must stay idle | |
| `water_l_s` | The total water flow, which the running cells share | |
| `cell_rating` | One cell at sea level and full speed: `water_l_s`, `air_m3_s`, `fan_kw`, `hot_water_c`, `cold_water_c` and `wet_bulb_c` | |
| `fill_exponent` | The n in KaV/L = C (L/G)⁻ⁿ. C comes from the rating | 0.6 |
| `min_fan_percent` | The slowest that a fan may run | 20 |
| `min_flow_percent`, `max_flow_percent` | A cell's limits, as a share of its rated water flow | 50, 120 |
| `min_water_c`, `max_water_c` | The coldest setpoint, and the hottest water that may come back | 5, 55 |
| `cycles_of_concentration` | How far minerals may build up in the water | 4 |
| `drift_percent` | The share of the flow that's lost as spray | 0.005 |
| **`chillers`** | | |
| `count` | How many may run | |
| `load_percent` | The part loads that the curves list, rising to 100 | |
| `curves` | Two or more, from cold to warm. Each has an entering `condenser_water_c`, one chiller's `capacity_kw` there, and its `power_kw` at each part load. The first and last are the chillers' temperature limits | |
| **`heat_exchanger`** | Leave it out if there's none, and the chillers always run | |
| `supply_c`, `return_c` | The chilled water that the building needs, and sends back | |
| `approach_c` | How much colder tower water has to be, at both ends, to take the entire load | |

## How it works

The wet bulb comes from ASHRAE's moist-air formulas. Every setpoint is tried, in steps of 0.1 °C,
with the chillers on and off. At each, the chillers' power is read from their curves and added to
the building's heat. Merkel's integral then gives the slowest fans, in steps of 0.1%, that get rid
of that heat, for each number of cells that may run.

Evaporation follows Merkel's theory too, and errs low. For the example plant, it's 3 to 6% below
what Poppe's fuller method gives in air from 2 to 40 °C. In frost, where fog forms in the towers,
it's about 18% below at -15 °C, and 30% below at -40 °C and 3,000 m.

## What's proved, and what's tested

These are proved of the chosen plan, for every plant and wet bulb:

- A whole number of cells runs, and the spare cells are left idle.
- The setpoint is above the wet bulb.
- The chillers are off only if there's a heat exchanger, the water is cold enough for it, and the
  towers pass Merkel's test for the entire load.
- Otherwise the running chillers have the capacity for the load, and the towers pass Merkel's test
  for the heat that they're given.
- No other setpoint, number of cells or fan speed that works uses less power, and if one works, a
  plan is found. This covers plans that still work with faster fans, and whose chillers are off, or
  are the number that draws least at that setpoint. That no other plan does better is only tested.

The physics is only tested. The wet bulb and Merkel's integral are compared with handbook values,
chiller curves and the towers' heat with cases worked by hand, water use with rules of thumb, and
the least power with a separate plain model. Reading the files, printing the table, and the wet bulb
up to which the towers can work alone are only tested too. Nothing has been compared with a real
plant.
