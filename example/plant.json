{
  "heat_load_kw": 4000,
  "elevation_m": 0,
  "towers": {
    "cells": 5,
    "spare_cells": 1,
    "water_l_s": 200,
    "cell_rating": {
      "water_l_s": 60,
      "air_m3_s": 42,
      "fan_kw": 22,
      "hot_water_c": 35,
      "cold_water_c": 29.5,
      "wet_bulb_c": 25.5
    }
  },
  "chillers": {
    "count": 3,
    "load_percent": [25, 50, 75, 100],
    "curves": [
      { "condenser_water_c": 18, "capacity_kw": 2100, "power_kw": [52, 78, 124, 195] },
      { "condenser_water_c": 24, "capacity_kw": 2050, "power_kw": [72, 110, 166, 246] },
      { "condenser_water_c": 30, "capacity_kw": 2000, "power_kw": [98, 150, 218, 308] },
      { "condenser_water_c": 35, "capacity_kw": 1850, "power_kw": [120, 181, 256, 350] }
    ]
  },
  "heat_exchanger": { "supply_c": 14, "return_c": 20, "approach_c": 1.5 }
}
