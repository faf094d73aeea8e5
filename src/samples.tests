// The equipment that the tests start from.
import ./air
import ./chiller { Chillers, Curve }
import ./plant { Exchanger, Plant }
import ./tower { Bank, Rating, Towers }
import ./units { Amount }

pub const cell_rating = Rating {
  water_l_s: 60.0,
  air_m3_s: 42.0,
  fan_kw: 22.0,
  hot_water_c: 35,
  cold_water_c: 29.5,
  wet_bulb_c: 25.5,
}

pub const towers = Towers { cells: 5, spare_cells: 1, water_l_s: 200.0, cell_rating }

pub const chillers = Chillers {
  count: 3,
  load_percent: [25.0, 50.0, 75.0, 100.0],
  curves: [
    Curve { condenser_water_c: 18, capacity_kw: 2100.0, power_kw: [52.0, 78.0, 124.0, 195.0] },
    Curve { condenser_water_c: 24, capacity_kw: 2050.0, power_kw: [72.0, 110.0, 166.0, 246.0] },
    Curve { condenser_water_c: 30, capacity_kw: 2000.0, power_kw: [98.0, 150.0, 218.0, 308.0] },
    Curve { condenser_water_c: 35, capacity_kw: 1850.0, power_kw: [120.0, 181.0, 256.0, 350.0] },
  ],
}

pub const exchanger = Exchanger { supply_c: 14, return_c: 20, approach_c: 1.5 }

pub fn plant_with(load_kw: Amount = 4000.0, installed: Towers = towers) -> Plant {
  Plant { load_kw, bank: Bank(installed, air.sea_level_pressure), chillers, exchanger }
}
