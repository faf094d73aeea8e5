// The equipment that the tests start from.
import ./tower { Rating, Towers }

pub const cell_rating = Rating {
  water_l_s: 60.0,
  air_m3_s: 42.0,
  fan_kw: 22.0,
  hot_water_c: 35,
  cold_water_c: 29.5,
  wet_bulb_c: 25.5,
}

pub const towers = Towers { cells: 5, spare_cells: 1, water_l_s: 200.0, cell_rating }
