// Plants and weather made from a seed. Every field varies, but in proportion to the others, since a
// plant of unrelated numbers can hardly ever meet its load.
import random { Rng }
import ./chiller { Chillers, Curve }
import ./model { Model }
import ./plant { Exchanger }
import ./tower { Percent, Rating, Towers }
import ./units { Amount, Celsius }
import ./weather { Weather }

pub fn any_plant(edit rng: Rng) -> Model {
  towers = any_towers(edit rng)
  load_kw = towers.water_l_s * 4.186 * between(edit rng, 0.5, 10.0)
  Model {
    load_kw,
    pressure: between(edit rng, 54.0, 107.5),
    towers,
    chillers: any_chillers(edit rng, load_kw),
    exchanger: if rng.chance(0.9) { any_exchanger(edit rng) } else { none },
  }
}

pub fn any_weather(edit rng: Rng) -> Weather {
  (coldest, hottest) = if rng.chance(0.2) { (-70.0, 60.0) } else { (-10.0, 40.0) }
  Weather {
    name: none,
    dry_bulb_c: between(edit rng, coldest, hottest),
    humidity_percent: F64(rng.between(0, 100)),
  }
}

fn any_towers(edit rng: Rng) -> Towers {
  cell_rating = any_rating(edit rng)
  (needed_cells, spare_cells) = (rng.between(1, 5), rng.between(0, 2))
  Towers {
    cells: needed_cells + spare_cells + rng.between(0, 3),
    spare_cells,
    water_l_s: F64(needed_cells) * cell_rating.water_l_s * between(edit rng, 0.8, 1.0),
    cell_rating,
    fill_exponent: between(edit rng, 0.0, 2.0),
    min_fan_percent: Percent.units(if rng.chance(0.1) { 1000 } else { rng.between(1, 500) }),
    min_flow_percent: between(edit rng, 25.0, 80.0),
    max_flow_percent: between(edit rng, 100.0, 160.0),
    min_water_c: temperature(edit rng, 1, 15),
    max_water_c: temperature(edit rng, 30, 70),
    cycles_of_concentration: between(edit rng, 1.5, 10.0),
    drift_percent: between(edit rng, 0.0, 0.3),
  }
}

pub fn any_rating(edit rng: Rng) -> Rating {
  water_l_s = between(edit rng, 20.0, 300.0)
  wet_bulb_c = temperature(edit rng, 20, 28)
  cold_water_c = wet_bulb_c + temperature(edit rng, 3, 7)
  Rating {
    water_l_s,
    air_m3_s: water_l_s * between(edit rng, 0.65, 1.2),
    fan_kw: water_l_s * between(edit rng, 0.4, 2.5).powi(2),
    hot_water_c: cold_water_c + temperature(edit rng, 4, 8),
    cold_water_c,
    wet_bulb_c,
  }
}

// The curves are bumpy, so that total power has several dips.
fn any_chillers(edit rng: Rng, load_kw: F64) -> Chillers {
  count = rng.between(1, 5)
  nominal_kw = load_kw / F64(count) * between(edit rng, 0.9, 2.0)
  var load_percent = List<Amount>()
  for percent in [10.0, 25.0, 50.0, 75.0, 100.0] {
    if percent == 100.0 or rng.chance(0.6) { load_percent.push(percent) }
  }

  var curves = List<Curve>(), condenser_water_c = temperature(edit rng, 8, 22)
  for _ in 0..rng.between(2, 5) {
    capacity_kw = nominal_kw * between(edit rng, 0.85, 1.15)
    kw_per_percent = capacity_kw / 100.0 * F64(condenser_water_c.units) / 20_000.0
    var power_kw = List<Amount>()
    for percent in load_percent {
      power_kw.push(percent * kw_per_percent * between(edit rng, 0.7, 1.3))
    }

    curves.push(Curve { condenser_water_c, capacity_kw, power_kw })
    condenser_water_c += temperature(edit rng, 3, 11)
  }

  Chillers { count, load_percent, curves }
}

fn any_exchanger(edit rng: Rng) -> Exchanger {
  supply_c = temperature(edit rng, 7, 32)
  Exchanger {
    supply_c,
    return_c: supply_c + temperature(edit rng, 2, 12),
    approach_c: temperature(edit rng, 0, 3),
  }
}

fn between(edit rng: Rng, low: F64, high: F64) -> F64 { low + (high - low) * rng.float() }

fn temperature(edit rng: Rng, low: Int, high: Int) -> Celsius {
  Celsius.units(rng.between(100 * low, 100 * high))
}
