import random
import ./generated
import ./samples

fn at_sea_level(towers: Towers) -> Bank { Bank(towers, air.sea_level_pressure) }

const one_cell = Towers { ..samples.towers, cells: 1, spare_cells: 0, water_l_s: 60.0 }
const single_speed = Towers { ..samples.towers, min_fan_percent: 100 }
const rated_heat_kw = 60.0 * 4.186 * 5.5
const ordinary = Duty { heat_kw: 4000.0, cold_water: 25 }

test "a cell does its rated duty at full speed, and no more" {
  bank = at_sea_level(one_cell)
  full = Setting { cells: 1, fan_speed: 100 }
  expect bank.best_setting(Duty { heat_kw: rated_heat_kw - 0.01, cold_water: 29.5 }, 25.5) == full
  expect bank.best_setting(Duty { heat_kw: rated_heat_kw + 0.01, cold_water: 29.5 }, 25.5) is none
  expect bank.fan_power(full, 25.5) == 22
}

test "three cells do exactly three times the rated duty" {
  cell_rating = Rating { ..samples.cell_rating, water_l_s: 94.6, air_m3_s: 70.95 }
  bank = at_sea_level(Towers { cells: 4, spare_cells: 1, water_l_s: 283.8, cell_rating })
  expect bank.best_setting(Duty { heat_kw: 6533.9274, cold_water: 29.5 }, 25.5)
    == Setting { cells: 3, fan_speed: 100 }
}

test "fan power follows the fan laws" {
  half_speed = Setting { cells: 4, fan_speed: 50 }
  expect at_sea_level(samples.towers).fan_power(half_speed, 25.5) == 11

  // Thin air holds as much vapor, which is light, so it's a little under 0.8 times as dense.
  expect Bank(samples.towers, 0.8 * air.sea_level_pressure).fan_power(half_speed, 25.5) == 8.772
}

test "cold air is denser, so a fan moves more of it and draws more than its rating" {
  cell_rating = Rating { ..samples.cell_rating, wet_bulb_c: 20 }
  bank = at_sea_level(Towers { ..one_cell, cell_rating })
  full = Setting { cells: 1, fan_speed: 100 }

  // These are the handbook's volumes and humidity ratios of saturated air, at 0 and 20 °C.
  dry_air_kg_s = 42.0 / 0.7781
  fan_kw = 22.0 * (1.003789 / 0.7781) / (1.014758 / 0.8498)
  expect (60.0 / bank.water_to_air(full, 0) / dry_air_kg_s - 1.0).abs() < 0.001
  expect (units.kilowatts(bank.fan_power(full, 0)) / fan_kw - 1.0).abs() < 0.001
}

test "the largest fans aren't capped, even in air that's twice as dense as their rating's" {
  cell_rating = Rating {
    ..samples.cell_rating,
    fan_kw: 1e9,
    hot_water_c: 70,
    cold_water_c: 69.99,
    wet_bulb_c: 69.98,
  }

  bank = Bank(Towers { ..samples.towers, cell_rating }, air.pressure_at(-500.0))
  power = bank.fan_power(Setting { cells: 1000, fan_speed: 100 }, air.lowest_wet_bulb)
  expect 2.03e12 < units.kilowatts(power) < 2.05e12
}

test "in their rated weather, any cells do their rated duty for exactly their rated power" (
  seed: Int,
) {
  var rng = random.new(seed)
  (cells, watts) = (rng.between(1, 20), rng.between(1, 1_000_000))
  cell_rating = Rating { ..generated.any_rating(edit rng), fan_kw: F64(watts) / 1000.0 }
  water_l_s = F64(cells) * cell_rating.water_l_s
  bank = at_sea_level(Towers { cells, spare_cells: 0, water_l_s, cell_rating })

  (cold_water, wet_bulb) = (cell_rating.cold_water_c, cell_rating.wet_bulb_c)
  heat_kw = water_l_s * 4.186 * degrees(cell_rating.hot_water_c - cold_water)
  full = Setting { cells, fan_speed: 100 }
  expect bank.best_setting(Duty { heat_kw, cold_water }, wet_bulb) == full
  expect bank.fan_power(full, wet_bulb) == Kilowatts.units(cells * watts)
}

test "the work is spread over every cell but the spares" {
  spare_cells = each(0..=2)
  setting = at_sea_level(Towers { ..samples.towers, spare_cells }).best_setting(ordinary, 15)
  expect setting?.cells == 5 - spare_cells
}

test "the spare stays idle even if the duty can't be done without it" {
  expect at_sea_level(samples.towers).best_setting(ordinary, 21.7) is none
  setting = at_sea_level(Towers { ..samples.towers, spare_cells: 0 }).best_setting(ordinary, 21.7)
  expect setting?.cells == 5
}

test "with the fans at their slowest, only as many cells run as the water needs" {
  setting = at_sea_level(samples.towers).best_setting(Duty { heat_kw: 500.0, cold_water: 25 }, 0)
  expect setting == Setting { cells: 3, fan_speed: 20, run_percent: 25 }
}

test "a cell may run right at either of its flow limits" {
  expect Towers { ..samples.towers, cells: 20, water_l_s: 360.0 }.cell_counts()
    == [5, 6, 7, 8, 9, 10, 11, 12]

  cell_rating = Rating { ..samples.cell_rating, water_l_s: 33.3 }
  exact = Towers {
    ..samples.towers,
    cell_rating,
    water_l_s: 99.9,
    min_flow_percent: 100.0,
    max_flow_percent: 100.0,
  }

  expect exact.cell_counts() == [3]
}

test "even with next to no heat, water stays above the wet bulb" {
  bank = at_sea_level(samples.towers)
  duty = Duty { heat_kw: 0.001, cold_water: 20 }
  expect bank.best_setting(duty, 19.99) is not none
  expect bank.best_setting(duty, 20) is none
}

test "water stays within its temperature limits" {
  bank = at_sea_level(samples.towers)
  expect bank.best_setting(Duty { ..ordinary, cold_water: 5 }, -30) is not none
  expect bank.best_setting(Duty { ..ordinary, cold_water: 4.9 }, -30) is none
  expect bank.best_setting(Duty { ..ordinary, cold_water: 50.2 }, 20) is not none
  expect bank.best_setting(Duty { ..ordinary, cold_water: 50.3 }, 20) is none
}

test "cycling fans may take the water exactly to its lower limit, and not a watt beyond" {
  // Running for n% of the time, they cool it from n tenths above the setpoint to 10 °C below that.
  run_percent = each(1..100)
  min_water_c = Celsius.units(each(2011, 2444, 3000))
  cold_water = min_water_c + Celsius.units(10 * (100 - run_percent))
  heat_kw = F64(200 * 4186 * run_percent) / 1e4

  bank = at_sea_level(Towers { ..single_speed, min_water_c })
  expect bank.best_setting(Duty { heat_kw, cold_water }, -30)?.run_percent == run_percent
  expect bank.best_setting(Duty { heat_kw: heat_kw + 0.001, cold_water }, -30)?.run_percent
    == run_percent + 1
}

test "however large the towers, cycling fans don't take the water to the wet bulb" {
  cell_rating = Rating { ..samples.cell_rating, air_m3_s: 1000.0, wet_bulb_c: 29.49 }
  bank = at_sea_level(Towers { ..single_speed, cell_rating })

  // The water comes back at 22 °C, so running half of the time would take it to 20.
  expect bank.best_setting(Duty { heat_kw: 837.2, cold_water: 21 }, 20)?.run_percent == 51
}

test "bisection finds the same fan speed as trying every one" {
  bank = at_sea_level(samples.towers)
  wet_bulb = Celsius.units(each(-2000, 0, 1000, 2000, 2400))
  cells = each(3, 4)
  slowest = List
    .filled_by(801, step => Setting { cells, fan_speed: Percent.units(200 + step) })
    .filter(setting => bank.has_enough_fill(bank.cooling(ordinary), wet_bulb, setting))
  expect bank.slowest_setting(ordinary, wet_bulb, cells) == slowest.first()
}

// The proofs stop short of this. It's why bisection can find the fan speed and the highest wet
// bulb, and why chillers that draw more power can't make up for it at the fans.
test "towers that just do a duty still do it with faster fans, less heat or colder air" (
  seed: Int,
) {
  var rng = random.new(seed)
  plant = generated.any_plant(edit rng)
  bank = Bank(plant.towers, plant.pressure)
  duty = Duty { heat_kw: plant.load_kw, cold_water: Celsius.units(rng.between(500, 4000)) }
  setting = Setting {
    cells: bank.towers.cell_counts()[0],
    fan_speed: Percent.units(rng.between(100, 1000)),
  }

  cooling = bank.cooling(duty)
  approach = bisect.lowest_passing(1, 7500, trial => {
    bank.has_enough_fill(cooling, duty.cold_water - Celsius.units(trial), setting)
  }) else return

  wet_bulb = duty.cold_water - Celsius.units(approach)

  for tenths in setting.fan_speed.units..=1000 {
    faster = Setting { ..setting, fan_speed: Percent.units(tenths) }
    expect bank.has_enough_fill(cooling, wet_bulb, faster)
  }

  for share in [0.999999, 0.999, 0.99, 0.9, 0.5, 0.01] {
    lighter = Duty { ..duty, heat_kw: share * duty.heat_kw }
    expect bank.has_enough_fill(bank.cooling(lighter), wet_bulb, setting)
  }

  for hundredths in air.lowest_wet_bulb.units..=air.highest_wet_bulb.units {
    other = Celsius.units(hundredths)
    expect bank.has_enough_fill(cooling, other, setting) == (other <= wet_bulb)
  }
}

// The proofs stop short of this too. It's why bisection can find the share.
test "fans that cycle still do their duty with a longer run or less heat" (seed: Int) {
  var rng = random.new(seed)
  plant = generated.any_plant(edit rng)
  fan_speed = Percent.units(rng.between(300, 1000))
  bank = Bank(Towers { ..plant.towers, min_fan_percent: fan_speed }, plant.pressure)
  duty = Duty { heat_kw: plant.load_kw, cold_water: Celsius.units(rng.between(1500, 3000)) }
  wet_bulb = duty.cold_water - Celsius.units(rng.between(1, 3000))
  cells = bank.towers.cell_counts()[0]

  working = List
    .filled_by(100, step => Setting { cells, fan_speed, run_percent: step + 1 })
    .filter(setting => bank.cools_in_time(duty, wet_bulb, setting))
  shortest = working.first() else return
  expect working.size == 101 - shortest.run_percent
  expect bank.least_setting(duty, wet_bulb, cells) == shortest

  for share in [0.999999, 0.999, 0.99, 0.9, 0.5, 0.01] {
    expect bank.cools_in_time(Duty { ..duty, heat_kw: share * duty.heat_kw }, wet_bulb, shortest)
  }
}

test "towers that could never run are refused" {
  cell_rating = Rating { ..samples.cell_rating, air_m3_s: 10.0 }
  expect at_sea_level(Towers { ..samples.towers, cell_rating }) fails :too_little_air
  expect at_sea_level(Towers {
    ..samples.towers,
    water_l_s: each(29.0, 289.0),
  }) fails :flow_does_not_fit
}

fn water_on_a_warm_day(towers: Towers) -> WaterUse {
  bank = at_sea_level(towers)
  inlet = air.Air(25.0, 50.0, bank.pressure)
  setting = bank.best_setting(ordinary, inlet.wet_bulb) else panic("it's an ordinary duty")
  bank.water_use(ordinary, inlet, setting)
}

test "evaporation is close to the rule of thumb, 1.5 liters for each kWh" {
  expect 1.3 < water_on_a_warm_day(samples.towers).evaporation * 1000.0 / ordinary.heat_kw < 1.5
}

test "as many minerals leave as come in" {
  cycles_of_concentration = each(1.5, 4.0, 10.0)
  water = water_on_a_warm_day(Towers { ..samples.towers, cycles_of_concentration })
  expect ((water.makeup - water.evaporation) * cycles_of_concentration - water.makeup).abs() < 1e-9
}

test "heavy drift is replaced in full, though no blowdown is needed" {
  water = water_on_a_warm_day(Towers { ..samples.towers, drift_percent: 1.0 })
  expect (water.makeup - water.evaporation - 7.2).abs() < 1e-9
}

test "drift goes on while the fans rest" {
  towers = Towers { ..single_speed, drift_percent: 1.0 }
  expect at_sea_level(towers).best_setting(ordinary, 18) is some(best) and best.run_percent < 100

  water = water_on_a_warm_day(towers)
  expect (water.makeup - water.evaporation - 7.2).abs() < 1e-9
}

test "a bypass is needed from exactly a tenth of a degree below the limit, however long fans run" {
  // The cell cools this duty's hot water, at 35 °C, to exactly its rated 29.5 °C.
  duty = Duty { heat_kw: 60.0 * 4.186 * 2.0, cold_water: 33 }
  setting = Setting { cells: 1, fan_speed: 100, run_percent: each(40, 100) }
  (min_water_c, is_needed) = each((Celsius.units(2959), false), (Celsius.units(2960), true))
  bank = at_sea_level(Towers { ..one_cell, min_fan_percent: 100, min_water_c })
  expect bank.needs_bypass(duty, 25.5, setting) == is_needed
}

test "no bypass is needed if the wet bulb keeps the water warm enough" {
  wet_bulb = Celsius.units(each(490, 500, 2000))
  setting = Setting { cells: 4, fan_speed: 100 }
  expect not at_sea_level(samples.towers).needs_bypass(ordinary, wet_bulb, setting)
}
