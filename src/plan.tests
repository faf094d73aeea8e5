import random
import ./chiller { Chillers, Curve }
import ./model { Model }
import ./plant { Exchanger }
import ./samples { plant_with }
import ./tower { Bank, Rating, Towers }

fn best(plant: Plant, wet_bulb: Celsius) -> Plan {
  advise(plant, wet_bulb)?.best else panic("the plant should meet its load")
}

test "the best setpoint trades fan power against chiller power" {
  plant = plant_with()
  plan = best(plant, 18)
  colder =
    plan_at(plant, 18, :with_chillers, plan.setpoint - 1) else panic("there's fan speed to spare")
  warmer = plan_at(plant, 18, :with_chillers, plan.setpoint + 1) else panic("it's on the curves")
  expect colder.chiller_power() < plan.chiller_power() < warmer.chiller_power()
  expect colder.towers.fan_speed > plan.towers.fan_speed > warmer.towers.fan_speed
  expect plan.total_power(plant, 18)
    < min(colder.total_power(plant, 18), warmer.total_power(plant, 18))
}

test "the towers are given the chillers' heat as well as the building's" {
  plant = plant_with(load_kw: 3000.0)
  expect plan_at(plant, 20, :with_chillers, 30)?.duty(plant)
    == Duty { heat_kw: 3436.0, cold_water: 30 }
}

test "cold weather doesn't take the water below what the chillers accept" {
  expect best(Plant { ..plant_with(), exchanger: none }, -20).setpoint == 18
}

test "there's no plan if the towers or the chillers are too small" {
  expect advise(plant_with(), 34) is none
  expect advise(plant_with(load_kw: 6301.0), 0) is none
}

test "in the cold, the towers work alone, with the warmest water that will do" {
  plant = plant_with()
  plan = best(plant, -10)
  expect plan.chillers is none
  expect plan.duty(plant) == Duty { heat_kw: 4000.0, cold_water: 12.5 }
}

test "the chillers start as soon as the towers fall short" {
  plant = plant_with()
  limit = towers_alone_limit(plant) else panic("the plant has an exchanger")
  expect best(plant, limit).chillers is none
  expect best(plant, limit).towers.fan_speed > 99
  expect best(plant, limit + 0.01).chillers is not none
  expect advise(plant, limit + 0.01)?.can_cool_alone == false
}

test "without an exchanger, the chillers run in any weather" {
  plant = Plant { ..plant_with(), exchanger: none }
  expect towers_alone_limit(plant) is none
  expect advise(plant, -60)?.can_cool_alone == false
}

test "a small flow has to start colder, so as to take all the heat before it's too warm" {
  // 4,000 kW warms 100 L/s by 9.56 °C, and it has to leave the exchanger at 18.5 °C or less.
  slow = plant_with(installed: Towers { ..samples.towers, water_l_s: 100.0 })
  expect best(slow, -30).setpoint == 8.9

  // This would have to start at 4.8 °C, which is colder than the towers allow.
  slower = plant_with(installed: Towers { ..samples.towers, water_l_s: 70.0 })
  expect towers_alone_limit(slower) is none
}

// The limits that a load is compared with in floats. The chillers' capacity has its own test.
type Limit = rated_duty | hottest_water | exchanger_warm_end

test "towers may be loaded exactly to any of their limits, and not a watt beyond" (seed: Int) {
  limit = each(Limit.all)
  var rng = random.new(seed)
  (cells, tenths_l_s) = (rng.between(1, 7), rng.between(200, 3000))
  (cold, range) = (Celsius.units(rng.between(1000, 3200)), Celsius.units(rng.between(300, 800)))
  hot = cold + range

  // Each figure is worked out exactly, and is then read as the nearest float, as it is from a file.
  load_kw = F64(cells * tenths_l_s * 4186 * range.units) / 1e6
  cell_l_s = F64(tenths_l_s) / 10.0
  cell_rating = Rating {
    water_l_s: cell_l_s,
    air_m3_s: 2.0 * cell_l_s,
    fan_kw: 22.0,
    hot_water_c: hot,
    cold_water_c: cold,
    wet_bulb_c: cold - 5,
  }

  towers = Towers {
    cells,
    spare_cells: 0,
    water_l_s: F64(cells * tenths_l_s) / 10.0,
    cell_rating,
    min_flow_percent: 100.0,
    max_flow_percent: 100.0,
    min_water_c: cold,
    max_water_c: if limit == :hottest_water { hot } else { hot + 1 },
  }

  exchanger = Exchanger {
    supply_c: cold + 1.1,
    return_c: if limit == :exchanger_warm_end { hot + 1.1 } else { hot + 2 },
    approach_c: 1.1,
  }

  wet_bulb = if limit == :rated_duty { cold - 5 } else { cold - 10 }
  plant = Plant { ..plant_with(load_kw, towers), exchanger }
  expect advise(plant, wet_bulb)?.can_cool_alone == true
  expect advise(Plant { ..plant, load_kw: load_kw + 0.001 }, wet_bulb)?.can_cool_alone != true
}

test "the chillers stay on if the fans alone would use more" {
  cell_rating = Rating { ..samples.cell_rating, fan_kw: 500.0 }
  advice = advise(plant_with(installed: Towers { ..samples.towers, cell_rating }), 3)
  expect advice is some(found) and found.can_cool_alone and found.best.chillers is not none
}

test "in a tie, the warmest setpoint wins, with the fewest cells and chillers" {
  // These chillers draw a tenth of their load however they're run, and slow fans draw under a watt.
  cold = Curve { condenser_water_c: 18, capacity_kw: 2000.0, power_kw: [50.0, 200.0] }
  curves = [cold, Curve { ..cold, condenser_water_c: 35 }]
  chillers = Chillers { count: 6, load_percent: [25.0, 100.0], curves }
  cell_rating = Rating { ..samples.cell_rating, fan_kw: 0.001 }
  towers = Towers { ..samples.towers, cell_rating }
  plant = Plant { ..plant_with(3000.0, towers), chillers, exchanger: none }

  plan = best(plant, 0)
  expect plan.total_power(plant, 0) == 300
  expect plan_at(plant, 0, :with_chillers, 30)?.total_power(plant, 0) == 300
  expect plan.setpoint == 35 and plan.towers.cells == 3 and plan.chillers?.running == 2
}

test "a setpoint is passed over only if its chillers alone draw more than the plan to beat" {
  plant = plant_with()
  to_beat = best(plant, 18)
  setpoint = Celsius.units(100 * each(24..=35))
  plan = plan_at(plant, 18, :with_chillers, setpoint) else panic("the towers can hold it")
  loses = plan.chiller_power() > to_beat.total_power(plant, 18)
  expect plan_at(plant, 18, :with_chillers, setpoint, to_beat) == if loses { none } else { plan }
}

test "the least power is what a plain model finds, to within 0.3% of the air flow" {
  set_time_limit(120s)
  load_kw = each(600.0, 2500.0, 4000.0, 5800.0)
  wet_bulb = each(-10, 3, 8, 18, 27, 31)
  (towers, pressure) = each(
    (samples.towers, 101.325),
    (Towers { ..samples.towers, min_fan_percent: 100, min_water_c: 11 }, 101.325),
    (Towers { ..samples.towers, cells: 9, spare_cells: 2, min_fan_percent: 45 }, 80.0),
    (Towers { ..samples.towers, water_l_s: 100.0, fill_exponent: 0.8, max_water_c: 40 }, 101.325),
    (
      Towers { ..samples.towers, cell_rating: Rating { ..samples.cell_rating, fan_kw: 300.0 } },
      95.0,
    ),
  )
  (chillers, exchanger) = (samples.chillers, samples.exchanger)
  plant = Plant { load_kw, bank: Bank(towers, pressure), chillers, exchanger }
  plain = Model { load_kw, pressure, towers, chillers, exchanger }

  wet_bulb_c = Celsius.units(100 * wet_bulb)
  power = advise(plant, wet_bulb_c)
      .map(advice => units.kilowatts(advice.best.total_power(plant, wet_bulb_c)))
    else F64.infinity()

  // The planner counts whole watts. A little more air seldom changes the plan for single-speed
  // fans, so all of that shows: half a watt for each cell and for the chillers, and one for the
  // fans' total.
  rounding = if towers.min_fan_percent == 100 { 0.0035 } else { 0.002 }
  expect power >= plain.least_power(F64(wet_bulb), air_factor: 1.003) - rounding
  expect power <= plain.least_power(F64(wet_bulb), air_factor: 0.997) + rounding
}

fn held_at(plant: Plant, wet_bulb: Celsius, fixed: Setpoint) -> Plan {
  fixed_plan(plant, wet_bulb, best(plant, wet_bulb), fixed)
}

test "a fixed setpoint drifts as far as it has to, from either end of its range" {
  expect held_at(plant_with(), 8, 27).setpoint == 27
  expect held_at(plant_with(), 8, 0.1).setpoint == 18
  expect held_at(plant_with(), 8, 70).setpoint == 35
}

// One chiller, with these capacities at these temperatures, for a load of 1,000 kW.
fn plant_with_capacities(capacities: [(Setpoint, F64)]) -> Plant {
  curves = capacities.map(((condenser_water_c, capacity_kw)) => {
    Curve { condenser_water_c, capacity_kw, power_kw: [100.0] }
  })

  chillers = Chillers { count: 1, load_percent: [100.0], curves }
  towers = Towers { ..samples.towers, min_water_c: 0.01 }
  Plant { ..plant_with(1000.0, towers), chillers, exchanger: none }
}

test "a fixed setpoint drifts to the nearer side of a gap, and to the warmer from its middle" {
  plant = plant_with_capacities([(20, 1000.0), (25, 500.0), (30, 1000.0)])
  expect held_at(plant, 8, 24.9).setpoint == 20
  expect held_at(plant, 8, 25).setpoint == 30
  expect held_at(plant, 8, 25.1).setpoint == 30
}

test "if no tenth works, the fixed plan is the best plan" {
  plant = plant_with_capacities([(20.01, 1000.0), (20.09, 1000.0)])
  expect held_at(plant, 8, 20) == best(plant, 8)
}

// The best setpoint, and what it's rounded to.
fn rounding(plant: Plant, wet_bulb: Celsius, step: Step) -> Text {
  exact = best(plant, wet_bulb)
  rounded = rounded_plan(plant, wet_bulb, exact, step)
  expect (rounded.chillers is none) == (exact.chillers is none)
  "{exact.setpoint} to {rounded.setpoint}"
}

test "a setpoint is rounded to the nearest multiple, and to the warmer of two" {
  expect rounding(plant_with(), 29.15, step: 0.5) == "32.60 to 32.50"
  expect rounding(plant_with(), 29.15, step: 1) == "32.60 to 33.00"
  expect rounding(plant_with(), 18.87, step: 0.5) == "24.50 to 24.50"
  expect rounding(plant_with(), 18.87, step: 1) == "24.50 to 25.00"
}

test "rounding doesn't make the water too warm for the exchanger" {
  expect rounding(plant_with(), 0.76, step: 1) == "12.50 to 12.00"
}

test "rounding doesn't make the water colder than the towers allow" {
  plant = plant_with(installed: Towers { ..samples.towers, min_water_c: 20.1 })
  expect rounding(plant, 8, step: 0.5) == "20.10 to 20.50"
}

test "rounding doesn't ask for colder water than the fans can make" {
  cell_rating = Rating { ..samples.cell_rating, fan_kw: 0.1 }
  plant = plant_with(100.0, Towers { ..samples.towers, cell_rating })
  expect rounding(plant, 25, step: 1) == "25.20 to 26.00"
}

test "rounding passes over every multiple that would overload the chillers" {
  plant = plant_with_capacities([(20, 1000.0), (25, 500.0), (30.2, 1000.0)])
  expect rounding(plant, 8, step: 1) == "30.20 to 20.00"
}

test "if no multiple works with the chillers as they are, the best plan is kept" {
  (plant, wet_bulb): (Plant, Celsius) = each(
    (plant_with(), 4.5),
    (plant_with_capacities([(20.1, 1000.0), (20.9, 1000.0)]), 8),
    (plant_with_capacities([(20.01, 1000.0), (20.09, 1000.0)]), 8),
  )
  exact = best(plant, wet_bulb)
  expect not exact.is_on_step(1) and rounded_plan(plant, wet_bulb, exact, 1) == exact
}
