import ./samples { plant_with }

fn best(plant: Plant, wet_bulb: Celsius) -> Plan {
  best_plan(plant, wet_bulb) else panic("the plant should meet its load")
}

test "the best setpoint trades fan power against chiller power" {
  plant = plant_with()
  plan = best(plant, 18)
  colder = plan_at(plant, 18, plan.setpoint - 1) else panic("there's fan speed to spare")
  warmer = plan_at(plant, 18, plan.setpoint + 1) else panic("it's on the curves")
  expect colder.chillers.power < plan.chillers.power < warmer.chillers.power
  expect colder.towers.fan_speed > plan.towers.fan_speed > warmer.towers.fan_speed
  expect plan.total_power(plant) < min(colder.total_power(plant), warmer.total_power(plant))
}

test "the towers are given the chillers' heat as well as the building's" {
  plant = plant_with(load_kw: 3000.0)
  expect plan_at(plant, 20, 30)?.duty(plant) == Duty { heat_kw: 3436.0, cold_water: 30 }
}

test "cold weather doesn't take the water below what the chillers accept" {
  expect best(plant_with(), -20).setpoint == 18
}

test "there's no plan if the towers or the chillers are too small" {
  expect best_plan(plant_with(), 34) is none
  expect best_plan(plant_with(load_kw: 6301.0), 0) is none
}
