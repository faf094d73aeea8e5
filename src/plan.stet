// Finds the way to run the plant that uses the least power in some weather.
import ./chiller { Stage }
import ./plant { Plant }
import ./tower { Duty, Setting }
import ./units { Celsius, Kilowatts }

// The temperature of the water that leaves the towers, to a tenth of a degree.
pub type Setpoint = Tenths where 0 < it <= highest_setpoint
pub type Tenths = Decimal(1)
const highest_setpoint: Tenths = 70

pub data Plan { setpoint: Setpoint, chillers: Stage, towers: Setting }

pub fn Plan.duty(self, plant: Plant) -> Duty { tower_duty(plant, @setpoint, @chillers) }

pub fn Plan.total_power(self, plant: Plant) -> Kilowatts {
  @chillers.power + plant.bank.fan_power(@towers)
}

// Whether the plant can hold the plan's setpoint, and so meet the entire load.
pub spec fn Plan.works(self, plant: Plant, wet_bulb: Celsius) -> Bool {
  water = celsius(@setpoint)
  plant.bank.meets(@duty(plant), wet_bulb, @towers)
    and plant.chillers.can_carry(plant.load_kw, water, @chillers.running)
    and @chillers.power == plant.chillers.power(plant.load_kw, water, @chillers.running)
}

// The plans that the best one is proved to match or beat. Any other stage of chillers draws more
// power, and so leaves the towers more heat too, but that it's no better is only tested.
pub spec fn Plan.is_rival(self, plant: Plant, wet_bulb: Celsius) -> Bool {
  plant.bank.surely_meets(@duty(plant), wet_bulb, @towers)
    and plant.chillers.best_stage(plant.load_kw, celsius(@setpoint)) == @chillers
}

// Total power jumps wherever a cell or a chiller starts, so it can have several dips, and every
// setpoint is tried. Of two that tie, the warmer wins.
pub fn best_plan(plant: Plant, wet_bulb: Celsius) -> Plan? {
  claim if result is some(best) { best.works(plant, wet_bulb) }
  claim every rival: Plan {
    if rival.is_rival(plant, wet_bulb) {
      result is some(best) and best.total_power(plant) <= rival.total_power(plant)
    }
  }

  var best: Plan? = none
  for tenths in 1..highest_setpoint.units + 1 {
    invariant if best is some(plan) { plan.works(plant, wet_bulb) }
    invariant every rival: Plan {
      if rival.setpoint.units < tenths and rival.is_rival(plant, wet_bulb) {
        best is some(plan) and plan.total_power(plant) <= rival.total_power(plant)
      }
    }

    plan = plan_at(plant, wet_bulb, Tenths.units(tenths)) else continue
    if best is some(colder) and colder.total_power(plant) < plan.total_power(plant) { continue }
    best = plan
  }

  best
}

fn plan_at(plant: Plant, wet_bulb: Celsius, setpoint: Setpoint) -> Plan? {
  claim if result is some(plan) { plan.works(plant, wet_bulb) }
  claim every rival: Plan {
    if rival.setpoint == setpoint and rival.is_rival(plant, wet_bulb) {
      result is some(plan) and plan.total_power(plant) <= rival.total_power(plant)
    }
  }

  chillers = try plant.chillers.best_stage(plant.load_kw, celsius(setpoint))
  towers = try plant.bank.best_setting(tower_duty(plant, setpoint, chillers), wet_bulb)
  Plan { setpoint, chillers, towers }
}

// The chillers' power ends up in the water, along with the building's heat.
fn tower_duty(plant: Plant, setpoint: Setpoint, chillers: Stage) -> Duty {
  Duty {
    heat_kw: plant.load_kw + F64(chillers.power.units) / 1000.0,
    cold_water: celsius(setpoint),
  }
}

pub fn celsius(setpoint: Setpoint) -> Celsius { Celsius.units(setpoint.units * 10) }
