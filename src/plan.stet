// Finds the way to run the plant that uses the least power in some weather.
import ./air
import ./bisect
import ./chiller { Stage }
import ./plant { Plant }
import ./tower { Duty, Setting }
import ./units { Celsius, Kilowatts, WaterTemperature }

// The average temperature of the water that leaves the towers. It's as fine as the plant's own
// limits.
pub type Setpoint = WaterTemperature
const highest_setpoint: Celsius = 70

// The gap between one setpoint and the next. The planner goes by tenths or hundredths of a degree,
// but some controllers take only halves or whole degrees.
pub type Step = Celsius where it == 0.01 or it == 0.1 or it == 0.5 or it == 1
const tenth: Step = 0.1
const hundredth: Step = 0.01

pub type Mode = towers_alone | with_chillers

pub data Plan {
  setpoint: Setpoint,
  chillers: Stage?,  // none if they're switched off
  towers: Setting,
}

// The towers may be able to cool the building alone, and yet use more power than a plan with
// chillers would.
pub data Advice { best: Plan, can_cool_alone: Bool }

pub fn Plan.duty(self, plant: Plant) -> Duty {
  claim identical(result, @required_duty(plant))

  tower_duty(plant, @setpoint, @chillers)
}

pub fn Plan.chiller_power(self) -> Kilowatts { @chillers?.power else 0 }

pub fn Plan.total_power(self, plant: Plant, wet_bulb: Celsius) -> Kilowatts {
  // Plans are ranked by this in the claims too, so it mustn't leave anything out.
  claim result - plant.bank.fan_power(@towers, wet_bulb)
    == if @chillers is some(stage) { stage.power } else { 0 }

  @chiller_power() + plant.bank.fan_power(@towers, wet_bulb)
}

// Whether a controller with this step takes the plan's setpoint. The claims judge the search by
// this, so the search has a test of its own, `is_multiple`.
pub fn Plan.is_on_step(self, step: Step) -> Bool { @setpoint.units % step.units == 0 }

pub spec fn Plan.mode(self) -> Mode {
  if @chillers is none { :towers_alone } else { :with_chillers }
}

pub spec fn Plan.is_in_tenths(self) -> Bool { @setpoint.units % 10 == 0 }

// What the towers have to do for a plan to hold: get rid of the building's heat and of every watt
// that the chillers draw, with the water leaving at the setpoint. It calls none of the planner's
// helpers, so that a slip in one of those can't change this too.
pub spec fn Plan.required_duty(self, plant: Plant) -> Duty {
  stage = @chillers else return Duty { heat_kw: plant.load_kw, cold_water: @setpoint }
  Duty { heat_kw: plant.load_kw + F64(stage.power.units) / 1000.0, cold_water: @setpoint }
}

// Whether the plant can hold the plan's setpoint, and so meet the entire load.
pub spec fn Plan.works(self, plant: Plant, wet_bulb: Celsius) -> Bool {
  duty = @required_duty(plant)
  water = duty.cold_water
  plant.bank.meets(duty, wet_bulb, @towers)
    and if @chillers is some(stage) {
      plant.chillers.can_carry(plant.load_kw, water, stage.running)
        and stage.power == plant.chillers.power(plant.load_kw, water, stage.running)
    } else {
      plant.is_cooled_by(water)
    }
}

// The plans that the search is proved not to overlook. Any other stage of chillers draws more
// power, and so leaves the towers more heat too, but that it's no better is only tested.
pub spec fn Plan.is_rival(self, plant: Plant, wet_bulb: Celsius) -> Bool {
  duty = @required_duty(plant)
  water = duty.cold_water
  plant.bank.surely_meets(duty, wet_bulb, @towers)
    and if @chillers is some(stage) {
      plant.chillers.draws_least(plant.load_kw, water, stage)
    } else {
      plant.is_cooled_by(water)
    }
}

// The order of plans. Less power wins. In a tie the towers alone win, then the warmer setpoint,
// then fewer machines, and then the shorter run.
pub spec fn Plan.matches_or_beats(self, other: Plan, plant: Plant, wet_bulb: Celsius) -> Bool {
  if @total_power(plant, wet_bulb) != other.total_power(plant, wet_bulb) {
    @total_power(plant, wet_bulb) < other.total_power(plant, wet_bulb)
  } else if @mode() != other.mode() {
    @chillers is none
  } else if @setpoint != other.setpoint {
    @setpoint > other.setpoint
  } else {
    @towers.cells <= other.towers.cells
      and (@chillers?.running else 0) <= (other.chillers?.running else 0)
      and (@towers.cells < other.towers.cells or @towers.run_percent <= other.towers.run_percent)
  }
}

// Of two setpoints that are as near to the target, the warmer wins.
pub spec fn Plan.drifts_less_than(self, other: Plan, target: Celsius) -> Bool {
  drift = (@setpoint.units - target.units).abs()
  other_drift = (other.setpoint.units - target.units).abs()
  drift < other_drift or (drift == other_drift and @setpoint > other.setpoint)
}

// Whether there's a way to meet the entire load with the chillers off.
pub spec fn towers_suffice(plant: Plant, wet_bulb: Celsius) -> Bool {
  any plan: Plan { plan.chillers is none and plan.works(plant, wet_bulb) }
}

// Returns none if the plant can't meet its load in this weather.
pub fn advise(plant: Plant, wet_bulb: Celsius) -> Advice? {
  claim if result is some(advice) { advice.best.works(plant, wet_bulb) }
  claim every rival: Plan {
    if rival.is_rival(plant, wet_bulb) and rival.is_in_tenths() {
      result is some(advice) and advice.best.matches_or_beats(rival, plant, wet_bulb)
    }
  }

  // Neither the plant nor its towers alone are said to fall short if any setpoint at all would do.
  claim every rival: Plan {
    if rival.is_rival(plant, wet_bulb) {
      result is some(advice) and (advice.can_cool_alone or rival.chillers is not none)
    }
  }

  // The spare cells are left idle.
  claim if result is some(advice) {
    plant.bank.towers.cells - advice.best.towers.cells >= plant.bank.towers.spare_cells
  }

  // Water never leaves at or below the wet bulb.
  claim if result is some(advice) { advice.best.setpoint > wet_bulb }

  // Nor does it for part of a cycle, and it's never colder than the towers allow.
  claim if result is some(advice) {
    (best, least_allowed) = (advice.best, plant.bank.towers.min_water_c)
    coldest = plant.bank.coldest_water(best.required_duty(plant), best.towers.run_percent)
    best.setpoint >= least_allowed
      and if best.towers.run_percent < 100 {
        coldest > F64(wet_bulb.units) / 100.0 and coldest >= F64(least_allowed.units) / 100.0
      }
  }

  // With the chillers off, the water is cold enough for the building at both ends of the exchanger,
  // and the towers get rid of all of its heat.
  claim if result is some(advice) and advice.best.chillers is none {
    cold_water = advice.best.setpoint
    advice.can_cool_alone
      and plant.is_cooled_by(cold_water)
      and plant.bank.meets(
        Duty { heat_kw: plant.load_kw, cold_water },
        wet_bulb,
        advice.best.towers,
      )
  }

  // Nobody is told that the chillers could be switched off when the towers would fall short.
  claim if result is some(advice) and advice.can_cool_alone { towers_suffice(plant, wet_bulb) }

  // Holding the chillers' water at some tenth never takes less power, be that plan a rival or not.
  claim every setpoint: Setpoint {
    if setpoint.units % 10 == 0
        and plan_at(plant, wet_bulb, :with_chillers, setpoint) is some(held) {
      result is some(advice)
        and advice.best.total_power(plant, wet_bulb) <= held.total_power(plant, wet_bulb)
    }
  }

  chilled = best_plan(plant, wet_bulb, :with_chillers)
  alone = best_plan(plant, wet_bulb, :towers_alone)
    else return Advice { best: try chilled, can_cool_alone: false }
  Advice { best: alone.unless_beaten_by(chilled, plant, wet_bulb), can_cool_alone: true }
}

// How a plant that's held at one setpoint would run, in weather whose best plan has chillers. If it
// can't hold that setpoint, it drifts to the nearest tenth that it can, and the warmer of two.
pub fn fixed_plan(plant: Plant, wet_bulb: Celsius, best: Plan, fixed: Setpoint) -> Plan {
  proved require advise(plant, wet_bulb)?.best == best and best.chillers is not none

  claim result.works(plant, wet_bulb) and result.chillers is not none
  claim result == best or result.is_in_tenths()

  // No rival with chillers is at a nearer tenth, and none does better at the same one.
  claim every rival: Plan {
    if rival.chillers is not none and rival.is_in_tenths() and rival.is_rival(plant, wet_bulb) {
      result.is_in_tenths()
        and if rival.setpoint == result.setpoint {
          result.matches_or_beats(rival, plant, wet_bulb)
        } else {
          result.drifts_less_than(rival, fixed)
        }
    }
  }

  // Nobody is advised to use more power than they do already.
  claim result.total_power(plant, wet_bulb) >= best.total_power(plant, wet_bulb)

  // However far it drifts, the spare is idle, and the water is neither impossible nor too cold.
  claim plant.bank.towers.cells - result.towers.cells >= plant.bank.towers.spare_cells
  claim result.setpoint > wet_bulb and result.setpoint >= plant.bank.towers.min_water_c

  nearest_plan(plant, wet_bulb, :with_chillers, fixed, tenth) else best
}

// The plan at the multiple of the step that's nearest to the best plan's setpoint, and the warmer
// of two. The best plan is often at one of the plant's limits, so multiples that don't work are
// passed over. If none works, the load still has to be met, so the best plan is kept.
pub fn rounded_plan(plant: Plant, wet_bulb: Celsius, best: Plan, step: Step) -> Plan {
  proved require advise(plant, wet_bulb)?.best == best

  claim result.works(plant, wet_bulb) and result.mode() == best.mode()
  claim result.is_on_step(step) or result == best

  // With the chillers as they are, no rival is at a nearer multiple, and none does better at the
  // same one.
  claim every rival: Plan {
    if rival.mode() == best.mode() and rival.is_on_step(step) and rival.is_rival(plant, wet_bulb) {
      result.is_on_step(step)
        and if rival.setpoint == result.setpoint {
          result.matches_or_beats(rival, plant, wet_bulb)
        } else {
          result.drifts_less_than(rival, best.setpoint)
        }
    }
  }

  // Rounding never takes the spare, makes the water impossible or too cold, or leaves the building
  // short of cooling.
  claim plant.bank.towers.cells - result.towers.cells >= plant.bank.towers.spare_cells
  claim result.setpoint > wet_bulb and result.setpoint >= plant.bank.towers.min_water_c
  claim if result.chillers is none { plant.is_cooled_by(result.setpoint) }

  mode: Mode = if best.chillers is none { :towers_alone } else { :with_chillers }
  nearest_plan(plant, wet_bulb, mode, best.setpoint, step) else best
}

// The highest wet bulb at which the towers can cool the building alone, or none if they never can.
pub fn towers_alone_limit(plant: Plant) -> Celsius? {
  // The towers suffice at the limit, and nothing just above it was missed. That they suffice at
  // every lower wet bulb too, and at no higher one, is only tested.
  claim if result is some(limit) { towers_suffice(plant, limit) }
  claim if result is some(limit) and limit < air.highest_wet_bulb {
    every rival: Plan {
      if rival.chillers is none { not rival.is_rival(plant, limit + 0.01) }
    }
  }

  claim if result is none {
    every rival: Plan {
      if rival.chillers is none { not rival.is_rival(plant, air.lowest_wet_bulb) }
    }
  }

  span = air.highest_wet_bulb - air.lowest_wet_bulb
  fall = try bisect.lowest_passing(0, span.units, trial => {
    best_plan(plant, air.highest_wet_bulb - Celsius.units(trial), :towers_alone) is not none
  })

  air.highest_wet_bulb - Celsius.units(fall)
}

// Setpoints go in tenths of a degree. But the plant's limits can leave only a few hundredths that
// work, so those are tried before giving up.
fn best_plan(plant: Plant, wet_bulb: Celsius, mode: Mode) -> Plan? {
  claim if result is some(best) { best.works(plant, wet_bulb) and best.mode() == mode }
  claim every rival: Plan {
    if rival.mode() == mode and rival.is_rival(plant, wet_bulb) {
      result is some(best)
        and (best.matches_or_beats(rival, plant, wet_bulb) or not rival.is_in_tenths())
    }
  }

  best_in_steps(plant, wet_bulb, mode, tenth) else best_in_steps(plant, wet_bulb, mode, hundredth)
}

fn is_multiple(setpoint: Setpoint, step: Step) -> Bool { setpoint % step == 0 }

// Returns none if the temperature is out of range, or between two steps.
fn setpoint_on_step(temperature: Celsius, step: Step) -> Setpoint? {
  setpoint = try Setpoint.of(temperature)
  if is_multiple(setpoint, step) { setpoint } else { none }
}

// Total power jumps wherever a cell or a chiller starts, so it can have several dips, and every
// step is tried. Of two that tie, the warmer wins.
fn best_in_steps(plant: Plant, wet_bulb: Celsius, mode: Mode, step: Step) -> Plan? {
  claim if result is some(best) { best.works(plant, wet_bulb) and best.mode() == mode }
  claim every rival: Plan {
    if is_multiple(rival.setpoint, step)
        and rival.mode() == mode
        and rival.is_rival(plant, wet_bulb) {
      result is some(best) and best.matches_or_beats(rival, plant, wet_bulb)
    }
  }

  // Nor does the plan for any one step do better, even if it isn't a rival. A fixed plan is such a
  // one.
  claim every setpoint: Setpoint {
    if is_multiple(setpoint, step) and plan_at(plant, wet_bulb, mode, setpoint) is some(other) {
      result is some(best)
        and best.total_power(plant, wet_bulb) <= other.total_power(plant, wet_bulb)
    }
  }

  var best: Plan? = none
  var next: Celsius = step
  while next <= highest_setpoint {
    invariant next >= step and next % step == 0

    invariant every tried: Setpoint {
      if tried < next
          and is_multiple(tried, step)
          and plan_at(plant, wet_bulb, mode, tried) is some(other) {
        best is some(plan)
          and plan.total_power(plant, wet_bulb) <= other.total_power(plant, wet_bulb)
      }
    }

    invariant every rival: Plan {
      if rival.setpoint < next
          and is_multiple(rival.setpoint, step)
          and rival.mode() == mode
          and rival.is_rival(plant, wet_bulb) {
        best is some(plan) and plan.matches_or_beats(rival, plant, wet_bulb)
      }
    }

    setpoint: Setpoint = next
    next += step

    plan = plan_at(plant, wet_bulb, mode, setpoint, to_beat: best) else continue
    best = plan.unless_beaten_by(best, plant, wet_bulb)
  }

  best
}

// The plan at the step that's nearest to the target, of those that work, and the warmer of two.
fn nearest_plan(
  plant: Plant,
  wet_bulb: Celsius,
  mode: Mode,
  target: Setpoint,
  step: Step,
) -> Plan? {
  for drift in 0..highest_setpoint.units {
    invariant every rival: Plan {
      if is_multiple(rival.setpoint, step)
          and rival.mode() == mode
          and rival.is_rival(plant, wet_bulb) {
        (rival.setpoint.units - target.units).abs() >= drift
      }
    }

    if setpoint_on_step(target + Celsius.units(drift), step) is some(warmer)
        and plan_at(plant, wet_bulb, mode, warmer) is some(plan) {
      return plan
    }

    if setpoint_on_step(target - Celsius.units(drift), step) is some(colder)
        and plan_at(plant, wet_bulb, mode, colder) is some(plan) {
      return plan
    }
  }

  none
}

// The fans take longest to work out, so this gives up if the chillers alone lose to `to_beat`.
fn plan_at(
  plant: Plant,
  wet_bulb: Celsius,
  mode: Mode,
  setpoint: Setpoint,
  to_beat: Plan? = none,
) -> Plan? {
  claim if result is some(plan) { plan.works(plant, wet_bulb) and plan.mode() == mode }
  claim every rival: Plan {
    if rival.setpoint == setpoint and rival.mode() == mode and rival.is_rival(plant, wet_bulb) {
      (result else to_beat) is some(plan) and plan.matches_or_beats(rival, plant, wet_bulb)
    }
  }

  chillers: Stage? = match mode {
    :towers_alone => if plant.exchanger_takes_load(setpoint) { none } else { return none }
    :with_chillers => try plant.chillers.best_stage(plant.load_kw, setpoint)
  }

  if chillers is some(stage)
      and to_beat is some(other)
      and stage.power > other.total_power(plant, wet_bulb) {
    return none
  }

  duty = tower_duty(plant, setpoint, chillers)

  // A rival's chillers draw the same power, so it has the same duty. Only its fans could do better.
  prove every rival: Plan {
    if rival.setpoint == setpoint and rival.mode() == mode and rival.is_rival(plant, wet_bulb) {
      rival.chillers?.power == chillers?.power
        and plant.bank.surely_meets(duty, wet_bulb, rival.towers)
    }
  }

  towers = try plant.bank.best_setting(duty, wet_bulb)

  Plan { setpoint, chillers, towers }
}

fn Plan.unless_beaten_by(self, other: Plan?, plant: Plant, wet_bulb: Celsius) -> Plan {
  plan = other else return self
  if plan.total_power(plant, wet_bulb) < @total_power(plant, wet_bulb) { plan } else { self }
}

// The chillers' power ends up in the water, along with the building's heat.
fn tower_duty(plant: Plant, setpoint: Setpoint, chillers: Stage?) -> Duty {
  var heat_kw: F64 = plant.load_kw
  if chillers is some(stage) { heat_kw += units.kilowatts(stage.power) }
  Duty { heat_kw, cold_water: setpoint }
}
