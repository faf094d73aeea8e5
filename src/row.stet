// Chooses the plans for one kind of weather: the one that's shown, and the fixed one.
import ./air { Air }
import ./plan { Advice, Plan, Setpoint, Step }
import ./plant { Plant }
import ./tower { WaterUse }
import ./units { Celsius, Energy }
import ./weather { Weather }

pub data Row {
  weather: Weather,
  wet_bulb: Celsius,
  answer: Answer?,  // none if the plant can't meet its load
}

pub data Answer {
  advice: Advice,
  shown: Outcome,             // the best plan, or the one that a step puts in its place
  fixed: Outcome?,            // none if there's no fixed setpoint to compare with
  stays_fixed: Bool = false,  // whether the fixed plan is shown in place of the rounded one
}

pub data Outcome { plan: Plan, water: WaterUse, needs_bypass: Bool }

pub type TowersAlone = yes | could | no

pub fn Row.new(design: Plant, weather: Weather, fixed_setpoint: Setpoint?, step: Step?) -> Row {
  plant = design.at_load(weather.heat_load_kw)
  inlet = Air(weather.dry_bulb_c, weather.humidity_percent, plant.bank.pressure)
  advice = plan.advise(plant, inlet.wet_bulb)
    else return Row { weather, wet_bulb: inlet.wet_bulb, answer: none }
  var chosen = advice.best
  if step is some(size) {
    chosen = plan.rounded_plan(plant, inlet.wet_bulb, advice.best, size)
  }

  shown = Outcome(plant, inlet, chosen)
  var fixed: Outcome? = none
  if fixed_setpoint is some(setpoint) {
    // A fixed setpoint is only held while chillers run, and deserves no credit or blame for the
    // exchanger. So with them off, the plan that's shown is on both sides, even if it's rounded.
    fixed = if advice.best.chillers is none {
      shown
    } else {
      Outcome(plant, inlet, plan.fixed_plan(plant, inlet.wet_bulb, advice.best, setpoint))
    }
  }

  Row { weather, wet_bulb: inlet.wet_bulb, answer: Answer { advice, shown, fixed } }
}

// What the plan that's shown saves over the fixed plan. Only rounding can make it negative.
pub fn Row.saving(self, plant: Plant) -> Energy {
  answer = @answer else return 0
  fixed = answer.fixed else return 0
  power = fixed.plan.total_power(plant, @wet_bulb) - answer.shown.plan.total_power(plant, @wet_bulb)
  i128(power.units) * @weather.hours.units
}

// Shows the fixed plan in place of a rounded one that loses to it.
pub fn Row.without_loss(self, plant: Plant) -> Row {
  if @saving(plant) < 0 and @answer is some(answer) and answer.fixed is some(fixed) {
    Row { ..self, answer: Answer { ..answer, shown: fixed, stays_fixed: true } }
  } else {
    self
  }
}

// The plant at this row's load. It's for the claims, so it doesn't call `at_load`.
pub spec fn Row.loaded(self, design: Plant) -> Plant {
  if @weather.heat_load_kw is some(load_kw) { Plant { ..design, load_kw } } else { design }
}

// The plan's whole watts times this row's hundredths of an hour, or 0 if there's no plan.
pub spec fn Row.energy(self, plant: Plant, chosen: Plan?) -> Int {
  running = chosen else return 0
  running.total_power(plant, @wet_bulb).units * @weather.hours.units
}

pub fn Answer.towers_alone(self) -> TowersAlone {
  if @shown.plan.chillers is none { :yes } else if @advice.can_cool_alone { :could } else { :no }
}

pub fn Answer.has_slowest_fans(self, plant: Plant) -> Bool {
  @shown.plan.towers.fan_speed == plant.bank.towers.min_fan_percent
}

pub fn Answer.is_unrounded(self, step: Step?) -> Bool {
  step is some(size) and not @shown.plan.is_on_step(size) and not @stays_fixed
}

fn Outcome.new(plant: Plant, inlet: Air, chosen: Plan) -> Outcome {
  proved require chosen.works(plant, inlet.wet_bulb)

  duty = chosen.duty(plant)
  Outcome {
    plan: chosen,
    water: plant.bank.water_use(duty, inlet, chosen.towers),
    needs_bypass: plant.bank.needs_bypass(duty, inlet.wet_bulb, chosen.towers),
  }
}
