// Plans for each kind of weather.
import parallel
import ./air { Air }
import ./plan { Advice, ControllerStep, FixedSetpoint, Plan }
import ./plant { Plant }
import ./totals { Energy, Rates, Totals }
import ./tower { WaterUse }
import ./units { Celsius }
import ./weather { Weather, WeatherFile }

pub type Report {
  pub readonly plant: Plant,
  pub readonly rows: List<Row>,
  pub readonly has_loads: Bool,
  pub readonly has_hours: Bool,
  pub readonly fixed: FixedSetpoint?,
  pub readonly step: ControllerStep?,
}
  // So all that's proved of `advise` holds for each row, at the wet bulb and load that it shows.
  claim every row in @rows {
    row.answer?.advice == plan.advise(row.loaded(@plant), row.wet_bulb)
  }

  // The same goes for `rounded_plan`, in each row that's met. With no step, the best plan is shown.
  claim every row in @rows {
    if row.answer is some(answer) {
      if @step is some(step) {
        rounded = plan.rounded_plan(row.loaded(@plant), row.wet_bulb, answer.advice.best, step)
        if answer.stays_fixed {
          answer.fixed?.plan == answer.shown.plan
            and answer.advice.best.chillers is not none
            and answer.shown.plan.total_power(@plant, row.wet_bulb)
              < rounded.total_power(@plant, row.wet_bulb)
        } else {
          answer.shown.plan == rounded
        }
      } else {
        answer.shown.plan == answer.advice.best and not answer.stays_fixed
      }
    }
  }

  // And for `fixed_plan`, except that a row with the chillers off has one plan on both sides.
  claim every row in @rows {
    if row.answer is some(answer) {
      answer.fixed?.plan == @fixed.map(setpoint => {
        if answer.advice.best.chillers is none {
          answer.shown.plan
        } else {
          plan.fixed_plan(row.loaded(@plant), row.wet_bulb, answer.advice.best, setpoint)
        }
      })
    }
  }

  // No fixed plan uses less power than the best. One that's rounded is on both sides, as above.
  claim every row in @rows {
    if row.answer is some(answer)
        and answer.fixed is some(fixed)
        and (answer.shown.plan == answer.advice.best or answer.advice.best.chillers is not none) {
      fixed.plan.total_power(@plant, row.wet_bulb)
        >= answer.advice.best.total_power(@plant, row.wet_bulb)
    }
  }

  // A bypass is called for just when the plan that's shown needs one, at its row's own load.
  claim every row in @rows {
    if row.answer?.shown is some(shown) {
      duty = shown.plan.required_duty(row.loaded(@plant))
      shown.needs_bypass == @plant.bank.needs_bypass(duty, row.wet_bulb, shown.plan.towers)
    }
  }

  // Nobody is advised to use more energy than they do already.
  claim @rows.sum(row => row.saving(@plant)) >= 0

pub data Row {
  weather: Weather,
  wet_bulb: Celsius,
  answer: Answer?,  // none if the plant can't meet its load
}

pub data Answer {
  advice: Advice,
  shown: Outcome,             // the best plan, or the one that a step puts in its place
  fixed: Outcome?,            // none if there's no fixed setpoint to compare with
  stays_fixed: Bool = false,  // whether the fixed plan is shown in place of the rounded one
}

pub data Outcome { plan: Plan, water: WaterUse, needs_bypass: Bool }

pub fn Report.new(
  plant: Plant,
  file: WeatherFile,
  fixed: FixedSetpoint? = none,
  step: ControllerStep? = none,
) -> Report {
  claim identical(result.plant, plant) and result.rows.size == file.rows.size
  claim result.fixed == fixed and result.step == step
  claim every at, weather in file.rows {
    inlet = Air(weather.dry_bulb_c, weather.humidity_percent, plant.bank.pressure)
    identical(result.rows[at].weather, weather) and result.rows[at].wet_bulb == inlet.wet_bulb
  }

  // No row is left fixed unless the rounded plans would lose in total.
  claim if file.rows.sum(weather => Row(plant, weather, fixed, step).saving(plant)) >= 0 {
    every row in result.rows { row.answer?.stays_fixed != true }
  }

  var rows = parallel.map(file.rows, weather => Row(plant, weather, fixed, step))
  prove rows.sum(row => row.saving(plant))
    == file.rows.sum(weather => Row(plant, weather, fixed, step).saving(plant))

  // A rounded plan may lose to its row's fixed plan, so long as the other rows make up for it.
  if rows.sum(row => row.saving(plant)) < 0 { rows = rows.map(row => row.without_loss(plant)) }

  Report { plant, rows, has_loads: file.has_loads, has_hours: file.has_hours, fixed, step }
}

pub fn Report.shortfalls(self) -> Size { @rows.count(row => row.answer is none) }

// With no fixed setpoint, the plan that's shown is on both sides.
pub fn Report.totals(self) -> Totals {
  // Every hour is counted exactly once.
  claim result.hours_met.units + result.hours_not_met.units
    == @rows.sum(row => row.weather.hours.units)
  claim result.hours_not_met.units
    == @rows.sum(row => if row.answer is none { row.weather.hours.units } else { 0 })

  // Both sides have the energy of the same hours.
  claim result.best.energy() == @rows.sum(row => row.energy(@plant, row.answer?.shown.plan))
  claim if @fixed is not none {
    result.fixed.energy() == @rows.sum(row => row.energy(@plant, row.answer?.fixed?.plan))
  }

  // The saving in total energy is never negative.
  claim result.loses_no_energy()

  var sums = Totals()
  for at, row in @rows {
    invariant sums.hours_met.units + sums.hours_not_met.units
      == @rows[..at].sum(done => done.weather.hours.units)
    invariant sums.best.energy()
      == @rows[..at].sum(done => done.energy(@plant, done.answer?.shown.plan))
    invariant sums.fixed.energy() - sums.best.energy()
      == @rows[..at].sum(done => done.saving(@plant))
    invariant if @fixed is not none {
      sums.fixed.energy() == @rows[..at].sum(done => done.energy(@plant, done.answer?.fixed?.plan))
    }

    if row.answer is some(answer) {
      sums.add_met(
        row.weather.hours,
        best: answer.shown.rates(@plant, row.wet_bulb),
        fixed: (answer.fixed else answer.shown).rates(@plant, row.wet_bulb),
        is_towers_alone: answer.towers_alone() == :yes,
      )
    } else {
      sums.add_not_met(row.weather.hours)
    }
  }

  sums
}

fn Outcome.new(plant: Plant, inlet: Air, chosen: Plan) -> Outcome {
  proved require chosen.works(plant, inlet.wet_bulb)

  duty = chosen.duty(plant)
  Outcome {
    plan: chosen,
    water: plant.bank.water_use(duty, inlet, chosen.towers),
    needs_bypass: plant.bank.needs_bypass(duty, inlet.wet_bulb, chosen.towers),
  }
}

fn Outcome.rates(self, plant: Plant, wet_bulb: Celsius) -> Rates {
  Rates {
    fans: plant.bank.fan_power(@plan.towers, wet_bulb),
    chillers: @plan.chiller_power(),
    makeup: @water.makeup,
  }
}

fn Row.new(
  design: Plant,
  weather: Weather,
  fixed_setpoint: FixedSetpoint?,
  step: ControllerStep?,
) -> Row {
  plant = design.at_load(weather.heat_load_kw)
  inlet = Air(weather.dry_bulb_c, weather.humidity_percent, plant.bank.pressure)
  advice = plan.advise(plant, inlet.wet_bulb)
    else return Row { weather, wet_bulb: inlet.wet_bulb, answer: none }
  var chosen = advice.best
  if step is some(size) {
    chosen = plan.rounded_plan(plant, inlet.wet_bulb, advice.best, size)
  }

  shown = Outcome(plant, inlet, chosen)
  var fixed: Outcome? = none
  if fixed_setpoint is some(setpoint) {
    held = plan.fixed_plan(plant, inlet.wet_bulb, advice.best, setpoint)
    fixed = if held.chillers is none { shown } else { Outcome(plant, inlet, held) }
  }

  Row { weather, wet_bulb: inlet.wet_bulb, answer: Answer { advice, shown, fixed } }
}

// What the plan that's shown saves over the fixed plan. Only rounding can make it negative.
fn Row.saving(self, plant: Plant) -> Energy {
  answer = @answer else return 0
  fixed = answer.fixed else return 0
  power = fixed.plan.total_power(plant, @wet_bulb) - answer.shown.plan.total_power(plant, @wet_bulb)
  i128(power.units) * @weather.hours.units
}

fn Row.without_loss(self, plant: Plant) -> Row {
  if @saving(plant) < 0 and @answer is some(answer) and answer.fixed is some(fixed) {
    Row { ..self, answer: Answer { ..answer, shown: fixed, stays_fixed: true } }
  } else {
    self
  }
}

// The plant at this row's load. It's for the claims, so it doesn't call `at_load`.
spec fn Row.loaded(self, design: Plant) -> Plant {
  if @weather.heat_load_kw is some(load_kw) { Plant { ..design, load_kw } } else { design }
}

// The plan's whole watts times this row's hundredths of an hour, or 0 if there's no plan.
pub spec fn Row.energy(self, plant: Plant, chosen: Plan?) -> Int {
  running = chosen else return 0
  running.total_power(plant, @wet_bulb).units * @weather.hours.units
}

pub type TowersAlone = yes | could | no

pub fn Answer.towers_alone(self) -> TowersAlone {
  if @shown.plan.chillers is none { :yes } else if @advice.can_cool_alone { :could } else { :no }
}

pub fn Answer.has_slowest_fans(self, plant: Plant) -> Bool {
  @shown.plan.towers.fan_speed == plant.bank.towers.min_fan_percent
}

pub fn Answer.is_unrounded(self, step: ControllerStep?) -> Bool {
  step is some(size) and not @shown.plan.is_on_step(size) and not @stays_fixed
}
