// A row for each kind of weather, which together never lose energy to a fixed setpoint.
import parallel
import ./air { Air }
import ./plan { Setpoint, Step }
import ./plant { Plant }
import ./row { Row }
import ./weather { WeatherFile }

pub type Report {
  pub readonly plant: Plant,
  pub readonly rows: List<Row>,
  pub readonly has_loads: Bool,
  pub readonly has_hours: Bool,
  pub readonly fixed: Setpoint?,
  pub readonly step: Step?,
}
  // So all that's proved of `advise` holds for each row, at the wet bulb and load that it shows.
  claim every row in @rows {
    row.answer?.advice == plan.advise(row.loaded(@plant), row.wet_bulb)
  }

  // The same goes for `rounded_plan`, in each row that's met. With no step, the best plan is shown.
  claim every row in @rows {
    if row.answer is some(answer) {
      if @step is some(step) {
        rounded = plan.rounded_plan(row.loaded(@plant), row.wet_bulb, answer.advice.best, step)
        if answer.stays_fixed {
          answer.fixed?.plan == answer.shown.plan
            and answer.advice.best.chillers is not none
            and answer.shown.plan.total_power(@plant, row.wet_bulb)
              < rounded.total_power(@plant, row.wet_bulb)
        } else {
          answer.shown.plan == rounded
        }
      } else {
        answer.shown.plan == answer.advice.best and not answer.stays_fixed
      }
    }
  }

  // And for `fixed_plan`, except that a row with the chillers off has one plan on both sides.
  claim every row in @rows {
    if row.answer is some(answer) {
      answer.fixed?.plan == @fixed.map(setpoint => {
        if answer.advice.best.chillers is none {
          answer.shown.plan
        } else {
          plan.fixed_plan(row.loaded(@plant), row.wet_bulb, answer.advice.best, setpoint)
        }
      })
    }
  }

  // No fixed plan uses less power than the best. One that's rounded is on both sides, as above.
  claim every row in @rows {
    if row.answer is some(answer)
        and answer.fixed is some(fixed)
        and (answer.shown.plan == answer.advice.best or answer.advice.best.chillers is not none) {
      fixed.plan.total_power(@plant, row.wet_bulb)
        >= answer.advice.best.total_power(@plant, row.wet_bulb)
    }
  }

  // A bypass is called for just when the plan that's shown needs one, at its row's own load.
  claim every row in @rows {
    if row.answer?.shown is some(shown) {
      duty = shown.plan.required_duty(row.loaded(@plant))
      shown.needs_bypass == @plant.bank.needs_bypass(duty, row.wet_bulb, shown.plan.towers)
    }
  }

  // Nobody is advised to use more energy than they do already.
  claim @rows.sum(row => row.saving(@plant)) >= 0

pub fn Report.new(
  plant: Plant,
  file: WeatherFile,
  fixed: Setpoint? = none,
  step: Step? = none,
) -> Report {
  claim identical(result.plant, plant) and result.rows.size == file.rows.size
  claim result.fixed == fixed and result.step == step
  claim every at, weather in file.rows {
    inlet = Air(weather.dry_bulb_c, weather.humidity_percent, plant.bank.pressure)
    identical(result.rows[at].weather, weather) and result.rows[at].wet_bulb == inlet.wet_bulb
  }

  // No row is left fixed unless the rounded plans would lose in total.
  claim if file.rows.sum(weather => Row(plant, weather, fixed, step).saving(plant)) >= 0 {
    every row in result.rows { row.answer?.stays_fixed != true }
  }

  var rows = parallel.map(file.rows, weather => Row(plant, weather, fixed, step))
  prove rows.sum(row => row.saving(plant))
    == file.rows.sum(weather => Row(plant, weather, fixed, step).saving(plant))

  // A rounded plan may lose to its row's fixed plan, so long as the other rows make up for it.
  if rows.sum(row => row.saving(plant)) < 0 { rows = rows.map(row => row.without_loss(plant)) }

  Report { plant, rows, has_loads: file.has_loads, has_hours: file.has_hours, fixed, step }
}

pub fn Report.shortfalls(self) -> Size { @rows.count(row => row.answer is none) }
