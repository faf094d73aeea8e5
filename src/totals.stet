// Adds up the hours, energy and water of a report's rows.
import ./plant { Plant }
import ./report { Report }
import ./row { Outcome }
import ./units { Celsius, Energy, Hours, Kilowatts }
import ./weather { RowHours }

// `shown` adds up the plans that the rows show, which with a step needn't be the best.
pub type Totals {
  pub readonly hours_met: Hours = 0,
  pub readonly hours_not_met: Hours = 0,
  pub readonly hours_towers_alone: Hours = 0,
  pub readonly shown: Consumption = Consumption {},
  pub readonly fixed: Consumption = Consumption {},
}

// How fast a plan uses energy and water. Makeup is in m³/h.
pub data Rates { fans: Kilowatts, chillers: Kilowatts, makeup: F64 }

// What plans have used in all, unrounded. Makeup is in m³.
pub data Consumption { fans: Energy = 0, chillers: Energy = 0, makeup: F64 = 0.0 }

pub fn Totals.new() -> Totals { Totals {} }

// With no fixed setpoint, the plan that's shown is on both sides.
pub fn Totals.of(report: Report) -> Totals {
  // Every hour is counted exactly once.
  claim result.hours_met.units + result.hours_not_met.units
    == report.rows.sum(row => row.weather.hours.units)
  claim result.hours_not_met.units
    == report.rows.sum(row => if row.answer is none { row.weather.hours.units } else { 0 })

  // Both sides have the energy of the same hours.
  claim result.shown.energy()
    == report.rows.sum(row => row.energy(report.plant, row.answer?.shown.plan))
  claim if report.fixed is not none {
    result.fixed.energy()
      == report.rows.sum(row => row.energy(report.plant, row.answer?.fixed?.plan))
  }

  // The saving in total energy is never negative.
  claim result.loses_no_energy()

  var sums = Totals()
  for at, row in report.rows {
    invariant sums.hours_met.units + sums.hours_not_met.units
      == report.rows[..at].sum(done => done.weather.hours.units)
    invariant sums.shown.energy()
      == report.rows[..at].sum(done => done.energy(report.plant, done.answer?.shown.plan))
    invariant sums.fixed.energy() - sums.shown.energy()
      == report.rows[..at].sum(done => done.saving(report.plant))
    invariant if report.fixed is not none {
      sums.fixed.energy()
        == report.rows[..at].sum(done => done.energy(report.plant, done.answer?.fixed?.plan))
    }

    if row.answer is some(answer) {
      sums.add_met(
        row.weather.hours,
        shown: rates_of(answer.shown, report.plant, row.wet_bulb),
        fixed: rates_of(answer.fixed else answer.shown, report.plant, row.wet_bulb),
        is_towers_alone: answer.towers_alone() == :yes,
      )
    } else {
      sums.add_not_met(row.weather.hours)
    }
  }

  sums
}

// Both sides are added at once, so that they always cover the same hours.
pub fn Totals.add_met(
  edit self,
  hours: RowHours,
  shown: Rates,
  fixed: Rates,
  is_towers_alone: Bool,
) {
  @hours_met += hours
  if is_towers_alone { @hours_towers_alone += hours }
  @shown.add(shown, hours)
  @fixed.add(fixed, hours)
}

pub fn Totals.add_not_met(edit self, hours: RowHours) { @hours_not_met += hours }

pub spec fn Totals.loses_no_energy(self) -> Bool {
  @fixed.fans + @fixed.chillers >= @shown.fans + @shown.chillers
}

// It may be negative for fans, chillers or water.
pub fn Totals.saved(self) -> Consumption {
  proved require @loses_no_energy()

  claim result.energy() >= 0
  claim result.energy() == (@fixed.fans + @fixed.chillers) - (@shown.fans + @shown.chillers)

  Consumption {
    fans: @fixed.fans - @shown.fans,
    chillers: @fixed.chillers - @shown.chillers,
    makeup: @fixed.makeup - @shown.makeup,
  }
}

pub fn Consumption.energy(self) -> Energy { @fans + @chillers }

fn rates_of(outcome: Outcome, plant: Plant, wet_bulb: Celsius) -> Rates {
  Rates {
    fans: plant.bank.fan_power(outcome.plan.towers, wet_bulb),
    chillers: outcome.plan.chiller_power(),
    makeup: outcome.water.makeup,
  }
}

fn Consumption.add(edit self, rates: Rates, hours: RowHours) {
  @fans += i128(rates.fans.units) * hours.units
  @chillers += i128(rates.chillers.units) * hours.units
  @makeup += rates.makeup * F64(hours)
}
