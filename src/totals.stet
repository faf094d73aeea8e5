// Adds up the hours, energy and water of many kinds of weather.
import ./units { Hours, Kilowatts }
import ./weather { RowHours }

pub type Totals {
  pub readonly hours_met: Hours = 0,
  pub readonly hours_not_met: Hours = 0,
  pub readonly hours_towers_alone: Hours = 0,
  pub readonly best: Consumption = Consumption {},
  pub readonly fixed: Consumption = Consumption {},
}

// How fast a plan uses energy and water. Makeup is in m³/h.
pub data Rates { fans: Kilowatts, chillers: Kilowatts, makeup: F64 }

// What plans have used in all, unrounded. Makeup is in m³.
pub data Consumption { fans: Energy = 0, chillers: Energy = 0, makeup: F64 = 0.0 }

// Watts times hundredths of an hour. One row of the largest plant's would overflow an Int.
pub type Energy = i128
pub const energy_per_kwh = 100_000

pub fn Totals.new() -> Totals { Totals {} }

// Both sides are added at once, so that they always cover the same hours.
pub fn Totals.add_met(
  edit self,
  hours: RowHours,
  best: Rates,
  fixed: Rates,
  is_towers_alone: Bool,
) {
  @hours_met += hours
  if is_towers_alone { @hours_towers_alone += hours }
  @best.add(best, hours)
  @fixed.add(fixed, hours)
}

pub fn Totals.add_not_met(edit self, hours: RowHours) { @hours_not_met += hours }

pub spec fn Totals.loses_no_energy(self) -> Bool {
  @fixed.fans + @fixed.chillers >= @best.fans + @best.chillers
}

// It may be negative for fans, chillers or water.
pub fn Totals.saved(self) -> Consumption {
  proved require @loses_no_energy()

  claim result.energy() >= 0
  claim result.energy() == (@fixed.fans + @fixed.chillers) - (@best.fans + @best.chillers)

  Consumption {
    fans: @fixed.fans - @best.fans,
    chillers: @fixed.chillers - @best.chillers,
    makeup: @fixed.makeup - @best.makeup,
  }
}

pub fn Consumption.energy(self) -> Energy { @fans + @chillers }

fn Consumption.add(edit self, rates: Rates, hours: RowHours) {
  @fans += i128(rates.fans.units) * hours.units
  @chillers += i128(rates.chillers.units) * hours.units
  @makeup += rates.makeup * F64(hours)
}
