// Adds up the hours, energy and water of many kinds of weather.
import ./units { Hours, Kilowatts }
import ./weather { RowHours }

pub type Totals {
  pub readonly hours_met: Hours = 0,
  pub readonly hours_not_met: Hours = 0,
  pub readonly hours_towers_alone: Hours = 0,
  pub readonly best: Consumption = Consumption {},
}

// How fast a plan uses energy and water. Makeup is in m³/h.
pub data Rates { fans: Kilowatts, chillers: Kilowatts, makeup: F64 }

// What plans have used in all, unrounded. Makeup is in m³.
pub data Consumption { fans: Energy = 0, chillers: Energy = 0, makeup: F64 = 0.0 }

// Watts times hundredths of an hour. One row of the largest plant's would overflow an Int.
pub type Energy = i128
const energy_per_kwh = 100_000

pub fn Totals.new() -> Totals { Totals {} }

pub fn Totals.add_met(edit self, hours: RowHours, best: Rates, is_towers_alone: Bool) {
  @hours_met += hours
  if is_towers_alone { @hours_towers_alone += hours }
  @best.add(best, hours)
}

pub fn Totals.add_not_met(edit self, hours: RowHours) { @hours_not_met += hours }

// The cells of a table, with its headings.
pub fn Totals.lines(self) -> List<List<Text>> {
  [
    ["Totals", "Best"],
    ["Hours met", "{@hours_met}"],
    ["Hours not met", "{@hours_not_met}"],
    ["Hours towers alone", "{@hours_towers_alone}"],
    ["Fans kWh", energy_cell(@best.fans)],
    ["Chillers kWh", energy_cell(@best.chillers)],
    ["Total kWh", energy_cell(@best.energy())],
    ["Makeup m³", water_cell(@best.makeup)],
  ]
}

pub fn Consumption.energy(self) -> Energy { @fans + @chillers }

fn Consumption.add(edit self, rates: Rates, hours: RowHours) {
  @fans += i128(rates.fans.units) * hours.units
  @chillers += i128(rates.chillers.units) * hours.units
  @makeup += rates.makeup * F64(hours)
}

fn energy_cell(energy: Energy) -> Text {
  kwh = energy.div_round(energy_per_kwh, :half_up) else never
  kwh.text()
}

fn water_cell(volume: F64) -> Text { volume.to_fixed(1) }
