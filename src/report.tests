import ./air { Elevation }
import ./layout
import ./printout { Printout }
import ./samples
import ./tower { Bank, FanSpeed, FillExponent, Rating, Towers }
import ./units { Amount }
import ./weather { Weather }

type Load = Int where 1 <= it <= 7000
type Spares = Int where 0 <= it <= 3

fn printed_row(plant: Plant, weather: Weather) -> printout.Row {
  Printout(layout.text(Report(plant, WeatherFile { rows: [weather] }))).rows[0]
}

// Checks the spec's rules on the text of a row.
fn expect_sound_row(plant: Plant, weather: Weather) {
  row = printed_row(plant, weather)
  if not row.is_met() { return }

  towers = plant.bank.towers
  expect 1 <= row.count(:cells) <= towers.cells - towers.spare_cells
  expect row.number(:setpoint) > row.number(:wet_bulb)
  expect row.has_chillers() == (row.number(:setpoint) > 12.5)
  expect row.has_chillers() == (row.cell(:alone) != "yes")
  expect 0.0 <= row.number(:evaporation) <= row.number(:makeup) < F64.infinity()
}

test "what's printed keeps the rules, in any weather and at any load" (
  weather: Weather,
  elevation: Elevation,
  load: Load,
  spare_cells: Spares,
) {
  bank = Bank(Towers { ..samples.towers, cells: 6, spare_cells }, air.pressure_at(elevation))
  expect_sound_row(Plant { ..samples.plant_with(F64(load)), bank }, weather)
}

test "what's printed keeps the rules, however odd the towers" (
  weather: Weather,
  load_kw: Amount,
  extra_air: Amount,
  fan_kw: Amount,
  min_fan_percent: FanSpeed,
  fill_exponent: FillExponent,
) {
  cell_rating = Rating { ..samples.cell_rating, air_m3_s: 30.0 + extra_air / 2.0, fan_kw }
  towers = Towers { ..samples.towers, cell_rating, min_fan_percent, fill_exponent }
  expect_sound_row(samples.plant_with(load_kw, towers), weather)
}

test "air that's just below freezing isn't shown as minus zero" {
  plant = samples.plant_with()
  weather = Weather { name: none, dry_bulb_c: -0.01, humidity_percent: 100.0 }
  expect printed_row(plant, weather).cell(:air) == "0.0"
}

test "next to no water use isn't shown as minus zero" {
  cell_rating = Rating { ..samples.cell_rating, water_l_s: 1e9, air_m3_s: 1e9 }
  towers = Towers { ..samples.towers, water_l_s: 1e9, cell_rating, drift_percent: 0.0 }
  plant = samples.plant_with(0.001, towers)
  weather = Weather { name: none, dry_bulb_c: F64(each(-70..10)), humidity_percent: 100.0 }
  row = printed_row(plant, weather)
  expect row.cell(:evaporation) == "0.00" and row.cell(:makeup) == "0.00"
}

test "a row that's marked for a bypass keeps the rules too" {
  plant = samples.plant_with(1.0, Towers { ..samples.towers, min_fan_percent: 100 })
  weather = Weather { name: none, dry_bulb_c: -70.0, humidity_percent: 0.0 }
  expect printed_row(plant, weather).cell(:setpoint) == "!12.5"
  expect_sound_row(plant, weather)
}
