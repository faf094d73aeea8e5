// Reads the printed report as a technician would, and asks the plain model whether it's true.
import random
import ./chiller { Chillers, Curve }
import ./generated
import ./layout
import ./model { Choice, Model }
import ./plan { Setpoint, Step }
import ./plant { Exchanger, Plant }
import ./printout { Printout, Row }
import ./report { Report }
import ./samples
import ./tower { Bank, Percent, Rating, Towers }
import ./units { Celsius, Hours }
import ./weather { Weather, WeatherFile }

// The model has other formulas, so the two only agree to within 0.3% of the air flow.
const more_air = 1.003
const less_air = 0.997

const example = Model {
  load_kw: 4000.0,
  pressure: 101.325,
  towers: samples.towers,
  chillers: samples.chillers,
  exchanger: samples.exchanger,
}

fn plant_of(plain: Model) -> Plant {
  bank = Bank(plain.towers, plain.pressure)
  Plant { load_kw: plain.load_kw, bank, chillers: plain.chillers, exchanger: plain.exchanger }
}

fn printout_of(report: Report) -> Printout { Printout(layout.text(report, shows_totals: true)) }

fn best_plans(plain: Model, weathers: [Weather]) -> Printout {
  printout_of(Report(plant_of(plain), WeatherFile { rows: weathers }))
}

fn choice_in(row: Row) -> Choice {
  Choice {
    setpoint: row.number(:setpoint),
    cells: row.count(:cells),
    fan_speed: (10.0 * row.number(:fans)).round() / 1000.0,
    run_percent: row.count(:run),
    chillers: if row.has_chillers() { row.count(:chillers) } else { 0 },
  }
}

fn setpoint_of(tenths: Int) -> Setpoint { Celsius.units(10 * tenths) }

fn weather_of(dry_bulb_c: F64, humidity_percent: F64) -> Weather {
  Weather { name: none, dry_bulb_c, humidity_percent }
}

fn expect_true_row(plain: Model, weather: Weather, row: Row) {
  // It's rounded up to 0.01 °C, and the two formulas differ by less than 0.005 °C.
  wet_bulb = row.number(:wet_bulb)
  expect -0.005 < wet_bulb - plain.wet_bulb(weather) < 0.015

  least_kw = plain.least_power(wet_bulb, less_air)
  if not row.is_met() {
    expect least_kw == F64.infinity()
    for chillers in 0..=plain.chillers.count {
      expect not plain.can_meet_load_with(chillers, wet_bulb, less_air)
    }

    return
  }

  expect expect_true_plan(plain, weather, row) <= least_kw + 0.002
}

// Checks that the plan works, and that every column is true of it. Returns its power in kW.
fn expect_true_plan(plain: Model, weather: Weather, row: Row) -> F64 {
  (choice, wet_bulb) = (choice_in(row), row.number(:wet_bulb))
  expect plain.works(choice, wet_bulb, more_air)
  expect choice.setpoint > plain.wet_bulb(weather)

  // Power is printed to 0.1 kW. Before that, each cell's full power and the chillers' power are
  // rounded to the nearest watt, and the fans' total is rounded down to one.
  power_rounding = 0.05 + 0.0005 * F64(choice.cells + 1) + 0.001
  fan_kw = plain.fan_kw(choice, wet_bulb)
  chiller_kw = plain.chiller_kw(choice) else panic("a choice that works is on the curves")

  // The two formulas for vapor give densities that are up to 15 parts in a million apart.
  density_error = 15e-6 * fan_kw
  expect (row.number(:fan_kw) - fan_kw).abs() <= power_rounding + density_error
  expect (row.number(:chiller_kw) - chiller_kw).abs() <= power_rounding
  expect (row.number(:total_kw) - fan_kw - chiller_kw).abs() <= power_rounding + density_error

  expect_true_water_use(plain, weather, row)

  is_slowest = row.number(:fans) == F64(plain.towers.min_fan_percent.units) / 10.0
  expect row.has_slowest_mark() == is_slowest

  if row.has_bypass_mark() {
    expect plain.needs_bypass(choice, wet_bulb, more_air)
  } else {
    expect not plain.needs_bypass(choice, wet_bulb, less_air)
  }

  expect (row.cell(:alone) == "yes") == (choice.chillers == 0)
  if row.cell(:alone) == "no" {
    expect not plain.can_cool_alone(wet_bulb, less_air)
  } else {
    expect plain.can_cool_alone(wet_bulb, more_air)
  }

  fan_kw + chiller_kw
}

// Both figures have to be within 0.5%, before they're rounded for printing.
fn expect_true_water_use(plain: Model, weather: Weather, row: Row) {
  evaporation = plain.evaporation(choice_in(row), weather, row.number(:wet_bulb), more_air)
  expect (row.number(:evaporation) - evaporation).abs() <= 0.005 * evaporation + 0.005

  cycles = plain.towers.cycles_of_concentration
  drift = 3.6 * plain.towers.water_l_s * plain.towers.drift_percent / 100.0
  makeup = max(evaporation * cycles / (cycles - 1.0), evaporation + drift)
  expect (row.number(:makeup) - makeup).abs() <= 0.005 * makeup + 0.005
}

// Returns the wet bulb up to which the note says that the towers can work alone.
fn expect_true_limit(plain: Model, note: Str) -> F64? {
  rest = note.strip_prefix("The towers can cool the building alone at wet bulbs up to ") else {
    expect note.starts_with("The towers can't cool the building alone")
    expect not plain.can_cool_alone(plain.wet_bulb(weather_of(-70.0, 0.0)), less_air)
    return none
  }

  limit = rest.trim_suffix(" °C.").to_float() else panic("it isn't a number")
  expect plain.can_cool_alone(limit, more_air)
  expect not plain.can_cool_alone(limit + 0.01, less_air)
  limit
}

// Returns the last word of each row, so that a test can show which answers it has reached.
fn expect_true_report(plain: Model, weathers: [Weather]) -> Text {
  printed = best_plans(plain, weathers)
  limit = expect_true_limit(plain, printed.notes[0])
  var verdicts = List<Text>()
  for at, weather in weathers {
    row = printed.rows[at]
    expect_true_row(plain, weather, row)

    verdict = if row.is_met() { row.cell(:alone) } else { row.cell(:setpoint) }
    is_within_limit = limit is some(highest) and row.number(:wet_bulb) <= highest
    expect (verdict is "yes" | "could") == is_within_limit
    verdicts.push(verdict)
  }

  verdicts.join(" ")
}

// Unlike the example's, these are at their best at full load, and take colder water.
const fixed_speed_chillers = Chillers {
  count: 6,
  load_percent: [40.0, 100.0],
  curves: [
    Curve { condenser_water_c: 12.75, capacity_kw: 1000.0, power_kw: [75.0, 125.0] },
    Curve { condenser_water_c: 38.25, capacity_kw: 700.0, power_kw: [95.0, 170.0] },
  ],
}

const warm_exchanger = Exchanger { supply_c: 27, return_c: 40, approach_c: 2.25 }

// The warm end decides.
const narrow_exchanger = Exchanger { supply_c: 20, return_c: 22, approach_c: 1 }

test "the model agrees with the report, from frost to steam" {
  set_time_limit(120s)
  hungry_fans = Towers {
    ..samples.towers,
    cell_rating: Rating { ..samples.cell_rating, fan_kw: 500.0 },
  }

  single_speed = Towers { ..samples.towers, min_fan_percent: 100 }
  (plain, verdicts) = each(
    (example, "yes yes no no no NONE"),
    (Model { ..example, pressure: 65.0 }, "yes yes no no no NONE"),
    (Model { ..example, load_kw: 500.0 }, "yes yes yes no no NONE"),
    (Model { ..example, load_kw: 500.0, towers: single_speed }, "yes yes yes no no NONE"),
    (Model { ..example, towers: single_speed }, "yes yes no no no NONE"),
    (Model { ..example, towers: hungry_fans }, "yes could no no no NONE"),
    (Model { ..example, chillers: fixed_speed_chillers }, "yes yes no no no no"),
    (
      Model { ..example, chillers: Chillers { ..samples.chillers, count: 1 } },
      "yes yes NONE NONE NONE NONE",
    ),
    (
      Model { ..example, chillers: Chillers { ..samples.chillers, count: 2 } },
      "yes yes no no NONE NONE",
    ),
    (Model { ..example, exchanger: warm_exchanger }, "yes yes yes yes no NONE"),
    (Model { ..example, exchanger: narrow_exchanger }, "yes yes no no no NONE"),
    (Model { ..example, exchanger: none }, "no no no no no NONE"),
  )
  weathers = [
    (-25.0, 60.0),
    (2.0, 80.0),
    (15.0, 60.0),
    (38.0, 15.0),
    (34.0, 70.0),
    (35.0, 100.0),
  ].map(((dry_bulb, humidity)) => weather_of(dry_bulb, humidity))
  expect expect_true_report(plain, weathers) == verdicts
}

fn expect_true_generated_report(seed: Int) -> Text {
  var rng = random.new(seed)
  plain = generated.any_plant(edit rng)
  expect_true_report(plain, List.filled_by(3, _ => generated.any_weather(edit rng)))
}

test "the model agrees with the report on any generated plant" (seed: Int) {
  set_time_limit(120s)
  _ = expect_true_generated_report(seed)
}

test "the model agrees on generated plants with a light load and fans that can't go slowly" (
  seed: Int,
) {
  set_time_limit(120s)
  var rng = random.new(seed)
  plain = generated.any_plant(edit rng)
  towers = Towers { ..plain.towers, min_fan_percent: Percent.units(rng.between(500, 1000)) }
  cycling = Model { ..plain, load_kw: plain.load_kw / F64(rng.between(1, 10)), towers }
  _ = expect_true_report(cycling, List.filled_by(3, _ => generated.any_weather(edit rng)))
}

test "generated plants reach every kind of answer" {
  set_time_limit(120s)
  verdicts = List.filled_by(200, seed => expect_true_generated_report(seed)).join(" ")
  for verdict in ["yes", "could", "no", "NONE"] { expect verdicts.count(verdict) >= 5 }
}

test "the two agree where the air leaves the towers all but saturated" {
  _ = expect_true_generated_report(120_000_000)
}

// README.md gives these figures. Merkel's theory has no fog, and that tells in a hard frost.
test "the printed evaporation falls short of Poppe's by a known share" {
  (dry_bulb, humidity, pressure, percent_short) = each(
    (34.0, 70.0, 101.325, 5.0),
    (27.0, 50.0, 101.325, 4.0),
    (40.0, 15.0, 101.325, 3.0),
    (9.0, 30.0, 101.325, 3.0),
    (2.0, 80.0, 101.325, 6.0),
    (27.0, 100.0, 101.325, 7.0),
    (2.0, 100.0, 101.325, 10.0),
    (-15.0, 70.0, 101.325, 18.0),
    (40.0, 15.0, 70.108, 3.0),  // at 3,000 m
    (-15.0, 70.0, 70.108, 16.0),
    (-40.0, 50.0, 70.108, 30.0),
  )
  (plain, weather) = (Model { ..example, pressure }, weather_of(dry_bulb, humidity))
  row = best_plans(plain, [weather]).rows[0]
  share = row.number(:evaporation) / plain.evaporation_by_poppe(choice_in(row), weather)
  expect (100.0 * (1.0 - share) - percent_short).abs() < 1.0
}

type Drift = as_best | held | warmer | colder

fn expect_true_fixed_plan(plain: Model, fixed_tenths: Int, row: Row) -> Drift {
  wet_bulb = row.number(:wet_bulb)
  if row.has_chillers() {
    for at, setpoint in model.by_nearness(fixed_tenths) {
      most_kw = plain.least_power_at(setpoint, wet_bulb, less_air)
      if setpoint != row.number(:fixed_setpoint) {
        expect most_kw == F64.infinity()
        continue
      }

      // Power is printed to 0.1 kW, after up to ten cells and the chillers are rounded to watts.
      least_kw = plain.least_power_at(setpoint, wet_bulb, more_air)
      rounding = 0.0565 + 15e-6 * least_kw
      expect least_kw - rounding <= row.number(:fixed_kw) <= most_kw + rounding
      if at == 0 { return :held }
      return if setpoint > F64(fixed_tenths) / 10.0 { :warmer } else { :colder }
    }
  }

  expect row.number(:fixed_setpoint) == row.number(:setpoint)
  expect row.number(:fixed_kw) == row.number(:total_kw)
  :as_best
}

// Checks each row at its own load, and then the totals against the rows.
fn expect_true_comparison(seed: Int) -> List<Drift> {
  var rng = random.new(seed)
  (design, fixed_tenths) = (generated.any_plant(edit rng), rng.between(100, 400))
  rows = List.filled_by(3, _ => Weather {
    ..generated.any_weather(edit rng),
    heat_load_kw: design.load_kw * F64(rng.between(20, 120)) / 100.0,
    hours: Hours.units(rng.between(0, 300_000)),
  })

  file = WeatherFile { rows, has_loads: true, has_hours: true }
  printed = printout_of(Report(plant_of(design), file, setpoint_of(fixed_tenths)))

  var drifts = List<Drift>(), met: Hours = 0, not_met: Hours = 0, best_kwh = 0.0, fixed_kwh = 0.0
  for at, weather in rows {
    plain = Model { ..design, load_kw: weather.heat_load_kw else panic("every row has a load") }
    row = printed.rows[at]
    expect_true_row(plain, weather, row)
    if not row.is_met() {
      not_met += weather.hours
      continue
    }

    drifts.push(expect_true_fixed_plan(plain, fixed_tenths, row))
    met += weather.hours
    best_kwh += row.number(:total_kw) * F64(weather.hours)
    fixed_kwh += row.number(:fixed_kw) * F64(weather.hours)
  }

  expect printed.total(:hours_met) == "{met}" and printed.total(:hours_not_met) == "{not_met}"

  rounding = 0.05 * F64(met) + 0.5
  expect (printed.total_number(:total_kwh, :best) - best_kwh).abs() <= rounding
  expect (printed.total_number(:total_kwh, :fixed) - fixed_kwh).abs() <= rounding
  expect not printed.total(:total_kwh, :saved).starts_with("-")
  drifts
}

test "the model agrees with the comparison on any generated plant, loads and setpoint" (seed: Int) {
  set_time_limit(120s)
  _ = expect_true_comparison(seed)
}

test "generated comparisons hold their setpoint, and drift both ways" {
  set_time_limit(120s)
  var drifts = List<Drift>()
  for seed in 0..60 { drifts += expect_true_comparison(seed) }
  for kind in Drift.all { expect drifts.count(drift => drift == kind) >= 5 }
}

type Rounding = not_met | nearest | farther | unrounded

fn expect_true_rounded_row(
  plain: Model,
  weather: Weather,
  step: F64,
  best: Row,
  row: Row,
) -> Rounding {
  if not best.is_met() {
    expect not row.is_met()
    return :not_met
  }

  expect row.cell(:alone) == best.cell(:alone)
  power_kw = expect_true_plan(plain, weather, row)
  has_chillers = best.has_chillers()
  for at, setpoint in model.multiples_near(best.number(:setpoint), step) {
    most_kw = plain.least_power_at(setpoint, row.number(:wet_bulb), less_air, has_chillers)
    if setpoint == row.number(:setpoint) {
      expect power_kw <= most_kw + 0.002
      return if at == 0 { :nearest } else { :farther }
    }

    expect most_kw == F64.infinity()
  }

  expect choice_in(row) == choice_in(best)
  :unrounded
}

fn expect_true_rounding(seed: Int, step: Step) -> List<Rounding> {
  var rng = random.new(seed)
  plain = generated.any_plant(edit rng)
  rows = List.filled_by(3, _ => generated.any_weather(edit rng))
  best = best_plans(plain, rows)
  rounded = printout_of(Report(plant_of(plain), WeatherFile { rows }, step: step))

  var roundings = List<Rounding>()
  for at, weather in rows {
    rounding = expect_true_rounded_row(plain, weather, F64(step), best.rows[at], rounded.rows[at])
    roundings.push(rounding)
  }

  expect rounded.notes.any(note => note.starts_with("Not rounded")) == roundings.has(:unrounded)
  roundings
}

test "the model agrees with the rounded plans of any generated plant" (seed: Int) {
  set_time_limit(120s)
  _ = expect_true_rounding(seed, each(0.5, 1))
}

test "generated plants reach every kind of rounding" {
  set_time_limit(120s)
  var roundings = List<Rounding>()
  for seed in 0..200 { roundings += expect_true_rounding(seed, step: 1) }
  for kind in Rounding.all { expect roundings.has(kind) }
}

// Rounding loses most often if the fixed setpoint is next to the best one.
test "the total saving is never negative, even if the plant is held near its best setpoint" (
  seed: Int,
) {
  var rng = random.new(seed)
  plain = generated.any_plant(edit rng)
  weather = Weather { ..generated.any_weather(edit rng), hours: 1000 }
  best = best_plans(plain, [weather]).rows[0]
  if not best.is_met() { return }

  fixed_tenths = (10.0 * best.number(:setpoint)).to_int_clamped(4, 697) + rng.between(-3, 3)
  file = WeatherFile { rows: [weather], has_hours: true }
  printed = printout_of(Report(plant_of(plain), file, setpoint_of(fixed_tenths), step: 1))
  row = printed.rows[0]
  _ = expect_true_plan(plain, weather, row)

  best_kwh = printed.total_number(:total_kwh, :best)
  fixed_kwh = printed.total_number(:total_kwh, :fixed)
  saved_kwh = printed.total_number(:total_kwh, :saved)
  expect (best_kwh - 1000.0 * row.number(:total_kw)).abs() <= 50.5
  expect (fixed_kwh - 1000.0 * row.number(:fixed_kw)).abs() <= 50.5
  expect saved_kwh == fixed_kwh - best_kwh and saved_kwh >= 0.0
}

// Light loads in the cold, with fans that can't go slowly. Returns whether each plan is marked.
fn expect_true_bypass_marks(seed: Int) -> List<Bool> {
  var rng = random.new(seed)
  drawn = generated.any_plant(edit rng)
  towers = Towers { ..drawn.towers, min_fan_percent: Percent.units(rng.between(200, 1000)) }
  design = Model { ..drawn, towers }
  rows = List.filled_by(3, _ => Weather {
    ..weather_of(F64(rng.between(-40, 15)), F64(rng.between(0, 100))),
    heat_load_kw: design.load_kw * F64(rng.between(10, 100)) / 100.0,
  })

  file = WeatherFile { rows, has_loads: true }
  step: Step? = if rng.chance(0.5) { 1 } else { none }
  printed = printout_of(Report(plant_of(design), file, setpoint_of(rng.between(100, 400)), step))

  var marks = List<Bool>()
  for at, weather in rows {
    plain = Model { ..design, load_kw: weather.heat_load_kw else panic("every row has a load") }
    row = printed.rows[at]
    if not row.is_met() { continue }

    _ = expect_true_plan(plain, weather, row)
    marks.push(row.has_bypass_mark())
  }

  bypass_notes = printed.notes.count(note => note.starts_with("! The fans would cool"))
  expect bypass_notes == if marks.has(true) { 1 } else { 0 }
  marks
}

// README.md gives this example. The mark judges one pass, but colder water comes back colder.
test "a row without the mark can still freeze if nothing holds its setpoint" {
  towers = Towers { ..samples.towers, min_fan_percent: 2 }
  exchanger = Exchanger { supply_c: 7, return_c: 13, approach_c: 2 }
  plain = Model { ..example, load_kw: 80.0, towers, exchanger }
  row = best_plans(plain, [weather_of(-25.0, 70.0)]).rows[0]
  expect row.cell(:setpoint) == "5.0" and row.has_slowest_mark()

  unlimited = Model { ..plain, towers: Towers { ..towers, min_water_c: 0.01 } }
  freezing = Choice { ..choice_in(row), setpoint: 0.01 }
  expect unlimited.works(freezing, row.number(:wet_bulb), less_air)
}

test "in the cold, just the plans that the model says need a bypass are marked" (seed: Int) {
  set_time_limit(120s)
  _ = expect_true_bypass_marks(seed)
}

test "generated plans in the cold often need a bypass, and often don't" {
  set_time_limit(120s)
  var marks = List<Bool>()
  for seed in 0..120 { marks += expect_true_bypass_marks(seed) }
  for kind in [true, false] { expect marks.count(mark => mark == kind) >= 20 }
}
