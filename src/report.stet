// Plans for each kind of weather, and lays the answers out as a table.
import parallel
import unicode
import ./air { Air }
import ./plan { Advice, FixedSetpoint, Plan }
import ./plant { Plant }
import ./totals { Rates, Totals }
import ./tower { WaterUse }
import ./units { Amount, Celsius, Kilowatts }
import ./weather { Weather, WeatherFile }

pub type Report {
  plant: Plant,
  rows: List<Row>,
  has_loads: Bool,
  has_hours: Bool,
  fixed: FixedSetpoint?,
}
  // So all that's proved of `advise` holds for each row, at the wet bulb and load that it shows.
  claim every row in @rows {
    row.answer?.advice == plan.advise(row.loaded(@plant), row.wet_bulb)
  }

  // The same goes for `fixed_plan`, in each row that's met.
  claim every row in @rows {
    if row.answer is some(answer) {
      answer.fixed?.plan == @fixed.map(setpoint => {
        plan.fixed_plan(row.loaded(@plant), row.wet_bulb, answer.advice.best, setpoint)
      })
    }
  }

  // No row would save power by staying at the fixed setpoint.
  claim every row in @rows {
    if row.answer is some(answer) and answer.fixed is some(fixed) {
      fixed.plan.total_power(@plant, row.wet_bulb)
        >= answer.advice.best.total_power(@plant, row.wet_bulb)
    }
  }

data Row {
  weather: Weather,
  wet_bulb: Celsius,
  answer: Answer?,  // none if the plant can't meet its load
}

data Answer {
  advice: Advice,
  water: WaterUse,
  fixed: Outcome?,  // none if there's no fixed setpoint to compare with
}

data Outcome { plan: Plan, water: WaterUse }

pub fn Report.new(plant: Plant, file: WeatherFile, fixed: FixedSetpoint? = none) -> Report {
  claim identical(result.plant, plant) and result.rows.size == file.rows.size
  claim result.fixed == fixed
  claim every at, weather in file.rows {
    inlet = Air(weather.dry_bulb_c, weather.humidity_percent, plant.bank.pressure)
    identical(result.rows[at].weather, weather) and result.rows[at].wet_bulb == inlet.wet_bulb
  }

  rows = parallel.map(file.rows, weather => Row(plant, weather, fixed))
  Report { plant, rows, has_loads: file.has_loads, has_hours: file.has_hours, fixed }
}

pub fn Report.shortfalls(self) -> Size { @rows.count(row => row.answer is none) }

pub fn Report.text(self) -> Text {
  headings = @headings()
  lines = [headings.map(heading => heading.0), headings.map(heading => heading.1)]
    + @rows.map(row => @cells(row))
  "{format_table(lines)}\n{@notes().join("\n")}\n"
}

pub fn Report.totals_text(self) -> Text {
  format_table(@totals().lines(shows_fixed: @fixed is not none))
}

// With no fixed setpoint, the best plan is on both sides.
fn Report.totals(self) -> Totals {
  // Every hour is counted exactly once.
  claim result.hours_met.units + result.hours_not_met.units
    == @rows.sum(row => row.weather.hours.units)
  claim result.hours_not_met.units
    == @rows.sum(row => if row.answer is none { row.weather.hours.units } else { 0 })

  // Both sides have the energy of the same hours.
  claim result.best.energy() == @rows.sum(row => row.energy(@plant, row.answer?.advice.best))
  claim if @fixed is not none {
    result.fixed.energy() == @rows.sum(row => row.energy(@plant, row.answer?.fixed?.plan))
  }

  var sums = Totals()
  for at, row in @rows {
    invariant sums.hours_met.units + sums.hours_not_met.units
      == @rows[..at].sum(done => done.weather.hours.units)
    invariant sums.best.energy()
      == @rows[..at].sum(done => done.energy(@plant, done.answer?.advice.best))
    invariant if @fixed is not none {
      sums.fixed.energy() == @rows[..at].sum(done => done.energy(@plant, done.answer?.fixed?.plan))
    }

    if row.answer is some(answer) {
      best = Outcome { plan: answer.advice.best, water: answer.water }
      sums.add_met(
        row.weather.hours,
        best: best.rates(@plant, row.wet_bulb),
        fixed: (answer.fixed else best).rates(@plant, row.wet_bulb),
        is_towers_alone: towers_alone(answer.advice) == :yes,
      )
    } else {
      sums.add_not_met(row.weather.hours)
    }
  }

  sums
}

fn Outcome.rates(self, plant: Plant, wet_bulb: Celsius) -> Rates {
  Rates {
    fans: plant.bank.fan_power(@plan.towers, wet_bulb),
    chillers: @plan.chiller_power(),
    makeup: @water.makeup,
  }
}

// The first line has a cell in every column.
fn format_table(lines: [List<Text>]) -> Text {
  alignments = [unicode.Align.left] + List.filled(lines[0].size - 1, unicode.Align.right)
  unicode.format_table(lines, alignments)
}

// Each heading takes two lines.
type Heading = (Text, Text)

fn Report.headings(self) -> List<Heading> {
  var headings: List<Heading> = [("", "Weather"), ("Air", "°C"), ("RH", "%"), ("Wet bulb", "°C")]
  if @has_loads { headings.push(("Load", "kW")) }
  if @has_hours { headings.push(("Time", "h")) }
  headings += answer_headings
  if @fixed is not none { headings += [("Fixed", "°C"), ("Fixed", "kW")] }

  headings
}

const answer_headings: List<Heading> = [
  ("Setpoint", "°C"),
  ("Cells", "on"),
  ("Fans", "%"),
  ("Run", "%"),
  ("Chillers", "on"),
  ("Fans", "kW"),
  ("Chillers", "kW"),
  ("Total", "kW"),
  ("Evap.", "m³/h"),
  ("Makeup", "m³/h"),
  ("Towers", "alone"),
]

fn Report.notes(self) -> List<Text> {
  var notes = @towers_alone_notes()
  advice = @rows.filter_map(row => row.answer?.advice)
  if advice.any(item => towers_alone(item) == :could) {
    notes.push("could: The towers could do it alone, but running chillers takes less power.")
  }

  if advice.any(item => has_slowest_fans(@plant, item)) {
    notes.push("* The fans are at their slowest. Cycle them, or bypass, to hold the setpoint.")
  }

  if @shortfalls() > 0 {
    kinds = @shortfalls().with_noun("kind", "kinds")
    notes.push("NONE: No setpoint meets the load within the plant's limits, in {kinds} of weather.")
  }

  notes
}

fn Report.towers_alone_notes(self) -> List<Text> {
  if @plant.exchanger is none {
    return ["The towers can't cool the building alone, since the plant has no heat exchanger."]
  }

  loads = @rows.filter_map(row => row.weather.heat_load_kw)
  (some(lightest), some(heaviest)) =
    (loads.min(), loads.max()) else return ["The {towers_alone_clause(@plant)}."]
  extremes: List<Amount> = if lightest == heaviest { [lightest] } else { [lightest, heaviest] }
  extremes.map(load => "At {load.to_fixed(1)} kW, the {towers_alone_clause(@plant.at_load(load))}.")
}

fn towers_alone_clause(plant: Plant) -> Text {
  if plan.towers_alone_limit(plant) is some(limit) {
    "towers can cool the building alone at wet bulbs up to {limit} °C"
  } else {
    "towers can't cool the building alone in any weather"
  }
}

fn Row.new(design: Plant, weather: Weather, fixed_setpoint: FixedSetpoint?) -> Row {
  plant = design.at_load(weather.heat_load_kw)
  inlet = Air(weather.dry_bulb_c, weather.humidity_percent, plant.bank.pressure)
  advice = plan.advise(plant, inlet.wet_bulb)
    else return Row { weather, wet_bulb: inlet.wet_bulb, answer: none }
  water = plant.bank.water_use(advice.best.duty(plant), inlet, advice.best.towers)
  var fixed: Outcome? = none
  if fixed_setpoint is some(setpoint) {
    held = plan.fixed_plan(plant, inlet.wet_bulb, advice.best, setpoint)
    fixed = Outcome {
      plan: held,
      water: plant.bank.water_use(held.duty(plant), inlet, held.towers),
    }
  }

  Row { weather, wet_bulb: inlet.wet_bulb, answer: Answer { advice, water, fixed } }
}

// The plant at this row's load. It's for the claims, so it doesn't call `at_load`.
spec fn Row.loaded(self, design: Plant) -> Plant {
  if @weather.heat_load_kw is some(load_kw) { Plant { ..design, load_kw } } else { design }
}

// The plan's whole watts times this row's hundredths of an hour, or 0 if there's no plan.
spec fn Row.energy(self, plant: Plant, chosen: Plan?) -> Int {
  running = chosen else return 0
  running.total_power(plant, @wet_bulb).units * @weather.hours.units
}

fn Report.cells(self, row: Row) -> List<Text> {
  var given: List<Text> = [
    row.weather.name else "",
    row.weather.dry_bulb_c.round_to(1).to_fixed(1),
    row.weather.humidity_percent.to_fixed(0),
    "{row.wet_bulb}",
  ]
  plant = @plant.at_load(row.weather.heat_load_kw)
  if @has_loads { given.push(plant.load_kw.to_fixed(1)) }
  if @has_hours { given.push("{row.weather.hours}") }

  answer = row.answer else return given + ["NONE"]
  given + answer.cells(plant, row.wet_bulb)
}

fn Answer.cells(self, plant: Plant, wet_bulb: Celsius) -> List<Text> {
  best = @advice.best
  mark = if has_slowest_fans(plant, @advice) { "*" } else { "" }
  cells: List<Text> = [
    setpoint_cell(best.setpoint),
    "{best.towers.cells}",
    "{mark}{best.towers.fan_speed}",
    "{best.towers.run_percent}",
    if best.chillers is some(stage) { "{stage.running}" } else { "off" },
    power_cell(plant.bank.fan_power(best.towers, wet_bulb)),
    power_cell(best.chiller_power()),
    power_cell(best.total_power(plant, wet_bulb)),
    @water.evaporation.to_fixed(2),
    @water.makeup.to_fixed(2),
    towers_alone(@advice).name,
  ]
  fixed = @fixed?.plan else return cells
  cells + [setpoint_cell(fixed.setpoint), power_cell(fixed.total_power(plant, wet_bulb))]
}

type TowersAlone = yes | could | no

fn towers_alone(advice: Advice) -> TowersAlone {
  if advice.best.chillers is none { :yes } else if advice.can_cool_alone { :could } else { :no }
}

fn has_slowest_fans(plant: Plant, advice: Advice) -> Bool {
  advice.best.towers.fan_speed == plant.bank.towers.min_fan_percent
}

// The hundredths are only shown if there are any.
fn setpoint_cell(setpoint: Celsius) -> Text { setpoint.text().trim_suffix("0") }

fn power_cell(power: Kilowatts) -> Text { units.kilowatts(power).to_fixed(1) }
