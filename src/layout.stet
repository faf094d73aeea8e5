// Lays a report out as text: the table of plans, its notes and the table of totals.
import unicode
import ./notes
import ./plant { Plant }
import ./report { Report }
import ./row { Answer, Row }
import ./totals { Consumption, Totals }
import ./units { Celsius, Energy, Kilowatts, energy_per_kwh }

pub fn text(report: Report, shows_totals: Bool = false) -> Text {
  plans = "{format_table(plan_lines(report))}\n{notes.lines(report).join("\n")}\n"
  if not shows_totals { return plans }

  sums = Totals.of(report)
  "{plans}\n{format_table(totals_lines(sums, shows_fixed: report.fixed is not none))}"
}

// The first line has a cell in every column.
fn format_table(lines: [List<Text>]) -> Text {
  alignments = [unicode.Align.left] + List.filled(lines[0].size - 1, unicode.Align.right)
  unicode.format_table(lines, alignments)
}

// The cells of the table of plans, with its headings.
fn plan_lines(report: Report) -> List<List<Text>> {
  headings = plan_headings(report)
  [headings.map(heading => heading.0), headings.map(heading => heading.1)]
    + report.rows.map(row => row_cells(report, row))
}

// Each heading takes two lines.
type Heading = (Text, Text)

fn plan_headings(report: Report) -> List<Heading> {
  var headings: List<Heading> = [("", "Weather"), ("Air", "°C"), ("RH", "%"), ("Wet bulb", "°C")]
  if report.has_loads { headings.push(("Load", "kW")) }
  if report.has_hours { headings.push(("Time", "h")) }
  headings += answer_headings
  if report.fixed is not none { headings += [("Fixed", "°C"), ("Fixed", "kW")] }

  headings
}

const answer_headings: List<Heading> = [
  ("Setpoint", "°C"),
  ("Cells", "on"),
  ("Fans", "%"),
  ("Run", "%"),
  ("Chillers", "on"),
  ("Fans", "kW"),
  ("Chillers", "kW"),
  ("Total", "kW"),
  ("Evap.", "m³/h"),
  ("Makeup", "m³/h"),
  ("Towers", "alone"),
]

fn row_cells(report: Report, row: Row) -> List<Text> {
  var given: List<Text> = [
    row.weather.name else "",
    row.weather.dry_bulb_c.round_to(1).to_fixed(1),
    row.weather.humidity_percent.to_fixed(0),
    "{row.wet_bulb}",
  ]
  plant = report.plant.at_load(row.weather.heat_load_kw)
  if report.has_loads { given.push(plant.load_kw.to_fixed(1)) }
  if report.has_hours { given.push("{row.weather.hours}") }

  answer = row.answer else return given + ["NONE"]
  given + answer_cells(answer, plant, row.wet_bulb)
}

fn answer_cells(answer: Answer, plant: Plant, wet_bulb: Celsius) -> List<Text> {
  claim result[0].starts_with("!") == answer.shown.needs_bypass

  shown = answer.shown.plan
  bypass_mark = if answer.shown.needs_bypass { "!" } else { "" }
  slowest_mark = if answer.has_slowest_fans(plant) { "*" } else { "" }
  cells: List<Text> = [
    "{bypass_mark}{setpoint_cell(shown.setpoint)}",
    "{shown.towers.cells}",
    "{slowest_mark}{shown.towers.fan_speed}",
    "{shown.towers.run_percent}",
    if shown.chillers is some(stage) { "{stage.running}" } else { "off" },
    power_cell(plant.bank.fan_power(shown.towers, wet_bulb)),
    power_cell(shown.chiller_power()),
    power_cell(shown.total_power(plant, wet_bulb)),
    answer.shown.water.evaporation.to_fixed(2),
    answer.shown.water.makeup.to_fixed(2),
    answer.towers_alone().name,
  ]
  fixed = answer.fixed?.plan else return cells
  cells + [setpoint_cell(fixed.setpoint), power_cell(fixed.total_power(plant, wet_bulb))]
}

// The hundredths are only shown if there are any.
fn setpoint_cell(setpoint: Celsius) -> Text { setpoint.text().trim_suffix("0") }

fn power_cell(power: Kilowatts) -> Text { units.kilowatts(power).to_fixed(1) }

// The cells of the table of totals, with its headings. The plans that are shown go under Best, even
// if they're rounded.
fn totals_lines(sums: Totals, shows_fixed: Bool) -> List<List<Text>> {
  proved require sums.loses_no_energy()

  var columns: List<Column> = [Column { heading: "Best", used: sums.shown }]
  if shows_fixed {
    columns.push(Column { heading: "Fixed", used: sums.fixed })
    columns.push(Column { heading: "Saved", used: sums.saved() })
  }

  [
    ["Totals"] + columns.map(column => column.heading),
    ["Hours met", "{sums.hours_met}"],
    ["Hours not met", "{sums.hours_not_met}"],
    ["Hours towers alone", "{sums.hours_towers_alone}"],
    ["Fans kWh"] + columns.map(column => energy_cell(column.used.fans)),
    ["Chillers kWh"] + columns.map(column => energy_cell(column.used.chillers)),
    ["Total kWh"] + columns.map(column => energy_cell(column.used.energy())),
    ["Makeup m³"] + columns.map(column => water_cell(column.used.makeup)),
  ]
}

data Column { heading: Text, used: Consumption }

fn energy_cell(energy: Energy) -> Text {
  kwh = energy.div_round(energy_per_kwh, :half_up) else never
  kwh.text()
}

fn water_cell(volume: F64) -> Text {
  cell = volume.to_fixed(1)
  if cell == "-0.0" { "0.0" } else { cell }
}
