// tower-setpoint [--totals] [--fixed CELSIUS] [--step CELSIUS] PLANT WEATHER
import cli
import io
import system
import ./layout
import ./plan { ControllerStep, FixedSetpoint, Tenths }
import ./plant { Plant }
import ./report { Report }
import ./weather

// Finds the cooling water temperature at which tower fans and chillers together use the least
// power, for each kind of weather.
data Options {
  plant: cli.File,  // JSON with the heat load, tower ratings and chiller curves
  // CSV with the columns dry_bulb_c, humidity_percent and, if you like, name, heat_load_kw and
  // hours
  weather: cli.File,
  totals: Bool,           // add up the hours, energy and water
  fixed: GivenSetpoint?,  // compare with one setpoint whenever chillers run (implies --totals)
  step: ControllerStep?,  // 0.5 or 1: round each setpoint to the nearest multiple that works
}

// Its upper limit is the plant's, so that's checked later. Many setpoints in °F are above 70, and
// those should be told the plant's limit too.
type GivenSetpoint = Tenths where it > 0, "must be above 0"

Options is cli.Cli {
  plant as "PLANT", weather as "WEATHER", fixed as "--fixed CELSIUS", step as "--step CELSIUS"
}

// No saving is ever worked out over a setpoint that's too warm for the chillers.
claim before Report.new(plant, _, fixed, _) {
  if fixed is some(setpoint) {
    curves = plant.chillers.curves
    10 * setpoint.units <= curves[curves.size - 1].condenser_water_c.units
  }
}

const exit_load_not_met: u8 = 1
const exit_bad_input: u8 = 2
const exit_output_lost: u8 = 3

data Failure { exit_code: u8, message: Text }

fn read_input<T: Owned, E: Shown>(file: cli.File, parse: fn(Str) -> T fails E) -> T {
  source = io.read_text(file.path()) catch e {
    fail Failure { exit_code: exit_bad_input, message: "{e.unquoted()}" }
  }

  parse(source) catch e {
    fail Failure { exit_code: exit_bad_input, message: "{file.text()}: {e}" }
  }
}

fn within_curves(given: GivenSetpoint, plant: Plant) -> FixedSetpoint {
  limit = plant.chillers.warmest_water()
  if given.units > limit.units / 10 {
    message = "--fixed: must be at most {limit} °C, the chillers' warmest curve"
    fail Failure { exit_code: exit_bad_input, message }
  }

  given
}

fn run(options: Options) -> u8 {
  plant = read_input(options.plant, source => Plant.from_json(source))
  fixed = options.fixed.map(given => within_curves(given, plant))
  report = Report(plant, read_input(options.weather, weather.from_csv), fixed, options.step)
  text = layout.text(report, shows_totals: options.totals or fixed is not none)
  io.with_stdout(print => print(text)) catch e {
    fail Failure { exit_code: exit_output_lost, message: "the output is incomplete: {e}" }
  }

  if report.shortfalls() > 0 { exit_load_not_met } else { 0 }
}

fn main() -> u8 {
  options = cli.read<Options>("tower-setpoint") catch e { return cli.report(e) }
  run(options) catch failure {
    io.report(failure.exit_code, "tower-setpoint: {system.unquoted_line(failure.message)}")
  }
}
