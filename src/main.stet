// tower-setpoint [--totals] [--fixed CELSIUS] [--step CELSIUS] PLANT WEATHER
import cli
import io
import system
import ./layout
import ./plan { Setpoint, Step }
import ./plant { Plant }
import ./report { Report }
import ./units { Tenths }
import ./weather

// Finds the cooling water temperature at which tower fans and chillers together use the least
// power, for each kind of weather.
data Options {
  plant: cli.File,  // JSON with the heat load, tower ratings and chiller curves
  // CSV with the columns dry_bulb_c, humidity_percent and, if you like, name, heat_load_kw and
  // hours
  weather: cli.File,
  totals: Bool,         // add up the hours, energy and water
  fixed: FixedOption?,  // compare with one setpoint whenever chillers run (implies --totals)
  step: StepOption?,    // 0.5 or 1: round each setpoint to the nearest multiple that works
}

// Its upper limit is the plant's, so that's checked later. Many setpoints in °F are above 70, and
// those should be told the plant's limit too.
type FixedOption = Tenths where it > 0, "must be above 0"
type StepOption = Tenths where it == 0.5 or it == 1, "must be 0.5 or 1"

Options is cli.Cli {
  plant as "PLANT", weather as "WEATHER", fixed as "--fixed CELSIUS", step as "--step CELSIUS"
}

// No saving is ever worked out over a setpoint that's too warm for the chillers.
claim before Report.new(plant, _, fixed, _) {
  if fixed is some(setpoint) {
    curves = plant.chillers.curves
    setpoint <= curves[curves.size - 1].condenser_water_c
  }
}

const exit_load_not_met: u8 = 1
const exit_bad_input: u8 = 2
const exit_output_lost: u8 = 3

data Failure { exit_code: u8, message: Text }

fn read_input<T: Owned, E: Shown>(file: cli.File, parse: fn(Str) -> T fails E) -> T {
  source = io.read_text(file.path()) catch e {
    fail Failure { exit_code: exit_bad_input, message: "{e.unquoted()}" }
  }

  parse(source) catch e {
    fail Failure { exit_code: exit_bad_input, message: "{file.text()}: {e}" }
  }
}

fn within_curves(given: FixedOption, plant: Plant) -> Setpoint {
  limit = plant.chillers.warmest_water()
  if units.from_tenths(given) is some(setpoint) and setpoint <= limit { return setpoint }

  message = "--fixed: must be at most {limit} °C, the chillers' warmest curve"
  fail Failure { exit_code: exit_bad_input, message }
}

fn to_step(given: StepOption) -> Step {
  units.from_tenths(given) else panic("a step is at most a degree")
}

fn run(options: Options) -> u8 {
  plant = read_input(options.plant, source => Plant.from_json(source))
  fixed = options.fixed.map(given => within_curves(given, plant))
  step = options.step.map(to_step)
  report = Report(plant, read_input(options.weather, weather.from_csv), fixed, step)
  text = layout.text(report, shows_totals: options.totals or fixed is not none)
  io.with_stdout(print => print(text)) catch e {
    fail Failure { exit_code: exit_output_lost, message: "the output is incomplete: {e}" }
  }

  if report.shortfalls() > 0 { exit_load_not_met } else { 0 }
}

fn main() -> u8 {
  options = cli.read<Options>("tower-setpoint") catch e { return cli.report(e) }
  run(options) catch failure {
    io.report(failure.exit_code, "tower-setpoint: {system.unquoted_line(failure.message)}")
  }
}
