// Bad input: first the files, and then the options.
import server/scenarios { CommandResult }
import ../main { example_weather, example_with, run_on_files, run_with }
import ../printout { Printout }
import ../units { Celsius }

fn refusal(message: Str) -> CommandResult {
  CommandResult { exit_code: 2, stderr: "tower-setpoint: {message}\n" }
}

fn too_warm(limit: Celsius) -> CommandResult {
  refusal("--fixed: must be at most {limit} °C, the chillers' warmest curve")
}

test "bad input is refused, with the name of its file" with scenarios {
  expect run_on_files("plant", example_weather).exit_code == 2
  expect run_on_files("plant missing", example_weather)
    == refusal("missing: no such file or folder")
  expect run_with("Fahrenheit,95,50\n")
    == refusal("weather: dry_bulb_c: must be from -70 to 60, on line 2")
  plant = example_with([("towers.cell_rating.air_m3_s", "4.2")])
  expect run_with("", plant: plant)
    == refusal("plant: a cell's rated air flow is too small to carry its rated heat")
}

test "an unknown name in the plant file is refused" with scenarios {
  ran = run_with("Mild,15,60\n", plant: example_with([("towers.min_water", "10")]))
  expect ran.exit_code == 2 and ran.stdout == "" and ran.stderr.contains("min_water")
}

test "one humidity that's a fraction is enough to print no table" with scenarios {
  complaint = "looks like a fraction, but must be a percent, such as 60 for 0.6"
  expect run_with("Summer,27,50\nMild,15,0.6\n")
    == refusal("weather: humidity_percent: {complaint}, on line 3")
}

test "one blank load is enough to print no totals" with scenarios {
  rows = "Winter,2,80,2800,10\nMild,15,60,,10\n"
  expect run_with(rows, options: "--totals", columns: "heat_load_kw,hours")
    == refusal("weather: heat_load_kw: is empty, but must be a number, on line 3")
}

test "a nearly right heading is refused, with its right spelling" with scenarios {
  (heading, column) = each(
    ("Heat_Load_kW", "heat_load_kw"),
    ("Heat Load (kW)", "heat_load_kw"),
    ("Hours", "hours"),
    ("hours\u{a0}", "hours"),
  )
  expect run_with("Mild,15,60,100\n", options: "--totals", columns: heading)
    == refusal("weather: column 4's heading must be spelled exactly \"{column}\", on line 1")
}

test "a column that's given twice is refused, however it's padded" with scenarios {
  expect run_on_files("plant weather", "dry_bulb_c,humidity_percent,hours, hours\n15,60,1,2\n")
    == refusal("weather: two columns have the same name, on line 1")
}

test "ditto marks are refused, and don't swallow a row" with scenarios {
  file = "dry_bulb_c,humidity_percent,note\n15,60,est.\n20,60,\"\n25,60,\"\n"
  expect run_on_files("--totals plant weather", file)
    == refusal("weather: a quote isn't closed, on line 3")
}

test "a fixed setpoint has to be in tenths, above 0 and at most the chillers' warmest curve"
    with scenarios {
  for value in ["26.55", "0", "-3", "70.1", "warm", "NaN"] {
    ran = run_with("Mild,15,60\n", options: "--fixed {value}")
    expect ran.exit_code == 2 and ran.stdout == "" and ran.stderr.lines()[0].contains("--fixed")
  }

  for value in ["0.1", "27.00", "35"] {
    expect run_with("Mild,15,60\n", options: "--fixed {value}").exit_code == 0
  }

  plant = example_with([("chillers.curves.3.condenser_water_c", "70")])
  expect run_with("Mild,15,60\n", options: "--fixed 70", plant: plant).exit_code == 0
}

test "a fixed setpoint in Fahrenheit is refused with the chillers' limit, even above 70"
    with scenarios {
  for value in ["35.1", "65", "70", "85", "922337203685477580.7"] {
    expect run_with("Mild,15,60\n", options: "--fixed {value}") == too_warm(35)
  }
}

test "the limit on a fixed setpoint is the plant's own, to a hundredth, whatever the weather"
    with scenarios {
  limit = Celsius.units(each(3001, 3279, 3280, 3281, 7000))
  rows = each("", "Winter,2,80\n", "Summer,27,50\n", "Sauna,60,100\n")
  plant = example_with([("chillers.curves.3.condenser_water_c", "{limit}")])
  ran = run_with(rows, options: "--fixed 32.8", plant: plant)
  if limit < 32.8 { expect ran == too_warm(limit) } else { expect ran.stdout.contains("Saved") }
}

test "a step has to be 0.5 or 1, however it's spelled" with scenarios {
  for value in ["0.3", "0.1", "0", "-1", "1.5", "2", "0.51", "0.999", "half", "NaN"] {
    ran = run_with("Mild,15,60\n", options: "--step {value}")
    expect ran.exit_code == 2 and ran.stdout == "" and ran.stderr.lines()[0].contains("--step")
  }

  for (value, setpoint) in [("1.0", "33.0"), ("1.000", "33.0"), ("0.50", "32.5"), (".5", "32.5")] {
    row = Printout(run_with("Muggy,34,70\n", options: "--step {value}").stdout).rows[0]
    expect row.cells_in([:wet_bulb, :setpoint]) == ["29.15", setpoint]
  }

  expect run_on_files("--help", example_weather).stdout.contains("--step CELSIUS")
}
