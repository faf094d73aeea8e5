// These tests run the real main on a simulated machine.
import json
import server/scenarios { CommandResult }
import ./printout { Printout }
import ./units { Celsius }

const example_plant: Str = embed "../example/plant.json"
const example_weather: Str = embed "../example/weather.csv"
const example_year: Str = embed "../example/year.csv"
const example_output: Str = embed "../test/example.out"

// Runs a command line on a new machine, which has just the files "plant" and "weather".
fn run_on_files(arguments: Str, weather: Str, plant: Str = example_plant) -> CommandResult {
  var ran = CommandResult {}
  scenarios.run(main, autostart: false, files: [("plant", plant), ("weather", weather)], () => {
    ran = scenarios.run_command(arguments)
  })

  ran
}

// Each row has a name, a dry bulb and a humidity, and then any other `columns`.
fn run_with(
  rows: Str,
  options: Str = "",
  columns: Str = "",
  plant: Str = example_plant,
) -> CommandResult {
  header = "name,dry_bulb_c,humidity_percent,{columns}".trim_suffix(",")
  run_on_files("{options} plant weather", "{header}\n{rows}", plant)
}

// The example plant, with each field set to some JSON. A field's path has dots, as in
// "chillers.curves.0.capacity_kw". A slip in one can't leave the example as it was, since the
// command refuses a name that it doesn't know.
fn example_with(fields: [(Str, Str)]) -> Text {
  var plant = json.Tree.read_json(example_plant) else panic("the example is JSON")
  for (path, value) in fields {
    tree = json.Tree.read_json(value) else panic("the value isn't JSON")
    if not plant.put_at(path.split('.').list(), tree) { panic("the path leads nowhere") }
  }

  plant.json()
}

// All of the lines below the headings, without their padding. A Printout picks out a part.
fn body(ran: CommandResult) -> List<Text> {
  ran.stdout.lines()[2..].map(line => line.words().list().join(" "))
}

fn printed(lines: Str, exit_code: u8 = 0) -> CommandResult {
  CommandResult { exit_code, stdout: "{lines}\n" }
}

fn refusal(message: Str) -> CommandResult {
  CommandResult { exit_code: 2, stderr: "tower-setpoint: {message}\n" }
}

test "the example" with scenarios {
  expect run_on_files("plant weather", example_weather) == CommandResult { stdout: example_output }
}

test "weather that the plant can't cope with is marked, and the rest is still planned"
    with scenarios {
  ran = run_with("Steam,35,100\nWinter,2,80\n")
  expect ran.exit_code == 1
  expect body(ran) == [
    "Steam 35.0 100 35.00 NONE",
    "Winter 2.0 80 0.76 12.5 4 72.0 100 off 36.2 0.0 36.2 3.33 4.44 yes",
    "",
    "The towers can cool the building alone at wet bulbs up to 4.57 °C.",
    "NONE: No setpoint meets the load within the plant's limits, in 1 kind of weather.",
  ]
}

test "dense air lets the towers work alone on a cool day, and light air fails a steamy one"
    with scenarios {
  ran = run_with("Cool,6,72\nSteamy,36,82\n")
  expect ran.exit_code == 1
  expect Printout(ran.stdout).row_texts() == [
    "Cool 6.0 72 3.92 12.5 4 93.6 100 off 78.5 0.0 78.5 3.67 4.89 yes",
    "Steamy 36.0 82 33.11 NONE",
  ]
}

test "the air's density goes with both the site's height and the weather" with scenarios {
  plant = example_with([("elevation_m", "1600")])
  expect body(run_with("Winter,2,80\nDry heat,40,15\n", plant: plant)) == [
    "Winter 2.0 80 0.62 12.5 4 75.1 100 off 33.8 0.0 33.8 3.60 4.80 yes",
    "Dry heat 40.0 15 19.17 24.5 4 85.2 100 3 45.9 443.8 489.7 8.28 11.04 no",
    "",
    "The towers can cool the building alone at wet bulbs up to 4.15 °C.",
  ]
}

test "even the driest air has the density of saturated air at its wet bulb" with scenarios {
  ran = run_with("Bone dry,40,0\nDesert,40,1\n")
  expect Printout(ran.stdout).row_texts() == [
    "Bone dry 40.0 0 14.55 21.6 4 79.0 100 3 45.3 381.5 426.8 8.93 11.91 no",
    "Desert 40.0 1 14.97 21.9 4 79.0 100 3 45.2 387.7 432.9 8.88 11.84 no",
  ]
}

test "three cells at their rating are shown at full speed and their rated power" with scenarios {
  plant = example_with([
    ("heat_load_kw", "4144.14"),
    ("towers.cells", "4"),
    ("towers.water_l_s", "180"),
    ("heat_exchanger.supply_c", "31"),
    ("heat_exchanger.return_c", "37"),
  ])
  expect body(run_with("Rated,25.5,100\n", plant: plant)) == [
    "Rated 25.5 100 25.50 29.5 3 100.0 100 off 66.0 0.0 66.0 4.63 6.18 yes",
    "",
    "The towers can cool the building alone at wet bulbs up to 25.50 °C.",
  ]
}

test "weather with no name counts toward the exit code too" with scenarios {
  ran = run_with(",35,99.6\n")
  expect ran.exit_code == 1
  expect Printout(ran.stdout).row_texts() == ["35.0 100 34.94 NONE"]
}

test "fans that can go no slower are marked" with scenarios {
  plant = example_with([("heat_load_kw", "500")])
  shown = Printout(run_with("Frost,-15,70\n", plant: plant).stdout)
  row = shown.rows[0]
  expect row.text.starts_with("Frost -15.0 70 -15.72 12.5 ")
  expect row.cells_in([:cells, :fans, :run, :chillers]) == ["3", "*20.0", "32", "off"]
  expect row.cells_in([:fan_kw, :chiller_kw, :total_kw]) == ["0.2", "0.0", "0.2"]
  expect shown.notes[1].starts_with("* The fans are at their slowest.")
}

test "single-speed fans cycle, and draw power only while they run" with scenarios {
  plant = example_with([("heat_load_kw", "500"), ("towers.min_fan_percent", "100")])
  expect body(run_with("Hard frost,-15,70\nMild,15,60\nSummer,27,50\n", plant: plant)) == [
    "Hard frost -15.0 70 -15.72 12.5 3 *100.0 9 off 7.0 0.0 7.0 0.30 0.40 yes",
    "Mild 15.0 60 10.82 12.5 3 *100.0 83 off 58.0 0.0 58.0 1.03 1.38 yes",
    "Summer 27.0 50 19.53 24.3 3 *100.0 29 1 19.6 73.3 92.9 0.96 1.28 no",
    "",
    "The towers can cool the building alone at wet bulbs up to 11.57 °C.",
    "* The fans are at their slowest. Cycle them, or bypass, to hold the setpoint.",
  ]
}

test "fans cycle only at their slowest speed" with scenarios {
  plant = example_with([("heat_load_kw", "1500"), ("towers.min_fan_percent", "40")])
  expect body(run_with("Hard frost,-15,70\nWinter,2,80\nSummer,27,50\n", plant: plant)) == [
    "Hard frost -15.0 70 -15.72 12.5 3 *40.0 49 off 2.4 0.0 2.4 0.94 1.25 yes",
    "Winter 2.0 80 0.76 12.5 3 *40.0 94 off 4.4 0.0 4.4 1.23 1.64 yes",
    "Summer 27.0 50 19.53 23.7 4 47.7 100 1 9.8 159.6 169.4 2.59 3.46 no",
    "",
    "The towers can cool the building alone at wet bulbs up to 9.65 °C.",
    "* The fans are at their slowest. Cycle them, or bypass, to hold the setpoint.",
  ]
}

test "fans run for longer if a shorter run would take the water below its limit" with scenarios {
  plant = example_with([
    ("heat_load_kw", "1500"),
    ("towers.min_fan_percent", "100"),
    ("towers.min_water_c", "11"),
  ])
  expect body(run_with("Hard frost,-15,70\nCool,6,72\n", plant: plant)) == [
    "Hard frost -15.0 70 -15.72 !12.5 3 *100.0 55 off 42.6 0.0 42.6 0.92 1.23 yes",
    "Cool 6.0 72 3.92 12.5 3 *100.0 59 off 42.4 0.0 42.4 1.39 1.85 yes",
    "",
    "The towers can cool the building alone at wet bulbs up to 9.65 °C.",
    "* The fans are at their slowest. Cycle them, or bypass, to hold the setpoint.",
    "! The fans would cool the water below min_water_c. Use a bypass, even if they cycle.",
  ]
}

test "it says when the towers could work alone, but had better not" with scenarios {
  plant = example_with([("towers.cell_rating.fan_kw", "500")])
  shown = Printout(run_with("Fog,3,100\n", plant: plant).stdout)
  expect shown.rows[0].cell(:alone) == "could" and shown.rows[0].has_chillers()
  expect shown.notes[1].starts_with("could: ")
}

test "a mix of weather gets every note that it needs, and fails if any isn't met" with scenarios {
  plant = example_with([("towers.cell_rating.fan_kw", "500"), ("towers.min_fan_percent", "45")])
  ran = run_with("Frost,-40,70\nSteam,35,100\nFog,3,100\nSauna,50,90\nMuggy,34,70\n", plant: plant)
  expect ran.exit_code == 1
  expect Printout(ran.stdout).notes[1..] == [
    "could: The towers could do it alone, but running chillers takes less power.",
    "* The fans are at their slowest. Cycle them, or bypass, to hold the setpoint.",
    "NONE: No setpoint meets the load within the plant's limits, in 2 kinds of weather.",
  ]
}

test "it says if the towers can never work alone" with scenarios {
  (exchanger, note) = each(
    ("null", "The towers can't cool the building alone, since the plant has no heat exchanger."),
    (
      `{ "supply_c": 6, "return_c": 12, "approach_c": 1.5 }`,
      "The towers can't cool the building alone in any weather.",
    ),
  )
  plant = example_with([("heat_exchanger", exchanger)])
  expect body(run_with("", plant: plant)) == ["", note]
}

test "the towers work alone if the only setpoint for that is between two tenths" with scenarios {
  // The building needs 45 °F, the exchanger takes 5 °F, and the towers may go down to 40 °F.
  plant = example_with([
    ("heat_exchanger.supply_c", "7.22"),
    ("heat_exchanger.approach_c", "2.78"),
    ("towers.min_water_c", "4.44"),
  ])
  shown = Printout(run_with("Frost,-15,70\n", plant: plant).stdout)
  expect shown.row_texts()
    == ["Frost -15.0 70 -15.72 4.44 4 58.7 100 off 20.9 0.0 20.9 2.22 2.96 yes"]
  expect shown.notes == ["The towers can cool the building alone at wet bulbs up to -6.72 °C."]
}

test "the load is met if the only setpoints for that are between two tenths" with scenarios {
  // The chillers take water up to 91 °F, and in this air the towers can't get it down to 32.7 °C.
  plant = example_with([("chillers.curves.3.condenser_water_c", "32.78")])
  ran = run_with("Monsoon,30.36,100\n", plant: plant)
  expect ran.exit_code == 0
  row = Printout(ran.stdout).rows[0]
  expect row.cells_in([:air, :humidity, :wet_bulb]) == ["30.4", "100", "30.36"]
  expect 32.7 < row.number(:setpoint) < 32.8
}

test "the towers work alone if the exchanger is sized for exactly their flow" with scenarios {
  // The load warms 220 L/s by 5.6 °C, just as much as the building's water cools.
  plant = example_with([
    ("heat_load_kw", "5157.152"),
    ("towers.water_l_s", "220"),
    ("heat_exchanger", `{ "supply_c": 6.1, "return_c": 11.7, "approach_c": 1.1 }`),
  ])
  row = Printout(run_with("Frost,-30,70\n", plant: plant).stdout).rows[0]
  expect row.cells_in([:air, :humidity, :wet_bulb]) == ["-30.0", "70", "-30.22"]
  expect row.cells_in([:setpoint, :alone]) == ["5.0", "yes"]
}

test "bad input is refused, with the name of its file" with scenarios {
  expect run_on_files("plant", example_weather).exit_code == 2
  expect run_on_files("plant missing", example_weather)
    == refusal("missing: no such file or folder")
  expect run_with("Fahrenheit,95,50\n")
    == refusal("weather: dry_bulb_c: must be from -70 to 60, on line 2")
  plant = example_with([("towers.cell_rating.air_m3_s", "4.2")])
  expect run_with("", plant: plant)
    == refusal("plant: a cell's rated air flow is too small to carry its rated heat")
}

test "one humidity that's a fraction is enough to print no table" with scenarios {
  complaint = "looks like a fraction, but must be a percent, such as 60 for 0.6"
  expect run_with("Summer,27,50\nMild,15,0.6\n")
    == refusal("weather: humidity_percent: {complaint}, on line 3")
}

test "a damaged plant file is refused or planned for, with no panic" (
  position: u16,
  new_byte: u8?,
) {
  var source = copy example_plant.bytes
  index = Int(position) % source.size
  if new_byte is some(byte) { source[index] = byte } else { _ = source.remove(index) }
  damaged = Plant.from_json(source) catch _ { return }
  weathers = weather.from_csv("dry_bulb_c,humidity_percent\n20,50\n")
  expect Report(damaged, weathers).text().contains("The towers can")
}

test "each row is planned at its own load" with scenarios {
  expected = """
              Air  RH  Wet bulb    Load  Setpoint  Cells  Fans  Run  Chillers  Fans  Chillers  Total  Evap.  Makeup  Towers
    Weather    °C   %        °C      kW        °C     on     %    %        on    kW        kW     kW   m³/h    m³/h   alone
    Night     9.0  70      6.49  2000.0      12.5      4  66.9  100       off  28.4       0.0   28.4   2.03    2.71     yes
    Day       9.0  70      6.49  4000.0      18.0      4  62.5  100         3  23.1     308.5  331.6   4.23    5.65      no
    Weekend  27.0  50     19.53  1500.0      23.7      4  47.7  100         1   9.8     159.6  169.4   2.59    3.46      no

    At 1500.0 kW, the towers can cool the building alone at wet bulbs up to 9.65 °C.
    At 4000.0 kW, the towers can cool the building alone at wet bulbs up to 4.57 °C.
    """
  rows = "Night,9,70,2000\nDay,9,70,4000\nWeekend,27,50,1500\n"
  expect run_with(rows, columns: "heat_load_kw") == printed(expected)
}

test "equal loads get one note on the towers alone, and a load that isn't met gets one too"
    with scenarios {
  light = "At 1500.0 kW, the towers can cool the building alone at wet bulbs up to 9.65 °C."
  equal = Printout(run_with("A,27,50,1500\nB,27,50,1500.0\n", columns: "heat_load_kw").stdout)
  expect equal.notes == [light]

  unmet = Printout(run_with("A,27,50,20000\nB,27,50,1500\n", columns: "heat_load_kw").stdout)
  expect unmet.rows[0].text == "A 27.0 50 19.53 20000.0 NONE"
  expect unmet.notes[..2]
    == [light, "At 20000.0 kW, the towers can't cool the building alone in any weather."]
}

test "with no rows or no exchanger, the note names no load" with scenarios {
  empty = run_with("", columns: "heat_load_kw")
  expect empty.stdout.contains("Wet bulb  Load  Setpoint")
  expect body(empty) == ["", "The towers can cool the building alone at wet bulbs up to 4.57 °C."]

  plant = example_with([("heat_exchanger", "null")])
  ran = run_with("A,27,50,1500\nB,27,50,3000\n", columns: "heat_load_kw", plant: plant)
  expect Printout(ran.stdout).notes
    == ["The towers can't cool the building alone, since the plant has no heat exchanger."]
}

test "hours follow the load, in every row and whatever the file's order" with scenarios {
  ran = run_with("Full,27,50,10,5800\nOver,27,50,0.5,7000\n", columns: "hours,heat_load_kw")
  expect ran.stdout.contains("Wet bulb    Load   Time  Setpoint")
  expect Printout(ran.stdout).row_texts() == [
    "Full 27.0 50 19.53 5800.0 10.00 25.9 4 93.0 100 3 72.5 747.4 819.9 8.56 11.41 no",
    "Over 27.0 50 19.53 7000.0 0.50 NONE",
  ]
  expect run_with("", columns: "hours").stdout.contains("Wet bulb  Time  Setpoint")
}

test "totals go by each row's hours, and a row that isn't met adds only to those" with scenarios {
  expected = """
              Air  RH  Wet bulb     Time  Setpoint  Cells  Fans  Run  Chillers  Fans  Chillers  Total  Evap.  Makeup  Towers
    Weather    °C   %        °C        h        °C     on     %    %        on    kW        kW     kW   m³/h    m³/h   alone
    Winter    2.0  80      0.76  3000.00      12.5      4  72.0  100       off  36.2       0.0   36.2   3.33    4.44     yes
    Mild     15.0  60     10.82  4200.50      18.8      4  80.9  100         3  49.4     324.6  374.0   4.83    6.45      no
    Summer   27.0  50     19.53  1557.25      25.1      4  80.6  100         3  47.2     459.1  506.3   6.08    8.10      no
    Muggy    34.0  70     29.15     0.00      32.6      4  78.8  100         3  42.4     664.9  707.3   6.26    8.35      no
    Steamy   36.0  82     33.11     2.25      NONE

    The towers can cool the building alone at wet bulbs up to 4.57 °C.
    NONE: No setpoint meets the load within the plant's limits, in 1 kind of weather.

    Totals                 Best
    Hours met           8757.75
    Hours not met          2.25
    Hours towers alone  3000.00
    Fans kWh             389363
    Chillers kWh        2078319
    Total kWh           2467682
    Makeup m³           53013.9
    """
  rows =
    "Winter,2,80,3000\nMild,15,60,4200.5\nSummer,27,50,1557.25\nMuggy,34,70,0\nSteamy,36,82,2.25\n"
  expect run_with(rows, options: "--totals", columns: "hours") == printed(expected, exit_code: 1)
}

test "hours when the towers only could work alone aren't counted as theirs" with scenarios {
  plant = example_with([("towers.cell_rating.fan_kw", "500")])
  shown = Printout(run_with("Frost,-40,70\nFog,3,100\n", options: "--totals", plant: plant).stdout)
  expect shown.rows.map(row => row.cell(:alone)) == ["yes", "could"]
  expect shown.total(:hours_met) == "2.00" and shown.total(:hours_not_met) == "0.00"
  expect shown.total(:hours_towers_alone) == "1.00"
}

test "one blank load is enough to print no totals" with scenarios {
  rows = "Winter,2,80,2800,10\nMild,15,60,,10\n"
  expect run_with(rows, options: "--totals", columns: "heat_load_kw,hours")
    == refusal("weather: heat_load_kw: is empty, but must be a number, on line 3")
}

test "the fixed plan ends each row that's met, and gets no mark or note" with scenarios {
  // At 35 °C, one chiller draws 278.9 kW, and the fans cycle at their slowest.
  rows = "Light,27,50,1500\nSteam,35,100,1500\n"
  ran = run_with(rows, options: "--fixed 35", columns: "heat_load_kw")
  expect Printout(ran.stdout).row_texts() == [
    "Light 27.0 50 19.53 1500.0 23.7 4 47.7 100 1 9.8 159.6 169.4 2.59 3.46 no 35.0 279.3",
    "Steam 35.0 100 35.00 1500.0 NONE",
  ]
  expect not ran.stdout.contains("*")
}

test "a fixed setpoint has to be in tenths, above 0 and at most 70" with scenarios {
  for value in ["26.55", "0", "-3", "70.1", "warm", "NaN"] {
    ran = run_with("Mild,15,60\n", options: "--fixed {value}")
    expect ran.exit_code == 2 and ran.stdout == "" and ran.stderr.lines()[0].contains("--fixed")
  }

  for value in ["0.1", "27.00", "35"] {
    expect run_with("Mild,15,60\n", options: "--fixed {value}").exit_code == 0
  }

  plant = example_with([("chillers.curves.3.condenser_water_c", "70")])
  expect run_with("Mild,15,60\n", options: "--fixed 70", plant: plant).exit_code == 0
}

test "a year is compared with a fixed setpoint, which drifts up in muggy weather" with scenarios {
  expected = """
              Air  RH  Wet bulb    Load     Time  Setpoint  Cells  Fans  Run  Chillers  Fans  Chillers  Total  Evap.  Makeup  Towers  Fixed  Fixed
    Weather    °C   %        °C      kW        h        °C     on     %    %        on    kW        kW     kW   m³/h    m³/h   alone     °C     kW
    Winter    2.0  80      0.76  2800.0  3000.00      12.5      4  51.4  100       off  13.2       0.0   13.2   2.31    3.08     yes   12.5   13.2
    Mild     15.0  60     10.82  3000.0  4000.00      18.0      4  70.8  100         3  33.1     226.6  259.7   3.67    4.90      no   27.0  381.1
    Summer   27.0  50     19.53  3600.0  1700.00      24.8      4  78.5  100         3  43.6     406.3  449.9   5.55    7.40      no   27.0  473.7
    Muggy    34.0  70     29.15  4000.0    60.00      32.6      4  78.8  100         3  42.4     664.9  707.3   6.26    8.35      no   31.8  720.8

    At 2800.0 kW, the towers can cool the building alone at wet bulbs up to 7.06 °C.
    At 4000.0 kW, the towers can cool the building alone at wet bulbs up to 4.57 °C.

    Totals                 Best    Fixed    Saved
    Hours met           8760.00
    Hours not met          0.00
    Hours towers alone  3000.00
    Fans kWh             248499    76384  -172115
    Chillers kWh        1636930  2336150   699219
    Total kWh           1885429  2412533   527104
    Makeup m³           41929.3  41622.3   -307.0
    """
  expect run_on_files("--fixed 27 plant weather", example_year) == printed(expected)
}

test "a fixed setpoint that's too cold for the chillers or the towers drifts up" with scenarios {
  expected = """
              Air  RH  Wet bulb  Setpoint  Cells  Fans  Run  Chillers  Fans  Chillers  Total  Evap.  Makeup  Towers  Fixed  Fixed
    Weather    °C   %        °C        °C     on     %    %        on    kW        kW     kW   m³/h    m³/h   alone     °C     kW
    Winter    2.0  80      0.76      18.0      4  45.6  100         3   9.2     308.5  317.7   3.80    5.07      no   18.0  317.7
    Summer   27.0  50     19.53      25.1      4  80.6  100         3  47.2     459.1  506.3   6.08    8.10      no   24.0  520.7

    The towers can't cool the building alone, since the plant has no heat exchanger.

    Totals              Best  Fixed  Saved
    Hours met           2.00
    Hours not met       0.00
    Hours towers alone  0.00
    Fans kWh              56     99     42
    Chillers kWh         768    740    -28
    Total kWh            824    838     14
    Makeup m³           13.2   13.4    0.3
    """
  rows = "Winter,2,80\nSummer,27,50\n"
  plant = example_with([("heat_exchanger", "null")])
  expect run_with(rows, options: "--fixed 15", plant: plant) == printed(expected)
}

test "a fixed setpoint that would overload the chillers drifts down" with scenarios {
  expected = """
              Air  RH  Wet bulb    Load   Time  Setpoint  Cells  Fans  Run  Chillers  Fans  Chillers  Total  Evap.  Makeup  Towers  Fixed  Fixed
    Weather    °C   %        °C      kW      h        °C     on     %    %        on    kW        kW     kW   m³/h    m³/h   alone     °C     kW
    Full     27.0  50     19.53  5800.0  10.00      25.9      4  93.0  100         3  72.5     747.4  819.9   8.56   11.41      no   32.2  986.3
    Over     27.0  50     19.53  7000.0   0.50      NONE

    At 5800.0 kW, the towers can cool the building alone at wet bulbs up to -0.82 °C.
    At 7000.0 kW, the towers can cool the building alone at wet bulbs up to -6.15 °C.
    NONE: No setpoint meets the load within the plant's limits, in 1 kind of weather.

    Totals               Best  Fixed  Saved
    Hours met           10.00
    Hours not met        0.50
    Hours towers alone   0.00
    Fans kWh              725     73   -652
    Chillers kWh         7474   9791   2316
    Total kWh            8199   9863   1664
    Makeup m³           114.1  112.0   -2.2
    """
  rows = "Full,27,50,5800,10\nOver,27,50,7000,0.5\n"
  expect run_with(rows, options: "--fixed 34.5", columns: "heat_load_kw,hours")
    == printed(expected, exit_code: 1)
}

test "fans cycle at a fixed setpoint too" with scenarios {
  expected = """
              Air  RH  Wet bulb   Load  Setpoint  Cells    Fans  Run  Chillers  Fans  Chillers  Total  Evap.  Makeup  Towers  Fixed  Fixed
    Weather    °C   %        °C     kW        °C     on       %    %        on    kW        kW     kW   m³/h    m³/h   alone     °C     kW
    Mild     15.0  60     10.82  500.0      12.5      3  *100.0   83       off  58.0       0.0   58.0   1.03    1.38     yes   12.5   58.0
    Summer   27.0  50     19.53  500.0      24.3      3  *100.0   29         1  19.6      73.3   92.9   0.96    1.28      no   29.4  105.5

    At 500.0 kW, the towers can cool the building alone at wet bulbs up to 11.57 °C.
    * The fans are at their slowest. Cycle them, or bypass, to hold the setpoint.

    Totals              Best  Fixed  Saved
    Hours met           2.00
    Hours not met       0.00
    Hours towers alone  1.00
    Fans kWh              78     68     -9
    Chillers kWh          73     95     22
    Total kWh            151    164     13
    Makeup m³            2.7    2.5   -0.2
    """
  plant = example_with([("towers.min_fan_percent", "100")])
  rows = "Mild,15,60,500\nSummer,27,50,500\n"
  expect run_with(rows, options: "--totals --fixed 29.4", columns: "heat_load_kw", plant: plant)
    == printed(expected)
}

test "with no rows, every total is zero" with scenarios {
  expect body(run_with("", options: "--fixed 27")) == [
    "",
    "The towers can cool the building alone at wet bulbs up to 4.57 °C.",
    "",
    "Totals Best Fixed Saved",
    "Hours met 0.00",
    "Hours not met 0.00",
    "Hours towers alone 0.00",
    "Fans kWh 0 0 0",
    "Chillers kWh 0 0 0",
    "Total kWh 0 0 0",
    "Makeup m³ 0.0 0.0 0.0",
  ]
}

test "setpoints are rounded to half degrees, and the rest of each row follows" with scenarios {
  expected = """
               Air  RH  Wet bulb  Setpoint  Cells  Fans  Run  Chillers  Fans  Chillers  Total  Evap.  Makeup  Towers
    Weather     °C   %        °C        °C     on     %    %        on    kW        kW     kW   m³/h    m³/h   alone
    Winter     2.0  80      0.76      12.5      4  72.0  100       off  36.2       0.0   36.2   3.33    4.44     yes
    Mild      15.0  60     10.82      19.0      4  78.7  100         3  45.4     328.6  374.1   4.83    6.44      no
    Summer    27.0  50     19.53      25.0      4  82.1  100         3  49.9     456.5  506.4   6.09    8.12      no
    Dry heat  40.0  15     20.33      26.0      4  76.3  100         3  39.9     482.1  522.0   8.21   10.94      no
    Muggy     34.0  70     29.15      32.5      4  80.7  100         3  45.6     661.8  707.3   6.27    8.36      no

    The towers can cool the building alone at wet bulbs up to 4.57 °C.
    """
  rows = "Winter,2,80\nMild,15,60\nSummer,27,50\nDry heat,40,15\nMuggy,34,70\n"
  expect run_with(rows, options: "--step 0.5") == printed(expected)
}

test "setpoints are rounded to whole degrees, and a half goes up" with scenarios {
  expected = """
              Air  RH  Wet bulb  Setpoint  Cells  Fans  Run  Chillers  Fans  Chillers  Total  Evap.  Makeup  Towers
    Weather    °C   %        °C        °C     on     %    %        on    kW        kW     kW   m³/h    m³/h   alone
    Mild     15.0  60     10.82      19.0      4  78.7  100         3  45.4     328.6  374.1   4.83    6.44      no
    Warm     24.0  60     18.60      24.0      4  86.8  100         3  59.2     431.1  490.2   5.66    7.55      no
    Halfway  26.0  51     18.87      25.0      4  75.4  100         3  38.7     456.5  495.3   5.92    7.89      no
    Sticky   34.0  71     29.32      33.0      4  73.9  100         3  35.0     677.4  712.4   6.21    8.28      no

    The towers can cool the building alone at wet bulbs up to 4.57 °C.
    """
  rows = "Mild,15,60\nWarm,24,60\nHalfway,26,51\nSticky,34,71\n"
  expect run_with(rows, options: "--step 1") == printed(expected)
}

test "the towers' setpoint alone is rounded, but their limit is as it was" with scenarios {
  expected = """
                  Air  RH  Wet bulb  Setpoint  Cells  Fans  Run  Chillers  Fans  Chillers  Total  Evap.  Makeup  Towers
    Weather        °C   %        °C        °C     on     %    %        on    kW        kW     kW   m³/h    m³/h   alone
    Hard frost  -15.0  70    -15.72      12.0      4  36.0  100       off   4.8       0.0    4.8   2.61    3.48     yes
    Winter        2.0  80      0.76      12.0      4  76.1  100       off  42.7       0.0   42.7   3.32    4.42     yes

    The towers can cool the building alone at wet bulbs up to 4.29 °C.
    """
  rows = "Hard frost,-15,70\nWinter,2,80\n"
  plant = example_with([("heat_exchanger.approach_c", "1.7")])
  expect run_with(rows, options: "--step 1", plant: plant) == printed(expected)
}

test "cycling fans take the share of time that the rounded setpoint needs" with scenarios {
  expected = """
              Air  RH  Wet bulb   Load  Setpoint  Cells    Fans  Run  Chillers  Fans  Chillers  Total  Evap.  Makeup  Towers
    Weather    °C   %        °C     kW        °C     on       %    %        on    kW        kW     kW   m³/h    m³/h   alone
    Summer   27.0  50     19.53  500.0      24.0      3  *100.0   31         1  21.0      72.0   93.0   0.98    1.31      no
    Muggy    34.0  70     29.15  500.0      33.0      3  *100.0   29         1  18.9     113.9  132.8   0.93    1.24      no

    At 500.0 kW, the towers can cool the building alone at wet bulbs up to 11.57 °C.
    * The fans are at their slowest. Cycle them, or bypass, to hold the setpoint.
    """
  plant = example_with([("towers.min_fan_percent", "100")])
  rows = "Summer,27,50,500\nMuggy,34,70,500\n"
  expect run_with(rows, options: "--step 1", columns: "heat_load_kw", plant: plant)
    == printed(expected)
}

test "totals add up the rounded plans, and a row that isn't met stays so" with scenarios {
  expected = """
              Air  RH  Wet bulb    Load     Time  Setpoint  Cells  Fans  Run  Chillers  Fans  Chillers  Total  Evap.  Makeup  Towers
    Weather    °C   %        °C      kW        h        °C     on     %    %        on    kW        kW     kW   m³/h    m³/h   alone
    Summer   27.0  50     19.53  3600.0  1700.00      25.0      4  75.7  100         3  39.1     411.1  450.2   5.52    7.36      no
    Over     27.0  50     19.53  7000.0     0.50      NONE

    At 3600.0 kW, the towers can cool the building alone at wet bulbs up to 5.41 °C.
    At 7000.0 kW, the towers can cool the building alone at wet bulbs up to -6.15 °C.
    NONE: No setpoint meets the load within the plant's limits, in 1 kind of weather.

    Totals                 Best
    Hours met           1700.00
    Hours not met          0.50
    Hours towers alone     0.00
    Fans kWh              66468
    Chillers kWh         698833
    Total kWh            765301
    Makeup m³           12515.7
    """
  rows = "Summer,27,50,3600,1700\nOver,27,50,7000,0.5\n"
  expect run_with(rows, options: "--totals --step 0.5", columns: "heat_load_kw,hours")
    == printed(expected, exit_code: 1)
}

test "the saving is that of the rounded plans, and fixed plans with chillers aren't rounded"
    with scenarios {
  expected = """
              Air  RH  Wet bulb    Load     Time  Setpoint  Cells  Fans  Run  Chillers  Fans  Chillers  Total  Evap.  Makeup  Towers  Fixed  Fixed
    Weather    °C   %        °C      kW        h        °C     on     %    %        on    kW        kW     kW   m³/h    m³/h   alone     °C     kW
    Winter    2.0  80      0.76  2800.0  3000.00      12.0      4  54.3  100       off  15.5       0.0   15.5   2.30    3.07     yes   12.0   15.5
    Mild     15.0  60     10.82  3000.0  4000.00      18.0      4  70.8  100         3  33.1     226.6  259.7   3.67    4.90      no   27.0  381.1
    Summer   27.0  50     19.53  3600.0  1700.00      25.0      4  75.7  100         3  39.1     411.1  450.2   5.52    7.36      no   27.0  473.7
    Sticky   34.0  71     29.32  4000.0    60.00      33.0      4  73.9  100         3  35.0     677.4  712.4   6.21    8.28      no   31.9  727.0

    At 2800.0 kW, the towers can cool the building alone at wet bulbs up to 6.81 °C.
    At 4000.0 kW, the towers can cool the building alone at wet bulbs up to 4.29 °C.

    Totals                 Best    Fixed    Saved
    Hours met           8760.00
    Hours not met          0.00
    Hours towers alone  3000.00
    Fans kWh             247465    83641  -163824
    Chillers kWh        1645762  2336334   690572
    Total kWh           1893226  2419975   526748
    Makeup m³           41822.2  41583.3   -238.9
    """
  rows =
    "Winter,2,80,2800,3000\nMild,15,60,3000,4000\nSummer,27,50,3600,1700\nSticky,34,71,4000,60\n"
  plant = example_with([("heat_exchanger.approach_c", "1.7")])
  expect run_with(rows, options: "--fixed 27 --step 1", columns: "heat_load_kw,hours", plant: plant)
    == printed(expected)
}

test "a step has to be 0.5 or 1, however it's spelled" with scenarios {
  for value in ["0.3", "0.1", "0", "-1", "1.5", "2", "0.51", "0.999", "half", "NaN"] {
    ran = run_with("Mild,15,60\n", options: "--step {value}")
    expect ran.exit_code == 2 and ran.stdout == "" and ran.stderr.lines()[0].contains("--step")
  }

  for (value, setpoint) in [("1.0", "33.0"), ("1.000", "33.0"), ("0.50", "32.5"), (".5", "32.5")] {
    row = Printout(run_with("Muggy,34,70\n", options: "--step {value}").stdout).rows[0]
    expect row.cells_in([:wet_bulb, :setpoint]) == ["29.15", setpoint]
  }

  expect run_on_files("--help", example_weather).stdout.contains("--step CELSIUS")
}

test "the mark for the slowest fans speaks of the rounded plan" with scenarios {
  plant = example_with([("towers.min_fan_percent", "35.5")])
  expect run_with("Frost,-15,70\n", plant: plant).stdout.count("*") == 2
  expect run_with("Frost,-15,70\n", options: "--step 1", plant: plant).stdout.count("*") == 0
}

test "a setpoint is only rounded to one that works, and a note says if there's none"
    with scenarios {
  // The exchanger needs 12.5 °C or less, and in the fog the towers can't get down to 12 °C.
  ran = run_with("Winter,2,80\nFog,4.5,100\n", options: "--step 1")
  expect ran.exit_code == 0
  expect body(ran) == [
    "Winter 2.0 80 0.76 12.0 4 76.1 100 off 42.7 0.0 42.7 3.32 4.42 yes",
    Printout(run_with("Fog,4.5,100\n").stdout).rows[0].text,
    "",
    "The towers can cool the building alone at wet bulbs up to 4.57 °C.",
    "Not rounded: No multiple of the step works without switching the chillers, in 1 kind of weather.",
  ]
}

test "a rounded plan may lose to its fixed plan, if the total doesn't" with scenarios {
  rows = each("Summer,27,50,1000\nMild,15,60,1000\n", "Summer,27,50,0\nWinter,2,80,1000\n")
  ran = run_with(rows, options: "--fixed 25.1 --step 1", columns: "hours")
  shown = Printout(ran.stdout)
  hours = shown.rows[0].cell(:time)
  expect shown.rows[0].text
    == "Summer 27.0 50 19.53 {hours} 25.0 4 82.1 100 3 49.9 456.5 506.4 6.09 8.12 no 25.1 506.3"
  expect not ran.stdout.contains("Left fixed") and not shown.total(:total_kwh, :saved).contains("-")
}

test "if rounding would make the total saving negative, just the rows that lose are left fixed"
    with scenarios {
  rows = "Summer,27,50,1000\nMild,15,60,0.01\nWinter,2,80,10\n"
  ran = run_with(rows, options: "--fixed 25.1 --step 1", columns: "hours")
  expect ran.exit_code == 0

  shown = Printout(ran.stdout)
  expect shown.row_texts() == [
    "Summer 27.0 50 19.53 1000.00 25.1 4 80.6 100 3 47.2 459.1 506.3 6.08 8.10 no 25.1 506.3",
    "Mild 15.0 60 10.82 0.01 19.0 4 78.7 100 3 45.4 328.6 374.1 4.83 6.44 no 25.1 465.1",
    "Winter 2.0 80 0.76 10.00 12.0 4 76.1 100 off 42.7 0.0 42.7 3.32 4.42 yes 12.0 42.7",
  ]
  expect shown.notes == [
    "The towers can cool the building alone at wet bulbs up to 4.57 °C.",
    "Left fixed: The fixed plan takes less power than the rounded one, in 1 kind of weather.",
  ]
  expect shown.total(:total_kwh, :saved) == "1"
}

test "a fixed setpoint in whole degrees can beat the rounded one too" with scenarios {
  plant = example_with([("heat_load_kw", "500"), ("towers.min_fan_percent", "100")])

  // Its rounded plan is at 33 °C, and takes 132.8 kW.
  rows = "Muggy,34,70,1000\n"
  ran = run_with(rows, options: "--fixed 32 --step 1", columns: "hours", plant: plant)
  shown = Printout(ran.stdout)
  expect shown.rows[0].text
    == "Muggy 34.0 70 29.15 1000.00 32.0 3 *100.0 37 1 24.1 108.5 132.6 0.99 1.32 no 32.0 132.6"
  expect shown.total(:total_kwh, :saved) == "0" and shown.total(:makeup_m3, :saved) == "0.0"
}

test "a plan that would freeze the towers is marked, at its row's own load" with scenarios {
  expected = """
               Air  RH  Wet bulb    Load  Setpoint  Cells   Fans  Run  Chillers  Fans  Chillers  Total  Evap.  Makeup  Towers
    Weather     °C   %        °C      kW        °C     on      %    %        on    kW        kW     kW   m³/h    m³/h   alone
    Night    -25.0  70    -25.34  1000.0      !5.0      3  *20.0  100       off   0.6       0.0    0.6   0.44    0.58     yes
    Day      -25.0  70    -25.34  4000.0       5.0      4   39.8  100       off   6.8       0.0    6.8   1.89    2.52     yes
    Mild      15.0  60     10.82  1000.0      18.0      4   25.3  100         1   1.5      75.5   77.0   1.26    1.68      no

    At 1000.0 kW, the towers can cool the building alone at wet bulbs up to 2.43 °C.
    At 4000.0 kW, the towers can cool the building alone at wet bulbs up to -5.93 °C.
    * The fans are at their slowest. Cycle them, or bypass, to hold the setpoint.
    ! The fans would cool the water below min_water_c. Use a bypass, even if they cycle.
    """
  rows = "Night,-25,70,1000\nDay,-25,70,4000\nMild,15,60,1000\n"
  plant = example_with([("heat_exchanger", `{ "supply_c": 7, "return_c": 13, "approach_c": 2 }`)])
  expect run_with(rows, columns: "heat_load_kw", plant: plant) == printed(expected)
}

test "a rounded plan with chillers may need a bypass, but the fixed plan isn't marked"
    with scenarios {
  expected = """
                  Air  RH  Wet bulb    Load  Setpoint  Cells    Fans  Run  Chillers  Fans  Chillers  Total  Evap.  Makeup  Towers  Fixed  Fixed
    Weather        °C   %        °C      kW        °C     on       %    %        on    kW        kW     kW   m³/h    m³/h   alone     °C     kW
    Hard frost  -15.0  70    -15.72  1500.0     !20.0      3  *100.0   40         1  31.0     132.1  163.1   1.16    1.54      no   19.0  163.5
    Summer       27.0  50     19.53   500.0      24.0      3  *100.0   31         1  21.0      72.0   93.0   0.98    1.31      no   20.3  145.3

    The towers can't cool the building alone, since the plant has no heat exchanger.
    * The fans are at their slowest. Cycle them, or bypass, to hold the setpoint.
    ! The fans would cool the water below min_water_c. Use a bypass, even if they cycle.

    Totals              Best  Fixed  Saved
    Hours met           2.00
    Hours not met       0.00
    Hours towers alone  0.00
    Fans kWh              52    124     72
    Chillers kWh         204    184    -20
    Total kWh            256    309     53
    Makeup m³            2.8    4.3    1.5
    """
  plant = example_with([
    ("heat_exchanger", "null"),
    ("towers.min_fan_percent", "100"),
    ("towers.min_water_c", "17"),
  ])
  rows = "Hard frost,-15,70,1500\nSummer,27,50,500\n"
  expect run_with(rows, options: "--fixed 19 --step 1", columns: "heat_load_kw", plant: plant)
    == printed(expected)
}

test "the note on the bypass is given once, between the notes on * and NONE" with scenarios {
  rows = "Night,-25,70,1000\nSteam,35,100,1000\nDawn,-30,70,1000\n"
  plant = example_with([("heat_exchanger", `{ "supply_c": 7, "return_c": 13, "approach_c": 2 }`)])
  ran = run_with(rows, columns: "heat_load_kw", plant: plant)
  expect ran.exit_code == 1 and ran.stdout.count("!5.0") == 2
  expect Printout(ran.stdout).notes[1..].map(note => "{note.first_bytes(5)}")
    == ["* The", "! The", "NONE:"]
}

test "a nearly right heading is refused, with its right spelling" with scenarios {
  (heading, column) = each(
    ("Heat_Load_kW", "heat_load_kw"),
    ("Heat Load (kW)", "heat_load_kw"),
    ("Hours", "hours"),
    ("hours\u{a0}", "hours"),
  )
  expect run_with("Mild,15,60,100\n", options: "--totals", columns: heading)
    == refusal("weather: column 4's heading must be spelled exactly \"{column}\", on line 1")
}

fn too_warm(limit: Celsius) -> CommandResult {
  refusal("--fixed: must be at most {limit} °C, the chillers' warmest curve")
}

test "a fixed setpoint in Fahrenheit is refused with the chillers' limit, even above 70"
    with scenarios {
  for value in ["35.1", "65", "70", "85"] {
    expect run_with("Mild,15,60\n", options: "--fixed {value}") == too_warm(35)
  }
}

test "the warmest curve itself is accepted, and Hour and NAME are ignored" with scenarios {
  expected = """
              Air  RH  Wet bulb  Setpoint  Cells  Fans  Run  Chillers  Fans  Chillers  Total  Evap.  Makeup  Towers  Fixed  Fixed
    Weather    °C   %        °C        °C     on     %    %        on    kW        kW     kW   m³/h    m³/h   alone     °C     kW
    Mild     15.0  60     10.82      18.8      4  80.9  100         3  49.4     324.6  374.0   4.83    6.45      no   35.0  742.4

    The towers can cool the building alone at wet bulbs up to 4.57 °C.

    Totals              Best  Fixed  Saved
    Hours met           1.00
    Hours not met       0.00
    Hours towers alone  0.00
    Fans kWh              49      1    -49
    Chillers kWh         325    742    417
    Total kWh            374    742    368
    Makeup m³            6.4    7.2    0.7
    """
  expect run_with("Mild,15,60,13,Airport\n", options: "--fixed 35", columns: "Hour,NAME")
    == printed(expected)
}

test "the limit on a fixed setpoint is the plant's own, to a hundredth, whatever the weather"
    with scenarios {
  limit = Celsius.units(each(3001, 3279, 3280, 3281, 7000))
  rows = each("", "Winter,2,80\n", "Summer,27,50\n", "Sauna,60,100\n")
  plant = example_with([("chillers.curves.3.condenser_water_c", "{limit}")])
  ran = run_with(rows, options: "--fixed 32.8", plant: plant)
  if limit < 32.8 { expect ran == too_warm(limit) } else { expect ran.stdout.contains("Saved") }
}

test "ditto marks are refused, and don't swallow a row" with scenarios {
  file = "dry_bulb_c,humidity_percent,note\n15,60,est.\n20,60,\"\n25,60,\"\n"
  expect run_on_files("--totals plant weather", file)
    == refusal("weather: a quote isn't closed, on line 3")
}

test "blank rows are skipped, above and below the header" with scenarios {
  expected = """
              Air  RH  Wet bulb   Time  Setpoint  Cells  Fans  Run  Chillers  Fans  Chillers  Total  Evap.  Makeup  Towers
    Weather    °C   %        °C      h        °C     on     %    %        on    kW        kW     kW   m³/h    m³/h   alone
    Mild     15.0  60     10.82  10.00      18.8      4  80.9  100         3  49.4     324.6  374.0   4.83    6.45      no
    Summer   27.0  50     19.53   5.00      25.1      4  80.6  100         3  47.2     459.1  506.3   6.08    8.10      no

    The towers can cool the building alone at wet bulbs up to 4.57 °C.

    Totals               Best
    Hours met           15.00
    Hours not met        0.00
    Hours towers alone   0.00
    Fans kWh              730
    Chillers kWh         5541
    Total kWh            6271
    Makeup m³           105.0
    """
  header = "name, dry_bulb_c, humidity_percent, hours"
  rows = "Mild, 15, 60, 10\n, , , \n\t\n,\nSummer, 27, 50, 5\n,,,,,\n \n"
  expect run_on_files("--totals plant weather", ",,\n \n{header}\n{rows}") == printed(expected)
}
