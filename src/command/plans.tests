// Which plan the command shows, for the weather and the plant that it's given.
import server/scenarios
import ../main { body, example_with, printed, run_on_files, run_with }
import ../printout { Printout }

test "weather that the plant can't cope with is marked, and the rest is still planned"
    with scenarios {
  ran = run_with("Steam,35,100\nWinter,2,80\n")
  expect ran.exit_code == 1
  expect body(ran) == [
    "Steam 35.0 100 35.00 NONE",
    "Winter 2.0 80 0.76 12.5 4 72.0 100 off 36.2 0.0 36.2 3.33 4.44 yes",
    "",
    "The towers can cool the building alone at wet bulbs up to 4.57 °C.",
    "NONE: No setpoint meets the load within the plant's limits, in 1 kind of weather.",
  ]
}

test "weather with no name counts toward the exit code too" with scenarios {
  ran = run_with(",35,99.6\n")
  expect ran.exit_code == 1
  expect Printout(ran.stdout).row_texts() == ["35.0 100 34.94 NONE"]
}

test "dense air lets the towers work alone on a cool day, and light air fails a steamy one"
    with scenarios {
  ran = run_with("Cool,6,72\nSteamy,36,82\n")
  expect ran.exit_code == 1
  expect Printout(ran.stdout).row_texts() == [
    "Cool 6.0 72 3.92 12.5 4 93.6 100 off 78.5 0.0 78.5 3.67 4.89 yes",
    "Steamy 36.0 82 33.11 NONE",
  ]
}

test "the air's density goes with both the site's height and the weather" with scenarios {
  plant = example_with([("elevation_m", "1600")])
  expect body(run_with("Winter,2,80\nDry heat,40,15\n", plant: plant)) == [
    "Winter 2.0 80 0.62 12.5 4 75.1 100 off 33.8 0.0 33.8 3.60 4.80 yes",
    "Dry heat 40.0 15 19.17 24.5 4 85.2 100 3 45.9 443.8 489.7 8.28 11.04 no",
    "",
    "The towers can cool the building alone at wet bulbs up to 4.15 °C.",
  ]
}

test "even the driest air has the density of saturated air at its wet bulb" with scenarios {
  ran = run_with("Bone dry,40,0\nDesert,40,1\n")
  expect Printout(ran.stdout).row_texts() == [
    "Bone dry 40.0 0 14.55 21.6 4 79.0 100 3 45.3 381.5 426.8 8.93 11.91 no",
    "Desert 40.0 1 14.97 21.9 4 79.0 100 3 45.2 387.7 432.9 8.88 11.84 no",
  ]
}

test "three cells at their rating are shown at full speed and their rated power" with scenarios {
  plant = example_with([
    ("heat_load_kw", "4144.14"),
    ("towers.cells", "4"),
    ("towers.water_l_s", "180"),
    ("heat_exchanger.supply_c", "31"),
    ("heat_exchanger.return_c", "37"),
  ])
  expect body(run_with("Rated,25.5,100\n", plant: plant)) == [
    "Rated 25.5 100 25.50 29.5 3 100.0 100 off 66.0 0.0 66.0 4.63 6.18 yes",
    "",
    "The towers can cool the building alone at wet bulbs up to 25.50 °C.",
  ]
}

test "it says if the towers can never work alone" with scenarios {
  (exchanger, note) = each(
    ("null", "The towers can't cool the building alone, since the plant has no heat exchanger."),
    (
      `{ "supply_c": 6, "return_c": 12, "approach_c": 1.5 }`,
      "The towers can't cool the building alone in any weather.",
    ),
  )
  plant = example_with([("heat_exchanger", exchanger)])
  expect body(run_with("", plant: plant)) == ["", note]
}

test "the towers work alone if the only setpoint for that is between two tenths" with scenarios {
  // The building needs 45 °F, the exchanger takes 5 °F, and the towers may go down to 40 °F.
  plant = example_with([
    ("heat_exchanger.supply_c", "7.22"),
    ("heat_exchanger.approach_c", "2.78"),
    ("towers.min_water_c", "4.44"),
  ])
  shown = Printout(run_with("Frost,-15,70\n", plant: plant).stdout)
  expect shown.row_texts()
    == ["Frost -15.0 70 -15.72 4.44 4 58.7 100 off 20.9 0.0 20.9 2.22 2.96 yes"]
  expect shown.notes == ["The towers can cool the building alone at wet bulbs up to -6.72 °C."]
}

test "the load is met if the only setpoints for that are between two tenths" with scenarios {
  // The chillers take water up to 91 °F, and in this air the towers can't get it down to 32.7 °C.
  plant = example_with([("chillers.curves.3.condenser_water_c", "32.78")])
  ran = run_with("Monsoon,30.36,100\n", plant: plant)
  expect ran.exit_code == 0
  row = Printout(ran.stdout).rows[0]
  expect row.cells_in([:air, :humidity, :wet_bulb]) == ["30.4", "100", "30.36"]
  expect 32.7 < row.number(:setpoint) < 32.8
}

test "the towers work alone if the exchanger is sized for exactly their flow" with scenarios {
  // The load warms 220 L/s by 5.6 °C, just as much as the building's water cools.
  plant = example_with([
    ("heat_load_kw", "5157.152"),
    ("towers.water_l_s", "220"),
    ("heat_exchanger", `{ "supply_c": 6.1, "return_c": 11.7, "approach_c": 1.1 }`),
  ])
  row = Printout(run_with("Frost,-30,70\n", plant: plant).stdout).rows[0]
  expect row.cells_in([:air, :humidity, :wet_bulb]) == ["-30.0", "70", "-30.22"]
  expect row.cells_in([:setpoint, :alone]) == ["5.0", "yes"]
}

test "blank rows are skipped, above and below the header" with scenarios {
  expected = """
              Air  RH  Wet bulb   Time  Setpoint  Cells  Fans  Run  Chillers  Fans  Chillers  Total  Evap.  Makeup  Towers
    Weather    °C   %        °C      h        °C     on     %    %        on    kW        kW     kW   m³/h    m³/h   alone
    Mild     15.0  60     10.82  10.00      18.8      4  80.9  100         3  49.4     324.6  374.0   4.83    6.45      no
    Summer   27.0  50     19.53   5.00      25.1      4  80.6  100         3  47.2     459.1  506.3   6.08    8.10      no

    The towers can cool the building alone at wet bulbs up to 4.57 °C.

    Totals               Best
    Hours met           15.00
    Hours not met        0.00
    Hours towers alone   0.00
    Fans kWh              730
    Chillers kWh         5541
    Total kWh            6271
    Makeup m³           105.0
    """
  header = "name, dry_bulb_c, humidity_percent, hours"
  rows = "Mild, 15, 60, 10\n, , , \n\t\n,\nSummer, 27, 50, 5\n,,,,,\n \n"
  expect run_on_files("--totals plant weather", ",,\n \n{header}\n{rows}") == printed(expected)
}
