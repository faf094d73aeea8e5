// Fans that cycle, and the marks and notes that a row can get.
import server/scenarios
import ../main { body, example_with, printed, run_on_files, run_with }
import ../printout { Printout }

test "fans that can go no slower are marked" with scenarios {
  plant = example_with([("heat_load_kw", "500")])
  shown = Printout(run_with("Frost,-15,70\n", plant: plant).stdout)
  row = shown.rows[0]
  expect row.text.starts_with("Frost -15.0 70 -15.72 12.5 ")
  expect row.cells_in([:cells, :fans, :run, :chillers]) == ["3", "*20.0", "32", "off"]
  expect row.cells_in([:fan_kw, :chiller_kw, :total_kw]) == ["0.2", "0.0", "0.2"]
  expect shown.notes[1].starts_with("* The fans are at their slowest.")
}

test "single-speed fans cycle, and draw power only while they run" with scenarios {
  plant = example_with([("heat_load_kw", "500"), ("towers.min_fan_percent", "100")])
  expect body(run_with("Hard frost,-15,70\nMild,15,60\nSummer,27,50\n", plant: plant)) == [
    "Hard frost -15.0 70 -15.72 12.5 3 *100.0 9 off 7.0 0.0 7.0 0.30 0.40 yes",
    "Mild 15.0 60 10.82 12.5 3 *100.0 83 off 58.0 0.0 58.0 1.03 1.38 yes",
    "Summer 27.0 50 19.53 24.3 3 *100.0 29 1 19.6 73.3 92.9 0.96 1.28 no",
    "",
    "The towers can cool the building alone at wet bulbs up to 11.57 °C.",
    "* The fans are at their slowest. Cycle them, or bypass, to hold the setpoint.",
  ]
}

test "fans cycle only at their slowest speed" with scenarios {
  plant = example_with([("heat_load_kw", "1500"), ("towers.min_fan_percent", "40")])
  expect body(run_with("Hard frost,-15,70\nWinter,2,80\nSummer,27,50\n", plant: plant)) == [
    "Hard frost -15.0 70 -15.72 12.5 3 *40.0 49 off 2.4 0.0 2.4 0.94 1.25 yes",
    "Winter 2.0 80 0.76 12.5 3 *40.0 94 off 4.4 0.0 4.4 1.23 1.64 yes",
    "Summer 27.0 50 19.53 23.7 4 47.7 100 1 9.8 159.6 169.4 2.59 3.46 no",
    "",
    "The towers can cool the building alone at wet bulbs up to 9.65 °C.",
    "* The fans are at their slowest. Cycle them, or bypass, to hold the setpoint.",
  ]
}

test "fans run for longer if a shorter run would take the water below its limit" with scenarios {
  plant = example_with([
    ("heat_load_kw", "1500"),
    ("towers.min_fan_percent", "100"),
    ("towers.min_water_c", "11"),
  ])
  expect body(run_with("Hard frost,-15,70\nCool,6,72\n", plant: plant)) == [
    "Hard frost -15.0 70 -15.72 !12.5 3 *100.0 55 off 42.6 0.0 42.6 0.92 1.23 yes",
    "Cool 6.0 72 3.92 12.5 3 *100.0 59 off 42.4 0.0 42.4 1.39 1.85 yes",
    "",
    "The towers can cool the building alone at wet bulbs up to 9.65 °C.",
    "* The fans are at their slowest. Cycle them, or bypass, to hold the setpoint.",
    "! The fans would cool the water below min_water_c. Use a bypass, even if they cycle.",
  ]
}

test "a plan that would freeze the towers is marked, at its row's own load" with scenarios {
  expected = """
               Air  RH  Wet bulb    Load  Setpoint  Cells   Fans  Run  Chillers  Fans  Chillers  Total  Evap.  Makeup  Towers
    Weather     °C   %        °C      kW        °C     on      %    %        on    kW        kW     kW   m³/h    m³/h   alone
    Night    -25.0  70    -25.34  1000.0      !5.0      3  *20.0  100       off   0.6       0.0    0.6   0.44    0.58     yes
    Day      -25.0  70    -25.34  4000.0       5.0      4   39.8  100       off   6.8       0.0    6.8   1.89    2.52     yes
    Mild      15.0  60     10.82  1000.0      18.0      4   25.3  100         1   1.5      75.5   77.0   1.26    1.68      no

    At 1000.0 kW, the towers can cool the building alone at wet bulbs up to 2.43 °C.
    At 4000.0 kW, the towers can cool the building alone at wet bulbs up to -5.93 °C.
    * The fans are at their slowest. Cycle them, or bypass, to hold the setpoint.
    ! The fans would cool the water below min_water_c. Use a bypass, even if they cycle.
    """
  rows = "Night,-25,70,1000\nDay,-25,70,4000\nMild,15,60,1000\n"
  plant = example_with([("heat_exchanger", `{ "supply_c": 7, "return_c": 13, "approach_c": 2 }`)])
  expect run_with(rows, columns: "heat_load_kw", plant: plant) == printed(expected)
}

test "a little more load takes the mark for a bypass away, in a file from a spreadsheet"
    with scenarios {
  expected = """
                    Air  RH  Wet bulb    Load  Setpoint  Cells   Fans  Run  Chillers  Fans  Chillers  Total  Evap.  Makeup  Towers
    Weather          °C   %        °C      kW        °C     on      %    %        on    kW        kW     kW   m³/h    m³/h   alone
    Night, light  -25.0  70    -25.34  1300.0      !5.0      3  *20.0  100       off   0.6       0.0    0.6   0.57    0.76     yes
    Night, busy   -25.0  70    -25.34  1450.0       5.0      3  *20.0  100       off   0.6       0.0    0.6   0.64    0.86     yes

    At 1300.0 kW, the towers can cool the building alone at wet bulbs up to 1.64 °C.
    At 1450.0 kW, the towers can cool the building alone at wet bulbs up to 1.24 °C.
    * The fans are at their slowest. Cycle them, or bypass, to hold the setpoint.
    ! The fans would cool the water below min_water_c. Use a bypass, even if they cycle.
    """
  header = "\u{feff}heat_load_kw,humidity_percent,dry_bulb_c,name\r\n"
  rows = "1300,70,-25,\"Night, light\"\r\n1450,70,-25,\"Night, busy\"\r\n"
  plant = example_with([("heat_exchanger", `{ "supply_c": 7, "return_c": 13, "approach_c": 2 }`)])
  expect run_on_files("plant weather", header + rows, plant) == printed(expected)
}

test "the note on the bypass is given once, between the notes on * and NONE" with scenarios {
  rows = "Night,-25,70,1000\nSteam,35,100,1000\nDawn,-30,70,1000\n"
  plant = example_with([("heat_exchanger", `{ "supply_c": 7, "return_c": 13, "approach_c": 2 }`)])
  ran = run_with(rows, columns: "heat_load_kw", plant: plant)
  expect ran.exit_code == 1 and ran.stdout.count("!5.0") == 2
  expect Printout(ran.stdout).notes[1..].map(note => "{note.first_bytes(5)}")
    == ["* The", "! The", "NONE:"]
}

test "it says when the towers could work alone, but had better not" with scenarios {
  plant = example_with([("towers.cell_rating.fan_kw", "500")])
  shown = Printout(run_with("Fog,3,100\n", plant: plant).stdout)
  expect shown.rows[0].cell(:alone) == "could" and shown.rows[0].has_chillers()
  expect shown.notes[1].starts_with("could: ")
}

test "a mix of weather gets every note that it needs, and fails if any isn't met" with scenarios {
  plant = example_with([("towers.cell_rating.fan_kw", "500"), ("towers.min_fan_percent", "45")])
  ran = run_with("Frost,-40,70\nSteam,35,100\nFog,3,100\nSauna,50,90\nMuggy,34,70\n", plant: plant)
  expect ran.exit_code == 1
  expect Printout(ran.stdout).notes[1..] == [
    "could: The towers could do it alone, but running chillers takes less power.",
    "* The fans are at their slowest. Cycle them, or bypass, to hold the setpoint.",
    "NONE: No setpoint meets the load within the plant's limits, in 2 kinds of weather.",
  ]
}
