// Rows with their own loads and hours, and --totals.
import server/scenarios
import ../main { body, example_with, printed, run_with }
import ../printout { Printout }

test "each row is planned at its own load" with scenarios {
  expected = """
              Air  RH  Wet bulb    Load  Setpoint  Cells  Fans  Run  Chillers  Fans  Chillers  Total  Evap.  Makeup  Towers
    Weather    °C   %        °C      kW        °C     on     %    %        on    kW        kW     kW   m³/h    m³/h   alone
    Night     9.0  70      6.49  2000.0      12.5      4  66.9  100       off  28.4       0.0   28.4   2.03    2.71     yes
    Day       9.0  70      6.49  4000.0      18.0      4  62.5  100         3  23.1     308.5  331.6   4.23    5.65      no
    Weekend  27.0  50     19.53  1500.0      23.7      4  47.7  100         1   9.8     159.6  169.4   2.59    3.46      no

    At 1500.0 kW, the towers can cool the building alone at wet bulbs up to 9.65 °C.
    At 4000.0 kW, the towers can cool the building alone at wet bulbs up to 4.57 °C.
    """
  rows = "Night,9,70,2000\nDay,9,70,4000\nWeekend,27,50,1500\n"
  expect run_with(rows, columns: "heat_load_kw") == printed(expected)
}

test "equal loads get one note on the towers alone, and a load that isn't met gets one too"
    with scenarios {
  light = "At 1500.0 kW, the towers can cool the building alone at wet bulbs up to 9.65 °C."
  equal = Printout(run_with("A,27,50,1500\nB,27,50,1500.0\n", columns: "heat_load_kw").stdout)
  expect equal.notes == [light]

  unmet = Printout(run_with("A,27,50,20000\nB,27,50,1500\n", columns: "heat_load_kw").stdout)
  expect unmet.rows[0].text == "A 27.0 50 19.53 20000.0 NONE"
  expect unmet.notes[..2]
    == [light, "At 20000.0 kW, the towers can't cool the building alone in any weather."]
}

test "with no rows or no exchanger, the note names no load" with scenarios {
  empty = run_with("", columns: "heat_load_kw")
  expect empty.stdout.contains("Wet bulb  Load  Setpoint")
  expect body(empty) == ["", "The towers can cool the building alone at wet bulbs up to 4.57 °C."]

  plant = example_with([("heat_exchanger", "null")])
  ran = run_with("A,27,50,1500\nB,27,50,3000\n", columns: "heat_load_kw", plant: plant)
  expect Printout(ran.stdout).notes
    == ["The towers can't cool the building alone, since the plant has no heat exchanger."]
}

test "hours follow the load, in every row and whatever the file's order" with scenarios {
  ran = run_with("Full,27,50,10,5800\nOver,27,50,0.5,7000\n", columns: "hours,heat_load_kw")
  expect ran.stdout.contains("Wet bulb    Load   Time  Setpoint")
  expect Printout(ran.stdout).row_texts() == [
    "Full 27.0 50 19.53 5800.0 10.00 25.9 4 93.0 100 3 72.5 747.4 819.9 8.56 11.41 no",
    "Over 27.0 50 19.53 7000.0 0.50 NONE",
  ]
  expect run_with("", columns: "hours").stdout.contains("Wet bulb  Time  Setpoint")
}

test "totals go by each row's hours, and a row that isn't met adds only to those" with scenarios {
  expected = """
              Air  RH  Wet bulb     Time  Setpoint  Cells  Fans  Run  Chillers  Fans  Chillers  Total  Evap.  Makeup  Towers
    Weather    °C   %        °C        h        °C     on     %    %        on    kW        kW     kW   m³/h    m³/h   alone
    Winter    2.0  80      0.76  3000.00      12.5      4  72.0  100       off  36.2       0.0   36.2   3.33    4.44     yes
    Mild     15.0  60     10.82  4200.50      18.8      4  80.9  100         3  49.4     324.6  374.0   4.83    6.45      no
    Summer   27.0  50     19.53  1557.25      25.1      4  80.6  100         3  47.2     459.1  506.3   6.08    8.10      no
    Muggy    34.0  70     29.15     0.00      32.6      4  78.8  100         3  42.4     664.9  707.3   6.26    8.35      no
    Steamy   36.0  82     33.11     2.25      NONE

    The towers can cool the building alone at wet bulbs up to 4.57 °C.
    NONE: No setpoint meets the load within the plant's limits, in 1 kind of weather.

    Totals                 Best
    Hours met           8757.75
    Hours not met          2.25
    Hours towers alone  3000.00
    Fans kWh             389363
    Chillers kWh        2078319
    Total kWh           2467682
    Makeup m³           53013.9
    """
  rows =
    "Winter,2,80,3000\nMild,15,60,4200.5\nSummer,27,50,1557.25\nMuggy,34,70,0\nSteamy,36,82,2.25\n"
  expect run_with(rows, options: "--totals", columns: "hours") == printed(expected, exit_code: 1)
}

test "hours when the towers only could work alone aren't counted as theirs" with scenarios {
  plant = example_with([("towers.cell_rating.fan_kw", "500")])
  shown = Printout(run_with("Frost,-40,70\nFog,3,100\n", options: "--totals", plant: plant).stdout)
  expect shown.rows.map(row => row.cell(:alone)) == ["yes", "could"]
  expect shown.total(:hours_met) == "2.00" and shown.total(:hours_not_met) == "0.00"
  expect shown.total(:hours_towers_alone) == "1.00"
}
