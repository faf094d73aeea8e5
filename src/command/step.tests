// Setpoints that are rounded by --step, first alone and then with --fixed.
import server/scenarios
import ../main { body, example_with, printed, run_with }
import ../printout { Printout }

test "setpoints are rounded to half degrees, and the rest of each row follows" with scenarios {
  expected = """
               Air  RH  Wet bulb  Setpoint  Cells  Fans  Run  Chillers  Fans  Chillers  Total  Evap.  Makeup  Towers
    Weather     °C   %        °C        °C     on     %    %        on    kW        kW     kW   m³/h    m³/h   alone
    Winter     2.0  80      0.76      12.5      4  72.0  100       off  36.2       0.0   36.2   3.33    4.44     yes
    Mild      15.0  60     10.82      19.0      4  78.7  100         3  45.4     328.6  374.1   4.83    6.44      no
    Summer    27.0  50     19.53      25.0      4  82.1  100         3  49.9     456.5  506.4   6.09    8.12      no
    Dry heat  40.0  15     20.33      26.0      4  76.3  100         3  39.9     482.1  522.0   8.21   10.94      no
    Muggy     34.0  70     29.15      32.5      4  80.7  100         3  45.6     661.8  707.3   6.27    8.36      no

    The towers can cool the building alone at wet bulbs up to 4.57 °C.
    """
  rows = "Winter,2,80\nMild,15,60\nSummer,27,50\nDry heat,40,15\nMuggy,34,70\n"
  expect run_with(rows, options: "--step 0.5") == printed(expected)
}

test "setpoints are rounded to whole degrees, and a half goes up" with scenarios {
  expected = """
              Air  RH  Wet bulb  Setpoint  Cells  Fans  Run  Chillers  Fans  Chillers  Total  Evap.  Makeup  Towers
    Weather    °C   %        °C        °C     on     %    %        on    kW        kW     kW   m³/h    m³/h   alone
    Mild     15.0  60     10.82      19.0      4  78.7  100         3  45.4     328.6  374.1   4.83    6.44      no
    Warm     24.0  60     18.60      24.0      4  86.8  100         3  59.2     431.1  490.2   5.66    7.55      no
    Halfway  26.0  51     18.87      25.0      4  75.4  100         3  38.7     456.5  495.3   5.92    7.89      no
    Sticky   34.0  71     29.32      33.0      4  73.9  100         3  35.0     677.4  712.4   6.21    8.28      no

    The towers can cool the building alone at wet bulbs up to 4.57 °C.
    """
  rows = "Mild,15,60\nWarm,24,60\nHalfway,26,51\nSticky,34,71\n"
  expect run_with(rows, options: "--step 1") == printed(expected)
}

test "the towers' setpoint alone is rounded, but their limit is as it was" with scenarios {
  expected = """
                  Air  RH  Wet bulb  Setpoint  Cells  Fans  Run  Chillers  Fans  Chillers  Total  Evap.  Makeup  Towers
    Weather        °C   %        °C        °C     on     %    %        on    kW        kW     kW   m³/h    m³/h   alone
    Hard frost  -15.0  70    -15.72      12.0      4  36.0  100       off   4.8       0.0    4.8   2.61    3.48     yes
    Winter        2.0  80      0.76      12.0      4  76.1  100       off  42.7       0.0   42.7   3.32    4.42     yes

    The towers can cool the building alone at wet bulbs up to 4.29 °C.
    """
  rows = "Hard frost,-15,70\nWinter,2,80\n"
  plant = example_with([("heat_exchanger.approach_c", "1.7")])
  expect run_with(rows, options: "--step 1", plant: plant) == printed(expected)
}

test "cycling fans take the share of time that the rounded setpoint needs" with scenarios {
  expected = """
              Air  RH  Wet bulb   Load  Setpoint  Cells    Fans  Run  Chillers  Fans  Chillers  Total  Evap.  Makeup  Towers
    Weather    °C   %        °C     kW        °C     on       %    %        on    kW        kW     kW   m³/h    m³/h   alone
    Summer   27.0  50     19.53  500.0      24.0      3  *100.0   31         1  21.0      72.0   93.0   0.98    1.31      no
    Muggy    34.0  70     29.15  500.0      33.0      3  *100.0   29         1  18.9     113.9  132.8   0.93    1.24      no

    At 500.0 kW, the towers can cool the building alone at wet bulbs up to 11.57 °C.
    * The fans are at their slowest. Cycle them, or bypass, to hold the setpoint.
    """
  plant = example_with([("towers.min_fan_percent", "100")])
  rows = "Summer,27,50,500\nMuggy,34,70,500\n"
  expect run_with(rows, options: "--step 1", columns: "heat_load_kw", plant: plant)
    == printed(expected)
}

test "the mark for the slowest fans speaks of the rounded plan" with scenarios {
  plant = example_with([("towers.min_fan_percent", "35.5")])
  expect run_with("Frost,-15,70\n", plant: plant).stdout.count("*") == 2
  expect run_with("Frost,-15,70\n", options: "--step 1", plant: plant).stdout.count("*") == 0
}

test "a setpoint is only rounded to one that works, and a note says if there's none"
    with scenarios {
  // The exchanger needs 12.5 °C or less, and in the fog the towers can't get down to 12 °C.
  ran = run_with("Winter,2,80\nFog,4.5,100\n", options: "--step 1")
  expect ran.exit_code == 0
  expect body(ran) == [
    "Winter 2.0 80 0.76 12.0 4 76.1 100 off 42.7 0.0 42.7 3.32 4.42 yes",
    Printout(run_with("Fog,4.5,100\n").stdout).rows[0].text,
    "",
    "The towers can cool the building alone at wet bulbs up to 4.57 °C.",
    "Not rounded: No multiple of the step works without switching the chillers, in 1 kind of weather.",
  ]
}

test "a row that isn't rounded keeps its tenths, among rows that are" with scenarios {
  expected = """
              Air  RH  Wet bulb  Setpoint  Cells  Fans  Run  Chillers  Fans  Chillers  Total  Evap.  Makeup  Towers
    Weather    °C   %        °C        °C     on     %    %        on    kW        kW     kW   m³/h    m³/h   alone
    Winter    2.0  80      0.76      12.0      4  76.1  100       off  42.7       0.0   42.7   3.32    4.42     yes
    Cool      6.0  75      4.15      12.5      4  95.8  100       off  84.1       0.0   84.1   3.64    4.85     yes
    Mild     15.0  60     10.82      19.0      4  78.7  100         3  45.4     328.6  374.1   4.83    6.44      no

    The towers can cool the building alone at wet bulbs up to 4.57 °C.
    Not rounded: No multiple of the step works without switching the chillers, in 1 kind of weather.
    """
  expect run_with("Winter,2,80\nCool,6,75\nMild,15,60\n", options: "--step 1") == printed(expected)
}

test "totals add up the rounded plans, and a row that isn't met stays so" with scenarios {
  expected = """
              Air  RH  Wet bulb    Load     Time  Setpoint  Cells  Fans  Run  Chillers  Fans  Chillers  Total  Evap.  Makeup  Towers
    Weather    °C   %        °C      kW        h        °C     on     %    %        on    kW        kW     kW   m³/h    m³/h   alone
    Summer   27.0  50     19.53  3600.0  1700.00      25.0      4  75.7  100         3  39.1     411.1  450.2   5.52    7.36      no
    Over     27.0  50     19.53  7000.0     0.50      NONE

    At 3600.0 kW, the towers can cool the building alone at wet bulbs up to 5.41 °C.
    At 7000.0 kW, the towers can cool the building alone at wet bulbs up to -6.15 °C.
    NONE: No setpoint meets the load within the plant's limits, in 1 kind of weather.

    Totals                 Best
    Hours met           1700.00
    Hours not met          0.50
    Hours towers alone     0.00
    Fans kWh              66468
    Chillers kWh         698833
    Total kWh            765301
    Makeup m³           12515.7
    """
  rows = "Summer,27,50,3600,1700\nOver,27,50,7000,0.5\n"
  expect run_with(rows, options: "--totals --step 0.5", columns: "heat_load_kw,hours")
    == printed(expected, exit_code: 1)
}

test "the saving is that of the rounded plans, and fixed plans with chillers aren't rounded"
    with scenarios {
  expected = """
              Air  RH  Wet bulb    Load     Time  Setpoint  Cells  Fans  Run  Chillers  Fans  Chillers  Total  Evap.  Makeup  Towers  Fixed  Fixed
    Weather    °C   %        °C      kW        h        °C     on     %    %        on    kW        kW     kW   m³/h    m³/h   alone     °C     kW
    Winter    2.0  80      0.76  2800.0  3000.00      12.0      4  54.3  100       off  15.5       0.0   15.5   2.30    3.07     yes   12.0   15.5
    Mild     15.0  60     10.82  3000.0  4000.00      18.0      4  70.8  100         3  33.1     226.6  259.7   3.67    4.90      no   27.0  381.1
    Summer   27.0  50     19.53  3600.0  1700.00      25.0      4  75.7  100         3  39.1     411.1  450.2   5.52    7.36      no   27.0  473.7
    Sticky   34.0  71     29.32  4000.0    60.00      33.0      4  73.9  100         3  35.0     677.4  712.4   6.21    8.28      no   31.9  727.0

    At 2800.0 kW, the towers can cool the building alone at wet bulbs up to 6.81 °C.
    At 4000.0 kW, the towers can cool the building alone at wet bulbs up to 4.29 °C.

    Totals                 Best    Fixed    Saved
    Hours met           8760.00
    Hours not met          0.00
    Hours towers alone  3000.00
    Fans kWh             247465    83641  -163824
    Chillers kWh        1645762  2336334   690572
    Total kWh           1893226  2419975   526748
    Makeup m³           41822.2  41583.3   -238.9
    """
  rows =
    "Winter,2,80,2800,3000\nMild,15,60,3000,4000\nSummer,27,50,3600,1700\nSticky,34,71,4000,60\n"
  plant = example_with([("heat_exchanger.approach_c", "1.7")])
  expect run_with(rows, options: "--fixed 27 --step 1", columns: "heat_load_kw,hours", plant: plant)
    == printed(expected)
}

test "a rounded plan with chillers may need a bypass, but the fixed plan isn't marked"
    with scenarios {
  expected = """
                  Air  RH  Wet bulb    Load  Setpoint  Cells    Fans  Run  Chillers  Fans  Chillers  Total  Evap.  Makeup  Towers  Fixed  Fixed
    Weather        °C   %        °C      kW        °C     on       %    %        on    kW        kW     kW   m³/h    m³/h   alone     °C     kW
    Hard frost  -15.0  70    -15.72  1500.0     !20.0      3  *100.0   40         1  31.0     132.1  163.1   1.16    1.54      no   19.0  163.5
    Summer       27.0  50     19.53   500.0      24.0      3  *100.0   31         1  21.0      72.0   93.0   0.98    1.31      no   20.3  145.3

    The towers can't cool the building alone, since the plant has no heat exchanger.
    * The fans are at their slowest. Cycle them, or bypass, to hold the setpoint.
    ! The fans would cool the water below min_water_c. Use a bypass, even if they cycle.

    Totals              Best  Fixed  Saved
    Hours met           2.00
    Hours not met       0.00
    Hours towers alone  0.00
    Fans kWh              52    124     72
    Chillers kWh         204    184    -20
    Total kWh            256    309     53
    Makeup m³            2.8    4.3    1.5
    """
  plant = example_with([
    ("heat_exchanger", "null"),
    ("towers.min_fan_percent", "100"),
    ("towers.min_water_c", "17"),
  ])
  rows = "Hard frost,-15,70,1500\nSummer,27,50,500\n"
  expect run_with(rows, options: "--fixed 19 --step 1", columns: "heat_load_kw", plant: plant)
    == printed(expected)
}

test "a rounded plan may lose to its fixed plan, if the total doesn't" with scenarios {
  rows = each("Summer,27,50,1000\nMild,15,60,1000\n", "Summer,27,50,0\nWinter,2,80,1000\n")
  ran = run_with(rows, options: "--fixed 25.1 --step 1", columns: "hours")
  shown = Printout(ran.stdout)
  hours = shown.rows[0].cell(:time)
  expect shown.rows[0].text
    == "Summer 27.0 50 19.53 {hours} 25.0 4 82.1 100 3 49.9 456.5 506.4 6.09 8.12 no 25.1 506.3"
  expect not ran.stdout.contains("Left fixed") and not shown.total(:total_kwh, :saved).contains("-")
}

test "if rounding would make the total saving negative, just the rows that lose are left fixed"
    with scenarios {
  expected = """
              Air  RH  Wet bulb     Time  Setpoint  Cells  Fans  Run  Chillers  Fans  Chillers  Total  Evap.  Makeup  Towers  Fixed  Fixed
    Weather    °C   %        °C        h        °C     on     %    %        on    kW        kW     kW   m³/h    m³/h   alone     °C     kW
    Summer   27.0  50     19.53  1000.00      25.1      4  80.6  100         3  47.2     459.1  506.3   6.08    8.10      no   25.1  506.3
    Mild     15.0  60     10.82     0.01      19.0      4  78.7  100         3  45.4     328.6  374.1   4.83    6.44      no   25.1  465.1
    Winter    2.0  80      0.76    10.00      12.0      4  76.1  100       off  42.7       0.0   42.7   3.32    4.42     yes   12.0   42.7

    The towers can cool the building alone at wet bulbs up to 4.57 °C.
    Left fixed: The fixed plan takes less power than the rounded one, in 1 kind of weather.

    Totals                 Best   Fixed  Saved
    Hours met           1010.01
    Hours not met          0.00
    Hours towers alone    10.00
    Fans kWh              47620   47620      0
    Chillers kWh         459087  459089      1
    Total kWh            506708  506709      1
    Makeup m³            8146.1  8146.1    0.0
    """
  rows = "Summer,27,50,1000\nMild,15,60,0.01\nWinter,2,80,10\n"
  expect run_with(rows, options: "--fixed 25.1 --step 1", columns: "hours") == printed(expected)
}

test "a fixed setpoint in whole degrees can beat the rounded one too" with scenarios {
  plant = example_with([("heat_load_kw", "500"), ("towers.min_fan_percent", "100")])

  // Its rounded plan is at 33 °C, and takes 132.8 kW.
  rows = "Muggy,34,70,1000\n"
  ran = run_with(rows, options: "--fixed 32 --step 1", columns: "hours", plant: plant)
  shown = Printout(ran.stdout)
  expect shown.rows[0].text
    == "Muggy 34.0 70 29.15 1000.00 32.0 3 *100.0 37 1 24.1 108.5 132.6 0.99 1.32 no 32.0 132.6"
  expect shown.total(:total_kwh, :saved) == "0" and shown.total(:makeup_m3, :saved) == "0.0"
}
