// The comparison with a fixed setpoint.
import server/scenarios
import ../main { body, example_with, example_year, printed, run_on_files, run_with }
import ../printout { Printout }

test "a year is compared with a fixed setpoint, which drifts up in muggy weather" with scenarios {
  expected = """
              Air  RH  Wet bulb    Load     Time  Setpoint  Cells  Fans  Run  Chillers  Fans  Chillers  Total  Evap.  Makeup  Towers  Fixed  Fixed
    Weather    °C   %        °C      kW        h        °C     on     %    %        on    kW        kW     kW   m³/h    m³/h   alone     °C     kW
    Winter    2.0  80      0.76  2800.0  3000.00      12.5      4  51.4  100       off  13.2       0.0   13.2   2.31    3.08     yes   12.5   13.2
    Mild     15.0  60     10.82  3000.0  4000.00      18.0      4  70.8  100         3  33.1     226.6  259.7   3.67    4.90      no   27.0  381.1
    Summer   27.0  50     19.53  3600.0  1700.00      24.8      4  78.5  100         3  43.6     406.3  449.9   5.55    7.40      no   27.0  473.7
    Muggy    34.0  70     29.15  4000.0    60.00      32.6      4  78.8  100         3  42.4     664.9  707.3   6.26    8.35      no   31.8  720.8

    At 2800.0 kW, the towers can cool the building alone at wet bulbs up to 7.06 °C.
    At 4000.0 kW, the towers can cool the building alone at wet bulbs up to 4.57 °C.

    Totals                 Best    Fixed    Saved
    Hours met           8760.00
    Hours not met          0.00
    Hours towers alone  3000.00
    Fans kWh             248499    76384  -172115
    Chillers kWh        1636930  2336150   699219
    Total kWh           1885429  2412533   527104
    Makeup m³           41929.3  41622.3   -307.0
    """
  expect run_on_files("--fixed 27 plant weather", example_year) == printed(expected)
}

test "the fixed plan ends each row that's met, and gets no mark or note" with scenarios {
  // At 35 °C, one chiller draws 278.9 kW, and the fans cycle at their slowest.
  rows = "Light,27,50,1500\nSteam,35,100,1500\n"
  ran = run_with(rows, options: "--fixed 35", columns: "heat_load_kw")
  expect Printout(ran.stdout).row_texts() == [
    "Light 27.0 50 19.53 1500.0 23.7 4 47.7 100 1 9.8 159.6 169.4 2.59 3.46 no 35.0 279.3",
    "Steam 35.0 100 35.00 1500.0 NONE",
  ]
  expect not ran.stdout.contains("*")
}

test "a fixed setpoint that's too cold for the chillers or the towers drifts up" with scenarios {
  expected = """
              Air  RH  Wet bulb  Setpoint  Cells  Fans  Run  Chillers  Fans  Chillers  Total  Evap.  Makeup  Towers  Fixed  Fixed
    Weather    °C   %        °C        °C     on     %    %        on    kW        kW     kW   m³/h    m³/h   alone     °C     kW
    Winter    2.0  80      0.76      18.0      4  45.6  100         3   9.2     308.5  317.7   3.80    5.07      no   18.0  317.7
    Summer   27.0  50     19.53      25.1      4  80.6  100         3  47.2     459.1  506.3   6.08    8.10      no   24.0  520.7

    The towers can't cool the building alone, since the plant has no heat exchanger.

    Totals              Best  Fixed  Saved
    Hours met           2.00
    Hours not met       0.00
    Hours towers alone  0.00
    Fans kWh              56     99     42
    Chillers kWh         768    740    -28
    Total kWh            824    838     14
    Makeup m³           13.2   13.4    0.3
    """
  rows = "Winter,2,80\nSummer,27,50\n"
  plant = example_with([("heat_exchanger", "null")])
  expect run_with(rows, options: "--fixed 15", plant: plant) == printed(expected)
}

test "a fixed setpoint that would overload the chillers drifts down" with scenarios {
  expected = """
              Air  RH  Wet bulb    Load   Time  Setpoint  Cells  Fans  Run  Chillers  Fans  Chillers  Total  Evap.  Makeup  Towers  Fixed  Fixed
    Weather    °C   %        °C      kW      h        °C     on     %    %        on    kW        kW     kW   m³/h    m³/h   alone     °C     kW
    Full     27.0  50     19.53  5800.0  10.00      25.9      4  93.0  100         3  72.5     747.4  819.9   8.56   11.41      no   32.2  986.3
    Over     27.0  50     19.53  7000.0   0.50      NONE

    At 5800.0 kW, the towers can cool the building alone at wet bulbs up to -0.82 °C.
    At 7000.0 kW, the towers can cool the building alone at wet bulbs up to -6.15 °C.
    NONE: No setpoint meets the load within the plant's limits, in 1 kind of weather.

    Totals               Best  Fixed  Saved
    Hours met           10.00
    Hours not met        0.50
    Hours towers alone   0.00
    Fans kWh              725     73   -652
    Chillers kWh         7474   9791   2316
    Total kWh            8199   9863   1664
    Makeup m³           114.1  112.0   -2.2
    """
  rows = "Full,27,50,5800,10\nOver,27,50,7000,0.5\n"
  expect run_with(rows, options: "--fixed 34.5", columns: "heat_load_kw,hours")
    == printed(expected, exit_code: 1)
}

test "a row whose towers only could work alone is compared with chillers" with scenarios {
  expected = """
                 Air   RH  Wet bulb   Load     Time  Setpoint  Cells   Fans  Run  Chillers  Fans  Chillers  Total  Evap.  Makeup  Towers  Fixed  Fixed
    Weather       °C    %        °C     kW        h        °C     on      %    %        on    kW        kW     kW   m³/h    m³/h   alone     °C     kW
    Fog         11.3  100     11.30  500.0  1000.00      12.5      4   78.9  100       off  45.7       0.0   45.7   0.42    0.56     yes   12.5   45.7
    Warmer fog  11.4  100     11.40  500.0  1000.00      18.0      3  *20.0   95         1   0.5      52.0   52.5   0.50    0.66   could   27.0   85.2

    At 500.0 kW, the towers can cool the building alone at wet bulbs up to 11.57 °C.
    could: The towers could do it alone, but running chillers takes less power.
    * The fans are at their slowest. Cycle them, or bypass, to hold the setpoint.

    Totals                 Best   Fixed  Saved
    Hours met           2000.00
    Hours not met          0.00
    Hours towers alone  1000.00
    Fans kWh              46242   45918   -324
    Chillers kWh          52000   85000  33000
    Total kWh             98242  130918  32676
    Makeup m³            1228.7  1334.2  105.5
    """
  rows = "Fog,11.3,100,500,1000\nWarmer fog,11.4,100,500,1000\n"
  expect run_with(rows, options: "--fixed 27", columns: "heat_load_kw,hours") == printed(expected)
}

test "fans cycle at a fixed setpoint too" with scenarios {
  expected = """
              Air  RH  Wet bulb   Load  Setpoint  Cells    Fans  Run  Chillers  Fans  Chillers  Total  Evap.  Makeup  Towers  Fixed  Fixed
    Weather    °C   %        °C     kW        °C     on       %    %        on    kW        kW     kW   m³/h    m³/h   alone     °C     kW
    Mild     15.0  60     10.82  500.0      12.5      3  *100.0   83       off  58.0       0.0   58.0   1.03    1.38     yes   12.5   58.0
    Summer   27.0  50     19.53  500.0      24.3      3  *100.0   29         1  19.6      73.3   92.9   0.96    1.28      no   29.4  105.5

    At 500.0 kW, the towers can cool the building alone at wet bulbs up to 11.57 °C.
    * The fans are at their slowest. Cycle them, or bypass, to hold the setpoint.

    Totals              Best  Fixed  Saved
    Hours met           2.00
    Hours not met       0.00
    Hours towers alone  1.00
    Fans kWh              78     68     -9
    Chillers kWh          73     95     22
    Total kWh            151    164     13
    Makeup m³            2.7    2.5   -0.2
    """
  plant = example_with([("towers.min_fan_percent", "100")])
  rows = "Mild,15,60,500\nSummer,27,50,500\n"
  expect run_with(rows, options: "--totals --fixed 29.4", columns: "heat_load_kw", plant: plant)
    == printed(expected)
}

test "the warmest curve itself is accepted, and Hour and NAME are ignored" with scenarios {
  expected = """
              Air  RH  Wet bulb  Setpoint  Cells  Fans  Run  Chillers  Fans  Chillers  Total  Evap.  Makeup  Towers  Fixed  Fixed
    Weather    °C   %        °C        °C     on     %    %        on    kW        kW     kW   m³/h    m³/h   alone     °C     kW
    Mild     15.0  60     10.82      18.8      4  80.9  100         3  49.4     324.6  374.0   4.83    6.45      no   35.0  742.4

    The towers can cool the building alone at wet bulbs up to 4.57 °C.

    Totals              Best  Fixed  Saved
    Hours met           1.00
    Hours not met       0.00
    Hours towers alone  0.00
    Fans kWh              49      1    -49
    Chillers kWh         325    742    417
    Total kWh            374    742    368
    Makeup m³            6.4    7.2    0.7
    """
  expect run_with("Mild,15,60,13,Airport\n", options: "--fixed 35", columns: "Hour,NAME")
    == printed(expected)
}

test "with no rows, every total is zero" with scenarios {
  expect body(run_with("", options: "--fixed 27")) == [
    "",
    "The towers can cool the building alone at wet bulbs up to 4.57 °C.",
    "",
    "Totals Best Fixed Saved",
    "Hours met 0.00",
    "Hours not met 0.00",
    "Hours towers alone 0.00",
    "Fans kWh 0 0 0",
    "Chillers kWh 0 0 0",
    "Total kWh 0 0 0",
    "Makeup m³ 0.0 0.0 0.0",
  ]
}

test "with no rows, the headings and the note on the towers alone are still printed"
    with scenarios {
  expected = """
             Air  RH  Wet bulb  Setpoint  Cells  Fans  Run  Chillers  Fans  Chillers  Total  Evap.  Makeup  Towers  Fixed  Fixed
    Weather   °C   %        °C        °C     on     %    %        on    kW        kW     kW   m³/h    m³/h   alone     °C     kW

    The towers can't cool the building alone in any weather.

    Totals              Best  Fixed  Saved
    Hours met           0.00
    Hours not met       0.00
    Hours towers alone  0.00
    Fans kWh               0      0      0
    Chillers kWh           0      0      0
    Total kWh              0      0      0
    Makeup m³            0.0    0.0    0.0
    """
  plant = example_with([("heat_exchanger.supply_c", "6"), ("heat_exchanger.return_c", "12")])
  expect run_on_files("--fixed 27 plant weather", "dry_bulb_c,humidity_percent\n", plant)
    == printed(expected)
}
