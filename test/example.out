              Air  RH  Wet bulb  Setpoint  Cells  Fans  Run  Chillers  Fans  Chillers  Total  Evap.  Makeup  Towers
Weather        °C   %        °C        °C     on     %    %        on    kW        kW     kW   m³/h    m³/h   alone
Hard frost  -15.0  70    -15.72      12.5      4  34.9  100       off   4.4       0.0    4.4   2.64    3.51     yes
Winter        2.0  80      0.76      12.5      4  72.0  100       off  36.2       0.0   36.2   3.33    4.44     yes
Dry spring    9.0  30      2.80      12.5      4  84.5  100       off  58.0       0.0   58.0   4.41    5.88     yes
Mild         15.0  60     10.82      18.8      4  80.9  100         3  49.4     324.6  374.0   4.83    6.45      no
Summer       27.0  50     19.53      25.1      4  80.6  100         3  47.2     459.1  506.3   6.08    8.10      no
Dry heat     40.0  15     20.33      25.8      4  79.1  100         3  44.5     477.0  521.5   8.30   11.06      no
Muggy        34.0  70     29.15      32.6      4  78.8  100         3  42.4     664.9  707.3   6.26    8.35      no

The towers can cool the building alone at wet bulbs up to 4.57 °C.
