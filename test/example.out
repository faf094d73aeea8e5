              Air  RH  Wet bulb  Setpoint  Cells  Fans  Chillers  Fans  Chillers  Total  Evap.  Makeup  Towers
Weather        °C   %        °C        °C     on     %        on    kW        kW     kW   m³/h    m³/h   alone
Hard frost  -15.0  70    -15.72      12.5      4  41.8       off   6.4       0.0    6.4   2.64    3.51     yes
Winter        2.0  80      0.76      12.5      4  80.6       off  46.1       0.0   46.1   3.33    4.44     yes
Dry spring    9.0  30      2.80      12.5      4  93.8       off  72.6       0.0   72.6   4.41    5.88     yes
Mild         15.0  60     10.82      19.1      4  83.2         3  50.7     330.6  381.3   4.83    6.44      no
Summer       27.0  50     19.53      25.2      4  81.6         3  47.8     461.6  509.5   6.06    8.08      no
Dry heat     40.0  15     20.33      25.8      4  81.2         3  47.1     477.0  524.1   8.30   11.06      no
Muggy        34.0  70     29.15      32.5      4  79.1         3  43.6     661.8  705.3   6.27    8.36      no

The towers can cool the building alone at wet bulbs up to 3.55 °C.
