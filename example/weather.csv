name,dry_bulb_c,humidity_percent
Hard frost,-15,70
Winter,2,80
Dry spring,9,30
Mild,15,60
Summer,27,50
Dry heat,40,15
Muggy,34,70
