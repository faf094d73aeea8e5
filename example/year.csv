name,dry_bulb_c,humidity_percent,heat_load_kw,hours
Winter,2,80,2800,3000
Mild,15,60,3000,4000
Summer,27,50,3600,1700
Muggy,34,70,4000,60
