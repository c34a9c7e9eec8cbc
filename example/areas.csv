name,east_m,north_m
Harbor,0,0
Old Town,1800,900
Rail Yard,4200,-600
Mill Creek,6500,2800
Airport,11000,1500
Östra Park,13500,5200
