well,depth,inclination,azimuth,unit
Baker 2,500,0,,ft
Baker 2,1500,8,75,ft
Baker 2,2800,22,95,ft
Baker 2 ST,457.2,8,75,m
Baker 2 ST,800,40,130,m
