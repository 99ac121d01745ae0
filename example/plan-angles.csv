well,depth,inclination,azimuth
Relief 2,350,0,
Relief 2,750,6,330
