well,radius,depth,east,north,elevation
Relief 2,2,0,512000,6204000,211
