well,radius,depth,east,north,elevation
Relief 1,2,0,512000,6204000,211
Relief 1,,350,512000,6204000,-139
Relief 1,,750,511990,6204016,-538.6
