well,radius,depth,east,north,elevation
Harper 1,4,0,512040,6204010,212
Harper 1,,300,512036,6204012,-88
Harper 1,,600,512012,6204018,-387
Harper 1,,900,511970,6204021,-684
Ames 7,6.5,0,511950,6203960,209
Ames 7,,400,511962,6203975,-190.5
Ames 7,,800,511960,6204000,-589.7
County 12,9,0,512600,6204400,220
County 12,,1100,512640,6204380,-879
Old Mill,,,512085,6203940,
Dutch Hollow,,,,,
