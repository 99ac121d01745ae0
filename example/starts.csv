well,radius,depth,east,north,elevation
Baker 2,4,0,511900,6204010,210
Baker 2 ST,5,457.2,511920.521,6204015.498,-246.211
Old Mill,,,512085,6203940,
