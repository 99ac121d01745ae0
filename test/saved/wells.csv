well,radius,depth,east,north,elevation
Long,2.5,0,-209.6,35.4,18.5
Long,,10,-209.6,35.4,8.5
Long,,20,-209.4,35.5,-1.5
Long,,30,-209.1,35.7,-11.5
Long,,40,-208.8,35.9,-21.5
Long,,50,-208.4,36.2,-31.5
Long,,60,-207.9,36.5,-41.5
Long,,70,-207.4,36.8,-51.4
Long,,80,-206.9,37.2,-61.4
Long,,90,-206.2,37.6,-71.4
Long,,100,-205.5,38,-81.4
Long,,110,-204.8,38.5,-91.3
Long,,120,-204,38.9,-101.3
Long,,130,-203.2,39.4,-111.2
Long,,140,-202.3,40,-121.2
Long,,150,-201.5,40.5,-131.1
Long,,160,-200.5,41.1,-141.1
Long,,170,-199.4,41.8,-151
Long,,180,-198.3,42.4,-160.9
Long,,190,-197.1,43.1,-170.8
Long,,200,-195.9,43.8,-180.7
Long,,210,-194.7,44.5,-190.6
Long,,220,-193.4,45.3,-200.5
Long,,230,-192.1,46.1,-210.4
Long,,240,-190.6,47,-220.2
Long,,250,-189.1,47.9,-230.1
Long,,260,-187.6,48.8,-239.9
Long,,270,-186.1,49.8,-249.8
Long,,280,-184.5,50.7,-259.6
Long,,290,-183,51.5,-269.4
Long,,300,-181.5,52.5,-279.3
Long,,310,-180,53.3,-289.1
Long,,320,-178.5,54.3,-299
Long,,330,-176.9,55.2,-308.8
Long,,340,-175.2,56.2,-318.6
Long,,350,-173.5,57.1,-328.4
Long,,360,-171.8,58.1,-338.2
Long,,370,-170,59.1,-348
Long,,380,-168.2,60.2,-357.8
Long,,390,-166.3,61.3,-367.5
Long,,400,-164.4,62.4,-377.3
Long,,410,-162.4,63.6,-387
Long,,420,-160.5,64.7,-396.8
Long,,430,-158.5,65.9,-406.5
Long,,440,-156.5,67,-416.2
Long,,450,-154.5,68.2,-426
Long,,460,-152.5,69.4,-435.7
Long,,470,-150.4,70.5,-445.4
Long,,480,-148.3,71.7,-455.1
Long,,490,-146.3,72.9,-464.8
Long,,500,-144.2,74,-474.5
Long,,510,-142.1,75.3,-484.2
Long,,520,-140,76.5,-493.9
Long,,530,-137.7,77.8,-503.6
Long,,540,-135.5,79,-513.3
Long,,550,-133.2,80.3,-522.9
Long,,560,-130.9,81.6,-532.5
Long,,570,-128.5,83,-542.2
Long,,580,-126.1,84.3,-551.8
Long,,590,-123.6,85.7,-561.4
Long,,600,-121.1,87,-571
Long,,610,-118.7,88.3,-580.6
Long,,620,-116.1,89.7,-590.1
Long,,630,-113.4,91.2,-599.7
Long,,640,-110.7,92.7,-609.1
Long,,650,-107.9,94.2,-618.6
Long,,660,-105.1,95.7,-628.1
Long,,670,-102.3,97.2,-637.6
Long,,680,-99.4,98.8,-647
Long,,690,-96.3,100.4,-656.4
Long,,700,-93.2,102.1,-665.8
Long,,710,-90.1,103.9,-675.1
Long,,720,-86.8,105.7,-684.4
Long,,730,-83.5,107.4,-693.6
Long,,740,-80.1,109.2,-702.9
Long,,750,-76.7,111.1,-712.1
Long,,760,-73.1,112.9,-721.2
Long,,770,-69.5,114.8,-730.4
Long,,780,-65.8,116.8,-739.4
Long,,790,-62.1,118.8,-748.5
Long,,800,-58.4,120.9,-757.6
Long,,810,-54.7,122.9,-766.6
Long,,820,-51,124.8,-775.7
Long,,830,-47.3,126.8,-784.8
Long,,840,-43.6,128.8,-793.9
Long,,850,-39.9,130.8,-803
Long,,860,-36.2,132.8,-812
Long,,870,-32.4,134.9,-821
Long,,880,-28.7,137,-830.1
Long,,890,-24.8,139.2,-839
Long,,900,-20.9,141.3,-848
Long,,910,-17,143.5,-856.9
Long,,920,-12.9,145.8,-865.8
Long,,930,-8.9,148,-874.6
Long,,940,-4.8,150.3,-883.5
Long,,950,-0.6,152.6,-892.2
Long,,960,3.7,155,-901
Long,,970,7.9,157.4,-909.7
Long,,980,12.3,159.8,-918.4
Long,,990,16.8,162.2,-927
Long,,1000,21.2,164.7,-935.6
Long,,1010,25.8,167.3,-944.1
Long,,1020,30.3,169.9,-952.7
Long,,1030,34.8,172.3,-961.2
Long,,1040,39.4,174.9,-969.7
Long,,1050,44.1,177.4,-978.2
Long,,1060,48.8,180,-986.6
Long,,1070,53.6,182.6,-995
Long,,1080,58.4,185.3,-1003.4
Long,,1090,63.3,188,-1011.7
Long,,1100,68.1,190.7,-1020
Long,,1110,73.1,193.4,-1028.2
Long,,1120,78,196.2,-1036.5
Long,,1130,82.9,199,-1044.7
Long,,1140,87.9,201.8,-1052.9
Long,,1150,92.9,204.6,-1061.1
Long,,1160,98,207.4,-1069.3
Long,,1170,103.1,210.2,-1077.4
Long,,1180,108.3,213.1,-1085.4
Long,,1190,113.6,216,-1093.4
Long,,1200,118.9,218.9,-1101.4
Long,,1210,124.1,221.9,-1109.3
Long,,1220,129.5,224.9,-1117.2
Long,,1230,134.9,227.9,-1125.1
Long,,1240,140.2,230.9,-1133
Long,,1250,145.6,233.9,-1140.9
Long,,1260,151,237,-1148.7
Long,,1270,156.4,240,-1156.5
Long,,1280,161.9,243.1,-1164.3
Long,,1290,167.4,246.2,-1172.1
Long,,1300,173,249.3,-1179.7
Long,,1310,178.8,252.3,-1187.4
Long,,1320,184.5,255.4,-1195
Long,,1330,190.2,258.5,-1202.5
Long,,1340,196,261.6,-1210.1
Long,,1350,201.8,264.7,-1217.6
Long,,1360,207.6,267.8,-1225.1
Long,,1370,213.5,271,-1232.6
Long,,1380,219.3,274.2,-1240.1
Long,,1390,225,277.4,-1247.6
Long,,1400,230.9,280.7,-1255
Long,,1410,236.7,284.1,-1262.4
Long,,1420,242.6,287.4,-1269.8
Long,,1430,248.5,290.7,-1277.1
Long,,1440,254.5,294.2,-1284.4
Long,,1450,260.5,297.7,-1291.5
Long,,1460,266.5,301.2,-1298.7
Long,,1470,272.6,304.7,-1305.9
Long,,1480,278.7,308.3,-1312.9
Long,,1490,284.9,311.8,-1319.9
Long,,1500,291.1,315.4,-1326.9
Long,,1510,297.3,319,-1333.8
Long,,1520,303.6,322.6,-1340.7
Long,,1530,309.9,326.1,-1347.7
Long,,1540,316.2,329.6,-1354.6
Long,,1550,322.5,333,-1361.6
Long,,1560,328.9,336.4,-1368.5
Long,,1570,335.2,339.9,-1375.4
Long,,1580,341.6,343.4,-1382.2
Long,,1590,348.1,346.9,-1389
Long,,1600,354.6,350.4,-1395.7
Long,,1610,361.2,353.9,-1402.4
Long,,1620,367.7,357.5,-1409.1
Long,,1630,374.3,361,-1415.7
Long,,1640,380.9,364.7,-1422.3
Long,,1650,387.5,368.3,-1428.9
Long,,1660,394.1,372.1,-1435.4
Long,,1670,400.7,375.8,-1441.9
Long,,1680,407.4,379.6,-1448.3
Long,,1690,414.1,383.3,-1454.6
Long,,1700,420.9,387.2,-1461
Long,,1710,427.6,391.2,-1467.2
Long,,1720,434.4,395.1,-1473.3
Long,,1730,441.3,399,-1479.4
Long,,1740,448.3,403,-1485.4
Long,,1750,455.3,407,-1491.3
Long,,1760,462.3,411.1,-1497.1
Long,,1770,469.4,415.2,-1502.8
Long,,1780,476.5,419.4,-1508.5
Long,,1790,483.6,423.5,-1514.3
Long,,1800,490.6,427.7,-1520
Long,,1810,497.8,431.9,-1525.6
Long,,1820,504.9,436.3,-1531.1
Long,,1830,511.9,440.7,-1536.7
Long,,1840,519,445.1,-1542.1
Long,,1850,526.2,449.7,-1547.5
Long,,1860,533.4,454.2,-1552.7
Long,,1870,540.6,458.7,-1558
Long,,1880,547.9,463.2,-1563
Long,,1890,555.3,467.8,-1568.1
Long,,1900,562.6,472.4,-1573.1
Long,,1910,569.9,477,-1578.2
Long,,1920,577.2,481.6,-1583.2
Long,,1930,584.5,486.3,-1588.2
Long,,1940,591.8,491,-1593.1
Long,,1950,599.1,495.7,-1598
Long,,1960,606.5,500.5,-1602.9
Long,,1970,613.8,505.2,-1607.7
Long,,1980,621.1,510,-1612.6
Long,,1990,628.3,514.8,-1617.6
Long,,2000,635.5,519.7,-1622.5
Long,,2010,642.7,524.6,-1627.4
Long,,2020,649.9,529.5,-1632.4
Long,,2030,657.1,534.4,-1637.3
Long,,2040,664.2,539.5,-1642.2
Long,,2050,671.3,544.5,-1647
Long,,2060,678.4,549.6,-1651.9
Long,,2070,685.4,554.7,-1656.9
Long,,2080,692.5,559.8,-1661.8
Long,,2090,699.6,565,-1666.6
Long,,2100,706.7,570.1,-1671.3
Long,,2110,713.8,575.3,-1676.1
Long,,2120,721,580.5,-1680.8
Long,,2130,728.1,585.7,-1685.4
Long,,2140,735.2,591,-1690.2
Long,,2150,742.2,596.4,-1694.8
Long,,2160,749.3,601.7,-1699.3
Long,,2170,756.4,607.2,-1703.8
Long,,2180,763.6,612.6,-1708.2
Long,,2190,770.8,618,-1712.5
Long,,2200,778.1,623.4,-1716.9
Long,,2210,785.3,628.8,-1721.1
Long,,2220,792.6,634.3,-1725.2
Long,,2230,799.9,639.8,-1729.2
Long,,2240,807.3,645.2,-1733.3
Long,,2250,814.6,650.7,-1737.3
Long,,2260,821.9,656.2,-1741.2
Long,,2270,829.3,661.8,-1745.1
Long,,2280,836.6,667.3,-1749.1
Long,,2290,843.9,673,-1752.9
Long,,2300,851.3,678.6,-1756.7
Long,,2310,858.7,684.3,-1760.3
Long,,2320,866.1,690,-1763.9
Long,,2330,873.4,695.7,-1767.5
Long,,2340,880.8,701.4,-1771.1
Long,,2350,888.2,707.1,-1774.7
Long,,2360,895.5,712.8,-1778.4
Long,,2370,902.8,718.6,-1782
Long,,2380,910.1,724.5,-1785.5
Long,,2390,917.5,730.3,-1789
Long,,2400,924.8,736.2,-1792.3
Long,,2410,932.2,742.1,-1795.7
Long,,2420,939.4,748.1,-1799.1
Long,,2430,946.7,754,-1802.5
Long,,2440,954,760,-1805.8
Long,,2450,961.3,766,-1809.1
Long,,2460,968.6,772,-1812.3
Long,,2470,975.9,778.1,-1815.4
Long,,2480,983.3,784.1,-1818.5
Long,,2490,990.6,790.2,-1821.5
Long,,2500,998,796.3,-1824.6
Long,,2510,1005.3,802.4,-1827.6
Long,,2520,1012.6,808.4,-1830.7
Long,,2530,1020,814.5,-1833.8
Long,,2540,1027.3,820.6,-1836.8
Long,,2550,1034.6,826.7,-1839.8
Long,,2560,1041.9,832.8,-1842.8
Long,,2570,1049.4,838.8,-1845.7
Long,,2580,1056.9,844.8,-1848.5
Long,,2590,1064.4,850.8,-1851.3
Long,,2600,1071.9,856.8,-1853.9
Long,,2610,1079.6,862.7,-1856.6
Eastward,4,0,-164.562,15.565,31.963
Eastward,,28.62,-156.957,16.173,4.376
Eastward,,58.42,-147.506,16.837,-23.874
Eastward,,89.16,-136.285,17.803,-52.477
Eastward,,118.56,-124.054,19.066,-79.18
Eastward,,147.52,-110.181,20.385,-104.566
Eastward,,178.95,-92.979,21.76,-130.835
Eastward,,208.56,-75.652,23.277,-154.807
Eastward,,238.45,-56.725,24.901,-177.883
Eastward,,268.03,-36.378,26.823,-199.266
Eastward,,297.92,-14.229,28.642,-219.254
Eastward,,327.31,8.518,30.229,-237.799
Eastward,,355.84,31.391,31.796,-254.78
Eastward,,385.95,56.3,33.954,-271.554
Eastward,,415.06,81.465,36.169,-286.021
Eastward,,446.5,109.724,38.111,-299.658
Eastward,,475.11,135.955,40.427,-310.831
Eastward,,504.9,163.812,43.392,-320.986
Eastward,,535.04,192.382,46.651,-330.007
Eastward,,564.28,220.647,49.968,-336.728
Eastward,,593.56,249.195,53.4,-342.262
Eastward,,623.95,279.187,56.505,-345.994
Eastward,,654.87,309.816,60.128,-348.257
Eastward,,685.65,340.38,63.732,-348.309
Eastward,,716.64,371.07,67.625,-346.438
Eastward,,745.65,399.719,71.093,-343.51
Eastward,,776.84,430.193,74.822,-338.008
Eastward,,807.33,459.532,78.039,-330.331
Eastward,,837.64,488.216,81.163,-321.055
Eastward,,866.65,515.246,83.905,-310.878
Eastward,,898.13,543.826,86.911,-298.036
Eastward,,927.69,569.95,89.339,-284.429
Eastward,,957.54,595.154,92.033,-268.649
Eastward,,986.99,619.012,94.668,-251.596
Eastward,,1018.04,642.843,96.884,-231.81
Eastward,,1048.38,665.318,98.906,-211.533
Southward,1.25,0,167.52,329.3,5.12
Southward,,33.036,163.25,302.67,-13.96
Southward,,70.159,158.02,271.22,-32.97
Southward,,94.671,154.69,249.52,-43.87
Southward,,122.57,150.97,223.95,-54.41
Southward,,148.446,146.99,199.63,-62.3
Southward,,175.159,143.03,174.08,-69.01
Southward,,198.526,139.09,151.54,-73.74
Southward,,220.953,135.54,129.67,-77.19
Southward,,243.385,131.75,107.66,-79.29
Southward,,279.474,125.18,72.19,-80.31
Southward,,300.57,120.95,51.52,-79.83
Southward,,322.819,116.52,29.78,-78.19
Southward,,348.641,111.86,4.62,-74.71
Southward,,373.888,107.72,-19.7,-69.35
Southward,,411.187,100.97,-55.1,-59.73
Southward,,444.329,95.53,-86.01,-49.09
Southward,,466.312,92.28,-106.02,-40.59
Southward,,490.725,88.46,-127.45,-29.53
Southward,,512.603,85.17,-145.83,-18.13
Southward,,540.486,81.18,-168.61,-2.55
Southward,,579.261,76.29,-199.23,20.73
Southward,,602.876,73.52,-217.24,35.74
Southward,,640.345,69.63,-244.84,60.79
Southward,,678.253,65.49,-270.59,88.3
Southward,,703.68,62.58,-286.8,107.67
Southward,,733.411,59.6,-304.22,131.58
Southward,,754.795,57.49,-315.79,149.44
Southward,,789.87,54.4,-332.94,179.88
Southward,,820.556,51.95,-346.4,207.34
Southward,,856.55,49.31,-360.65,240.29
Southward,,894.34,47.16,-373.08,275.92
Southward,,932.682,45.58,-383.05,312.9
Southward,,958.468,44.8,-388.59,338.08
Southward,,997.079,43.84,-394.75,376.18
Southward,,1020.141,43.37,-397.51,399.07
Climbing,0.3,0,20,213,5
Climbing,,25.4,1,208,20
Climbing,,51.4,-18,203,37
Climbing,,75.1,-35,199,53
Climbing,,101.2,-52,195,73
Climbing,,129.8,-69,191,95
Climbing,,159.5,-86,186,119
Climbing,,184.6,-98,182,141
Climbing,,211,-111,179,164
Climbing,,235.5,-122,176,185
Climbing,,264.3,-132,174,212
Climbing,,288.7,-140,172,235
Climbing,,313,-145,170,259
Climbing,,333.5,-148,169,279
Climbing,,363.4,-151,169,309
Climbing,,388.8,-151,168,335
Climbing,,417.5,-150,169,363
Climbing,,440.5,-148,170,386
Climbing,,464.3,-144,171,409
Climbing,,490.1,-140,172,435
Corkscrew,9,0,-334.76,-143.484,14.149
Corkscrew,,1.378,-334.608,-143.436,12.781
Corkscrew,,10.934,-329.124,-147.856,6.321
Corkscrew,,25.405,-317.977,-153.983,13.22
Corkscrew,,37.361,-318.663,-163.542,6.073
Corkscrew,,44.388,-323.688,-165.253,1.466
Corkscrew,,49.933,-323.358,-165.499,-4.064
Corkscrew,,60.535,-316.009,-158.326,-6.697
Corkscrew,,67.125,-313.84,-158.821,-0.494
Corkscrew,,71.001,-315.1,-158.959,3.169
Corkscrew,,80.19,-319.616,-157.679,11.069
Corkscrew,,91.78,-324.208,-163.869,19.724
Corkscrew,,108.542,-322.734,-165.973,36.288
Corkscrew,,116.597,-319.24,-162.99,42.905
Corkscrew,,118.566,-320.319,-164.03,44.183
Corkscrew,,126.304,-317.95,-164.541,51.531
Corkscrew,,132.576,-317.531,-164.75,57.785
Corkscrew,,147.799,-328.55,-163.232,68.178
Corkscrew,,150.132,-328.805,-164.094,70.331
Corkscrew,,166.18,-331.298,-168.56,85.542
Corkscrew,,168.462,-332.129,-170.446,86.521
Corkscrew,,183.251,-329.264,-182.642,94.38
Corkscrew,,200.06,-328.039,-190.994,108.916
Corkscrew,,204.239,-331.325,-192.862,110.697
Halves,0.001,0,1,2,0
Halves,,0.002,1.001,1.999,-0.001
Halves,,0.003,1.001,2,-0.002
Halves,,0.005,1.004,1.997,-0.002
Halves,,0.008,1.004,1.997,-0.002
Halves,,0.01,1.009,1.998,-0.011
Halves,,0.015,1.006,2.001,-0.015
Halves,,0.025,1.009,1.996,-0.023
Halves,,0.03,1.01,1.995,-0.019
Halves,,0.031,1.05,1.955,-0.109
Halves,,0.038,1.051,1.956,-0.116
Halves,,0.04,1.05,1.953,-0.117
Halves,,0.041,1.05,1.953,-0.118
Halves,,0.045,1.05,1.955,-0.115
Halves,,0.049,1.052,1.956,-0.118
Widest,0,0,1000000000,1000000000,1000000000
Widest,,0.001,-1000000000,999999999.999,1000000000
Widest,,500000000,1000000000,999999999.993,-1000000000
Widest,,999999999.999,999999999.997,-1000000000,1000000000
Widest,,1000000000,1000000000,-1000000000,-999999999.999
S0,2.5,0,68,178,26
S0,,379,-38,229,-334
S1,1,0,-304,331,20
S1,,285,-432,496,-174
S2,0,0,-221,-172,17
S2,,221,-179,-203,-198
S3,1,0,-228,137,30
S3,,270,-285,104,-232
S4,3.5,0,29,-34,1
S4,,271,74,54,-251
S5,3.5,0,-13,-257,36
S5,,336,-48,-149,-280
S6,3.5,0,338,-100,2
S6,,339,495,22,-272
S7,2,0,269,198,15
S7,,204,232,297,-161
S8,1.5,0,267,170,16
S8,,265,337,203,-237
S9,4,0,-356,-14,10
S9,,402,-225,161,-327
S10,4,0,-16,147,12
S10,,304,78,140,-278
S11,1,0,358,134,12
S11,,303,279,131,-280
S12,0.5,0,380,-139,38
S12,,266,403,-193,-221
S13,3,0,-58,243,13
S13,,418,-226,131,-353
S14,1.5,0,183,-234,35
S14,,458,414,-4,-287
S15,0.5,0,192,-12,37
S15,,260,176,25,-220
S16,0.5,0,-394,-334,39
S16,,356,-191,-147,-187
S17,0,0,-68,-395,17
S17,,491,-96,-414,-473
S18,4,0,-139,-220,23
S18,,520,-309,-366,-447
S19,0.5,0,-168,-380,1
S19,,336,-243,-537,-286
S20,1.5,0,-153,-350,40
S20,,400,-44,-516,-307
S21,1,0,-219,21,15
S21,,229,-219,-49,-204
S22,0,0,167,295,45
S22,,219,170,395,-150
S23,1,0,-75,120,6
S23,,472,-109,-20,-444
S24,1,0,139,10,48
S24,,202,196,115,-115
S25,4,0,-125,350,16
S25,,392,17,113,-262
S26,2,0,-19,-238,17
S26,,223,-97,-108,-148
S27,0.5,0,-38,-55,21
S27,,431,-227,127,-321
S28,3,0,-217,-243,30
S28,,457,-98,-212,-410
S29,4,0,-21,-353,28
S29,,265,-92,-474,-196
S30,1,0,-307,-317,11
S30,,567,-293,-535,-513
S31,3,0,11,-377,27
S31,,436,-109,-547,-356
S32,1.5,0,-223,350,11
S32,,560,209,397,-342
S33,3,0,253,-208,7
S33,,311,253,-208,-304
S34,1.5,0,46,-307,21
S34,,222,-79,-185,-116
S35,1.5,0,-315,319,20
S35,,338,-392,250,-302
S36,0,0,80,-221,2
S36,,512,163,-251,-502
S37,3.5,0,214,-14,6
S37,,268,307,-178,-185
S38,3,0,185,347,16
S38,,426,18,249,-362
S39,4,0,-260,236,13
S39,,231,-283,249,-217
S40,0,0,113,2,17
S40,,394,387,181,-201
S41,0.5,0,-331,264,14
S41,,465,-143,573,-278
S42,1.5,0,383,-157,16
S42,,582,468,-323,-535
S43,3,0,-44,18,33
S43,,255,-74,29,-219
S44,1,0,245,-207,45
S44,,414,440,-297,-309
S45,1,0,75,-76,48
S45,,372,-206,-174,-175
S46,0,0,128,81,31
S46,,398,220,-141,-286
S47,2,0,250,226,20
S47,,266,231,214,-245
S48,1,0,-210,140,6
S48,,347,-370,-89,-200
S49,0,0,226,-257,23
S49,,426,15,-519,-238
S50,0,0,-122,-394,2
S50,,263,-129,-488,-244
S51,4,0,-217,398,7
S51,,314,-236,394,-307
S52,3,0,-29,-78,1
S52,,459,157,-293,-358
S53,0,0,-324,195,20
S53,,551,-422,203,-522
S54,2.5,0,-121,-69,1
S54,,294,-161,-34,-288
S55,2.5,0,-109,189,12
S55,,263,-48,232,-240
S56,4,0,307,-268,41
S56,,533,50,-122,-403
S57,1.5,0,-110,234,13
S57,,536,-414,-43,-332
S58,2.5,0,384,308,38
S58,,311,536,286,-233
S59,1.5,0,71,-41,32
S59,,501,267,-196,-401
S60,3,0,234,99,29
S60,,324,280,339,-184
S61,3.5,0,-191,-208,34
S61,,435,-427,-397,-279
Lost,,,,,
Añil,,,-120.5,33,
Collar,2,0,70000.001,-0.25,9
Also lost,,,,,
Beside,,,3,-4,
