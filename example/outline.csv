name,x,y,z
southwest,560000.000,7400000.000,2301.500
southeast,560300.000,7400000.000,2301.520
northeast,560300.000,7400120.000,2301.460
northwest,560000.000,7400120.000,2301.510
