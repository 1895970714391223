name,x,y,z
northeast,560300.012,7400120.009,2301.530
