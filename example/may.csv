name,x,y,z
A1,560050.000,7400030.000,2300.210
A2,560100.000,7400030.000,2300.260
A3,560150.000,7400030.000,2300.380
A4,560200.000,7400030.000,2300.290
A5,560250.000,7400030.000,2300.270
B1,560050.000,7400060.000,2300.030
B2,560100.000,7400060.000,2300.180
B3,560150.000,7400060.000,2300.340
B4,560200.000,7400060.000,2300.220
B5,560250.000,7400060.000,2300.150
C1,560050.000,7400090.000,2300.190
C2,560100.000,7400090.000,2300.240
C3,560150.000,7400090.000,2300.390
C4,560200.000,7400090.000,2300.310
C5,560250.000,7400090.000,2300.250
