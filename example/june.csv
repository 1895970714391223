name,x,y,z
A1,560025.000,7400015.000,2300.450
A2,560075.000,7400015.000,2300.360
A3,560125.000,7400015.000,2300.420
A4,560175.000,7400015.000,2300.430
A5,560225.000,7400015.000,2300.390
A6,560275.000,7400015.000,2300.440
B1,560025.000,7400045.000,2300.440
B2,560075.000,7400045.000,2300.210
B3,560125.000,7400045.000,2300.370
B4,560175.000,7400045.000,2300.380
B5,560225.000,7400045.000,2300.290
B6,560275.000,7400045.000,2300.330
C1,560025.000,7400075.000,2300.450
C2,560075.000,7400075.000,2300.200
C3,560125.000,7400075.000,2300.380
C4,560175.000,7400075.000,2300.400
C5,560225.000,7400075.000,2300.300
C6,560275.000,7400075.000,2300.320
D1,560025.000,7400105.000,2300.460
D2,560075.000,7400105.000,2300.350
D3,560125.000,7400105.000,2300.410
D4,560175.000,7400105.000,2300.440
D5,560225.000,7400105.000,2300.380
D6,560275.000,7400105.000,2300.430
