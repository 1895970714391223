name,x,y,z
southwest,560004.000,7400004.000,2300.420
southeast,560296.000,7400004.000,2300.450
northeast,560296.000,7400116.000,2300.440
northwest,560004.000,7400116.000,2300.410
southwest,560004.000,7400004.000,2300.420
