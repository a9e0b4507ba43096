radius,diameter,distance,material,radius_tol,diameter_tol,distance_tol,note
30,24,3,F2,,,,
inf,24,5,air,,,,
130,25,2.5,SF5,,,,"the objective's doublet, backward"
45,25,4,N-BK7,,,0.05,
-60,25,,air,0.1,+0/-0.05,,
