radius,diameter,distance,material,radius_tol,diameter_tol,distance_tol,note
inf,,inf,,,,,object
60,25,4,N-BK7,0.1,+0/-0.05,0.05,
-45,25,2.5,SF5,,,,
-130,25,3,air,,,0.02,
inf,12,7,air,,,,stop
30,24,3,F2,,,,
inf,24,50,air,,,,
inf,,,,,,,image
