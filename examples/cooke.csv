radius,diameter,aperture,distance,material
22.01359,19,18,3.258956,SK16
-435.76044,19,17.5,6.007551,
-22.21328,10,9,0.999975,F2
20.29192,10,9,4.750409,
79.6836,15,13,2.952076,SK16
-18.39533,15,14,42.20778,
