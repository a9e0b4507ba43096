#!/bin/sh
# Runs $PROGRAM on far more than a workshop has: 2,000 designs of 10 lenses, and one of 1,000.
set -eu

awk 'BEGIN {
  for (design = 0; design <= 2000; design++) {
    file = "design" design ".csv"
    print "radius,diameter,distance,material" > file
    for (lens = 0; lens < (design == 0 ? 1000 : 10); lens++) {
      printf "%.3f,25,5,F2\n-%d,25,3.5,\n", 50 + design / 1000, 60 + lens > file
    }
    close(file)
  }
}'

"$PROGRAM" --catalog parts.json design*.csv > out
[ "$(grep -c '"kind": "lens"' parts.json)" = 21000 ]
[ "$(grep -c '"design":' parts.json)" = 2001 ]

# A second run reads all of that back, and finds nothing new.
cp parts.json before.json
"$PROGRAM" --catalog parts.json design*.csv > out_again
cmp before.json parts.json
cmp out out_again

# Each wide ring is compared with every surface. All 1,999 of these are the same taper.
awk 'BEGIN {
  print "radius,diameter,aperture,distance,material"
  for (pair = 0; pair < 1000; pair++) {
    print "inf,40,37,8,F2\ninf,40,37,15,\ninf,20,16,2,F2\ninf,20,16,15,"
  }
}' > tapers.csv

"$PROGRAM" --catalog tapers.json tapers.csv > out
[ "$(grep -c 'T-0002  .*bore 37 / 18' out)" = 1000 ]
[ "$(grep -c 'T-0002 reversed .*bore 18 / 37' out)" = 999 ]
cp tapers.json before.json
"$PROGRAM" --catalog tapers.json tapers.csv > out_again
cmp before.json tapers.json

# Numbers of 40 decimals. Each of a million reference surfaces is too close to the next to be kept,
# but together they lengthen the air gap by 0.4 micrometers.
awk 'BEGIN {
  noise = "000000000000000000000000000001"
  print "radius,diameter,distance,material"
  print "1e10,25.0000000000" noise ",5.0000000000" noise ",F2\n1e10,25,10,"
  for (surface = 0; surface < 1000000; surface++) print "1e10,1e10,4." noise "E-010,"
  print "1e10,25,5,F2\n1e10,25,1e10,"
}' > export.csv

"$PROGRAM" --catalog export.json export.csv > out
grep -q '^ *15.0004  L-0001 ' out

# Each of 200,000 curved stops in one ring gets both of its warnings.
awk 'BEGIN {
  print "radius,diameter,aperture,distance,material\ninf,25,,5,F2\ninf,25,,10,"
  for (surface = 0; surface < 200000; surface++) print "50,,24,0,"
  print "inf,25,,5,F2\ninf,25,,,"
}' > stops.csv

"$PROGRAM" --catalog stops.json stops.csv > out 2> err
[ "$(grep -c 'curved surface dropped' err)" = 200000 ]
[ "$(grep -c 'bore 22.5 may cover' err)" = 200000 ]
