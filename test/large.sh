#!/bin/sh
# Runs $PROGRAM on far more than a workshop has: 2,000 designs of 10 lenses, and one of 1,000.
set -eu

awk 'BEGIN {
  for (design = 0; design <= 2000; design++) {
    file = "design" design ".csv"
    print "radius,diameter,distance,material" > file
    for (lens = 0; lens < (design == 0 ? 1000 : 10); lens++) {
      printf "%.3f,25,5,F2\n-%d,25,3.5,\n", 50 + design / 1000, 60 + lens > file
    }
    close(file)
  }
}'

"$PROGRAM" --catalog parts.json design*.csv > out
[ "$(grep -c '"kind": "lens"' parts.json)" = 21000 ]
[ "$(grep -c '"design":' parts.json)" = 2001 ]

# A second run reads all of that back, and finds nothing new.
cp parts.json before.json
"$PROGRAM" --catalog parts.json design*.csv > out_again
cmp before.json parts.json
cmp out out_again
