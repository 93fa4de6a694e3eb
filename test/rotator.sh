#!/bin/sh
# Runs the built program, $PROGRAM, on 302,400 exposures that are at every angle in each of six
# filters. Half are from before a change to the optics, as are all 6,000 flats, which are at 0°.
set -eu

awk 'BEGIN {
  split("L R G B Ha OIII", filters, " ")
  print "id,time,seconds,filter,temperature,stars,fwhm,angle" > "e.csv"
  print "id,kind,time,seconds,filter,temperature,angle" > "r.csv"
  print "time,part\n2020-01-02T00:00:00Z,optics\n2020-01-03T00:00:00Z,optics" > "c.csv"
  print "dark,dark,2020-01-01T00:00:00Z,1,,-10," > "r.csv"

  # Only the first 60 flats were taken with the optics as they stood for any exposure.
  for (n = 0; n < 6000; n++) {
    printf "f%d,flat,2020-01-0%dT01:00:00Z,2,%s,,0\n", n, (n < 60 ? 2 : 1), filters[n % 6 + 1] > "r.csv"
  }

  for (n = 0; n < 302400; n++) {
    printf "e%d,2020-01-0%dT02:00:00Z,1,%s,-10,800,2,%.1f\n", n, (n < 151200 ? 2 : 3),
      filters[int(n / 3600) % 6 + 1], n % 3600 / 10 > "e.csv"
  }
}'

"$PROGRAM" e.csv r.csv c.csv > out

# The earlier half has each angle 42 times, and 21 angles are within a degree of the flats.
grep -q '^kept  *882 s$' out
grep -q '^waiting  *151200 s$' out
test "$(grep -c '° off)$' out)" = 150318
grep -q '^e1800 .*(f0 is 180.0° off)$' out

# In each filter, 3,600 angles make 211 bands of 17, and one of the 13 that are left.
test "$(grep -c '^flat in .* for 119 exposures' out)" = 1266
test "$(grep -c '^flat in .* at 359.3°  *for 91 exposures' out)" = 6
test "$(grep -c '^flat in ' out)" = 1272

# With flats that are good for a day, the later half can wait for exactly that long.
"$PROGRAM" e.csv r.csv c.csv --max-flat-days 1 --now 2020-01-04T02:00:00Z > out
grep -q '^kept  *882 s$' out
test "$(grep -c '^flat in .* before 2020-01-04T02:00:00Z$' out)" = 1272

"$PROGRAM" e.csv r.csv c.csv --max-flat-days 1 --now 2020-01-04T02:00:01Z > out
grep -q '^kept  *882 s$' out
grep -q '^rejected  *301518 s$' out
grep -q '^No references to take.$' out
