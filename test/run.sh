#!/bin/sh
# Runs the built program, $PROGRAM, on the real clock and real files. It runs in an empty folder.
set -eu

printf 'id,time,seconds,filter,temperature,stars,fwhm\na,2020-01-01T00:00:00Z,300,Ha,-10,800,2\n' > e.csv
printf 'id,kind,time,seconds,filter,temperature\nd,dark,2020-01-01T12:00:00Z,300,,-10\n' > r.csv
printf 'time,part\n' > c.csv

"$PROGRAM" e.csv r.csv c.csv > out
grep -q '^a  *awaiting calibration  d  ' out
grep -q '^flat in Ha  for 1 exposure, 300 s$' out

code=0
"$PROGRAM" e.csv r.csv missing.csv 2> err || code=$?
test "$code" = 2
grep -q 'no such file or folder' err

# A report that couldn't be written isn't a success.
if [ -c /dev/full ]; then
  code=0
  "$PROGRAM" e.csv r.csv c.csv > /dev/full 2> err || code=$?
  test "$code" = 3
  grep -q 'the output is incomplete' err
fi
