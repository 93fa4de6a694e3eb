#!/bin/sh
# Runs the built program, $PROGRAM, on 300,000 exposures with 6,000 darks that can all serve. That
# has to take about as long as with 6,000 flats in their place.
set -eu

# Writes the sheets, with references of the kind $1.
write_sheets() {
  awk -v kind="$1" 'BEGIN {
    split("L R G B Ha OIII", filters, " ")
    print "id,time,seconds,filter,temperature,stars,fwhm" > "e.csv"
    print "id,kind,time,seconds,filter,temperature" > "r.csv"
    print "time,part" > "c.csv"
    for (n = 0; n < 300000; n++) print "e" n ",2020-01-01T02:00:00Z,60," filters[n % 6 + 1] ",-10,800,2" > "e.csv"
    for (n = 0; n < 6000; n++) print "r" n "," kind ",2020-01-01T01:00:00Z,60," filters[n % 6 + 1] ",-10" > "r.csv"
  }'
}

write_sheets flat
began=$(date +%s)
"$PROGRAM" e.csv r.csv c.csv > out
limit=$((($(date +%s) - began + 1) * 3 / 2))

# The limit is on the processor's time, so that a busy machine doesn't fail the test.
write_sheets dark
(ulimit -t "$limit"; "$PROGRAM" e.csv r.csv c.csv > out) || { echo "it didn't end within $limit s"; exit 1; }
test "$(grep -c '^e[0-9]*  *awaiting calibration  r0 ' out)" = 300000
