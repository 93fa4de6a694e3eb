#!/bin/sh
# Runs the built program, $PROGRAM, on far more than a night: three years of 300 exposures a night,
# with nightly flats and a change to the optics every month.
set -eu

awk 'BEGIN {
  split("L R G B Ha OIII", filters, " ")
  print "id,time,seconds,filter,temperature,stars,fwhm" > "e.csv"
  print "id,kind,time,seconds,filter,temperature" > "r.csv"
  print "time,part" > "c.csv"
  print "dark,dark,2020-01-01T18:00:00Z,60.1,,-10" > "r.csv"
  for (month = 0; month < 36; month++) {
    prefix = sprintf("%d-%02d", 2020 + int(month / 12), month % 12 + 1)
    print prefix "-28T20:00:00Z,optics" > "c.csv"
    for (day = 1; day <= 28; day++) {
      date = sprintf("%s-%02d", prefix, day)
      for (f = 1; f <= 6; f++) print "flat-" date "-" f ",flat," date "T12:00:00Z,2," filters[f] "," > "r.csv"

      # One exposure in ten is cloudy, and another is too warm for the dark.
      for (n = 0; n < 300; n++) {
        printf "%s-%d,%sT%02d:%02d:00Z,60.1,%s,%d,%d,2.%d\n", date, n, date, int(n / 30), n % 30 * 2,
          filters[n % 6 + 1], (n % 10 == 1 ? 0 : -10), (n % 10 == 0 ? 50 : 800 + n), n % 7 > "e.csv"
      }
    }
  }
}'

"$PROGRAM" e.csv r.csv c.csv > out
tail -n 7 out > summary
diff - summary <<'END'
kept      14539392 s
rejected   1817424 s
waiting    1817424 s
total     18174240 s

References to take:
dark of 60.1 s at 0.0 °C  for 30,240 exposures, 1817424 s
END
