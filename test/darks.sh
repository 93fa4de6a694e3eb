#!/bin/sh
# Runs the built program, $PROGRAM, on 300,000 exposures with 6,000 darks that can all serve. However
# they're spread, that has to take about as long as with 6,000 flats in their place.
set -eu

# Writes sheets with references of the kind $1. The images are spread over $2 nights, and the
# references over $3 tenths of a degree. Each id begins with its night. References go newest first.
write_sheets() {
  awk -v kind="$1" -v nights="$2" -v tenths="$3" 'BEGIN {
    split("31 28 31 30 31 30 31 31 30 31 30 31", days, " ")
    for (year = 2021; year <= 2023; year++)
      for (month = 1; month <= 12; month++)
        for (day = 1; day <= days[month]; day++) dates[count++] = sprintf("%d-%02d-%02d", year, month, day)

    split("L R G B Ha OIII", filters, " ")
    print "id,time,seconds,filter,temperature,stars,fwhm" > "e.csv"
    print "id,kind,time,seconds,filter,temperature" > "r.csv"
    print "time,part" > "c.csv"
    for (n = 0; n < 300000; n++) {
      night = int(n * nights / 300000)
      printf "%d/e%d,%sT02:00:00Z,60,%s,-10,800,2\n", night, n, dates[night], filters[n % 6 + 1] > "e.csv"
    }

    for (n = 5999; n >= 0; n--) {
      night = int(n * nights / 6000)
      printf "%d/r%04d,%s,%sT01:00:00Z,60,%s,%.1f\n", night, n, kind, dates[night], filters[n % 6 + 1],
        -10 + n % tenths / 10 > "r.csv"
    }
  }'
}

write_sheets flat 1 1
began=$(date +%s)
"$PROGRAM" e.csv r.csv c.csv > out
limit=$((($(date +%s) - began + 1) * 3 / 2))

# The limit is on the processor's time, so that a busy machine doesn't fail the test.
run_with_darks() {
  write_sheets dark "$1" "$2"
  (ulimit -t "$limit"; "$PROGRAM" e.csv r.csv c.csv > out) && return
  echo "with nights=$1 and tenths=$2, it failed or took over $limit s"
  exit 1
}

# Each exposure gets the first dark of its own night.
run_with_darks 1000 1
test "$(awk '$1 ~ /\/e/ && $4 == sprintf("%d/r%04d", $1, $1 * 6)' out | wc -l)" -eq 300000

# Only every third night has one at -10 °C, so it gets the nearest of those.
run_with_darks 1000 18
test "$(awk '{ night = int(($1 + 1) / 3) * 3 }
  $1 ~ /\/e/ && $4 == sprintf("%d/r%04d", night, night * 6)' out | wc -l)" -eq 300000

# All are equally near, so it gets the lowest id.
run_with_darks 1 1
test "$(awk '$4 == "0/r0000"' out | wc -l)" -eq 300000
