exposure  verdict               dark      flat     note
ha-1      keep                  dark-300  flat-ha
ha-2      keep                  dark-300  flat-ha
ha-3      reject                dark-300  flat-ha  blurred: FWHM 4, benchmark 2.2
ha-4      reject                dark-300  flat-ha  few stars: 150, benchmark 805
oiii-1    reject                dark-300  -        good, but it's too late to take its flat
ha-5      awaiting calibration  dark-300  -
ha-6      awaiting calibration  dark-300  -
ha-7      awaiting calibration  dark-300  -
l-1       awaiting calibration  -         flat-l   too few like it to compare

kept         600 s
rejected     900 s
waiting    960.5 s
total     2460.5 s

References to take:
flat in Ha                 for 3 exposures, 900 s  before 2027-01-09T20:00:00Z
dark of 60.5 s at -5.0 °C  for 1 exposure, 60.5 s
