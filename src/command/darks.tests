// Through the command: which dark serves an exposure, and which darks are listed.
import server/scenarios
import ./harness { printed, run_on }

with scenarios

test "of many darks, the nearest in temperature is chosen, then in time, then by id" {
  night = """
    id,time,seconds,filter,temperature,stars,fwhm
    a,2027-01-07T02:00:00Z,300,Ha,-10,800,2
    b,2027-01-07T03:00:00Z,300,Ha,-10,800,2
    c,2027-01-07T04:00:00Z,300,Ha,-10.5,800,2
    e,2027-01-07T05:00:00Z,300,Ha,-13,800,2
    """

  many_darks = """
    id,kind,time,seconds,filter,temperature
    f,flat,2027-01-06T12:30:00Z,3,Ha,
    d5,dark,2027-01-07T00:30:00Z,300,,-10
    d4,dark,2027-01-07T03:30:00Z,300,,-10
    d3,dark,2027-01-07T02:10:00Z,300,,-10.1
    d2,dark,2027-01-07T02:20:00Z,60,,-10
    d1,dark,2027-01-06T11:00:00Z,300,,-13
    d6,dark,2027-01-07T09:00:00Z,300,,-11
    """

  expect run_on(night, many_darks, "time,part\n2027-01-06T12:00:00Z,camera") == printed("""
    exposure  verdict  dark  flat  note
    a         keep     d4    f
    b         keep     d4    f
    c         keep     d3    f
    e         keep     d6    f

    kept      1200 s
    rejected     0 s
    waiting      0 s
    total     1200 s

    No references to take.
    """)
}

test "a dark is listed for each length and band of temperatures" {
  night = """
    id,time,seconds,filter,temperature,stars,fwhm
    a,2027-01-07T01:00:00Z,300,Ha,-11,800,2
    b,2027-01-07T02:00:00Z,300,Ha,-11.1,800,2
    c,2027-01-07T03:00:00Z,300,Ha,-11.2,800,2
    e,2027-01-07T04:00:00Z,300,Ha,-12.8,800,2
    g,2027-01-07T05:00:00Z,60.5,Ha,-10,800,2
    """

  expect run_on(night, options: "--dark-tolerance 1") == printed("""
    exposure  verdict               dark  flat  note
    a         keep                  d     f
    b         awaiting calibration  -     f
    c         awaiting calibration  -     f
    e         awaiting calibration  -     f
    g         awaiting calibration  -     f     too few like it to compare

    kept         300 s
    rejected       0 s
    waiting    960.5 s
    total     1260.5 s

    References to take:
    dark of 300 s at -12.0 °C   for 2 exposures, 600 s
    dark of 300 s at -11.1 °C   for 1 exposure, 300 s
    dark of 60.5 s at -10.0 °C  for 1 exposure, 60.5 s
    """)
}
