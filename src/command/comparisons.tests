// Through the command: which exposures are compared, and which are rejected for their quality.
import server/scenarios
import ./harness { printed, printed_json, run_on }

with scenarios

test "with no options, a cloudy night keeps its clear exposures and not the cloud" {
  night = """
    id,time,seconds,filter,target,temperature,stars,fwhm
    c1,2027-01-07T01:00:00Z,300,Ha,M42,-10,9,0.8
    c2,2027-01-07T02:00:00Z,300,Ha,M42,-10,9,0.8
    c3,2027-01-07T03:00:00Z,300,Ha,M42,-10,9,0.8
    c4,2027-01-07T04:00:00Z,300,Ha,M42,-10,9,0.8
    c5,2027-01-07T05:00:00Z,300,Ha,M42,-10,9,0.8
    c6,2027-01-07T06:00:00Z,300,Ha,M42,-10,9,0.8
    g1,2027-01-07T07:00:00Z,300,Ha,M42,-10,800,2.2
    g2,2027-01-07T08:00:00Z,300,Ha,M42,-10,800,2.2
    """

  expect run_on(night) == printed("""
    exposure  verdict  dark  flat  note
    c1        reject   d     f     few stars: 9, limit 20
    c2        reject   d     f     few stars: 9, limit 20
    c3        reject   d     f     few stars: 9, limit 20
    c4        reject   d     f     few stars: 9, limit 20
    c5        reject   d     f     few stars: 9, limit 20
    c6        reject   d     f     few stars: 9, limit 20
    g1        keep     d     f     too few like it to compare
    g2        keep     d     f     too few like it to compare

    kept       600 s
    rejected  1800 s
    waiting      0 s
    total     2400 s

    No references to take.
    """)
}

test "a column called OBJECT keeps a galaxy from being compared with a nebula" {
  night = """
    id,time,seconds,filter,OBJECT,temperature,stars,fwhm
    n1,2027-01-07T01:00:00Z,300,Ha,M42,-10,2000,2.2
    n2,2027-01-07T02:00:00Z,300,Ha,M42,-10,2000,2.2
    n3,2027-01-07T03:00:00Z,300,Ha,M42,-10,2000,2.2
    g1,2027-01-07T04:00:00Z,300,Ha,M51,-10,300,2.2
    g2,2027-01-07T05:00:00Z,300,Ha,M51,-10,300,2.2
    g3,2027-01-07T06:00:00Z,300,Ha,M51,-10,300,2.2
    """

  expect run_on(night) == printed("""
    exposure  verdict  dark  flat  note
    n1        keep     d     f
    n2        keep     d     f
    n3        keep     d     f
    g1        keep     d     f
    g2        keep     d     f
    g3        keep     d     f

    kept      1800 s
    rejected     0 s
    waiting      0 s
    total     1800 s

    No references to take.
    """)
}

test "a group of four is too few to compare if only two have enough stars" {
  night = """
    id,time,seconds,filter,object,target,temperature,stars,fwhm
    a,2027-01-07T01:00:00Z,300,Ha,one,,-10,800,2.1
    b,2027-01-07T02:00:00Z,300,Ha,two,,-10,790,6
    c,2027-01-07T03:00:00Z,300,Ha,three,,-10,100,2.2
    e,2027-01-07T04:00:00Z,300,Ha,four,,-10,90,2.2
    """

  expect run_on(night) == printed("""
    exposure  verdict  dark  flat  note
    a         keep     d     f     too few like it to compare
    b         keep     d     f     too few like it to compare
    c         reject   d     f     few stars: 100, benchmark 790
    e         reject   d     f     few stars: 90, benchmark 790

    kept       600 s
    rejected   600 s
    waiting      0 s
    total     1200 s

    No references to take.
    """)
}

test "JSON warns of too few to compare, as the limit on stars leaves them" {
  night = """
    id,time,seconds,filter,target,temperature,stars,fwhm
    a,2027-01-07T01:00:00Z,300,Ha,M51,-10,19,2
    b,2027-01-07T02:00:00Z,300,Ha,M51,-10,20,2
    c,2027-01-07T03:00:00Z,300,Ha,M51,-10,21,2
    o,2027-01-07T04:00:00Z,300,OIII,M51,-10,20,2
    """

  expect run_on(night, options: "--json") == printed_json([
    `{"exposures":[{"id":"a","verdict":"reject","reason":"few_stars","dark":"d","flat":"f"},`,
    `{"id":"b","verdict":"keep","dark":"d","flat":"f","too_few_to_compare":true},`,
    `{"id":"c","verdict":"keep","dark":"d","flat":"f","too_few_to_compare":true},`,
    `{"id":"o","verdict":"awaiting_calibration","dark":"d","too_few_to_compare":true}],`,
    `"seconds":{"kept":600.000000,"rejected":300.000000,"waiting":300.000000,"total":1200.000000},`,
    `"references_to_take":[`,
    `{"kind":"flat","filter":"OIII","exposures":["o"]}]}`,
  ])
  expect run_on(night, options: "--json --min-stars 0") == printed_json([
    `{"exposures":[{"id":"a","verdict":"keep","dark":"d","flat":"f"},`,
    `{"id":"b","verdict":"keep","dark":"d","flat":"f"},`,
    `{"id":"c","verdict":"keep","dark":"d","flat":"f"},`,
    `{"id":"o","verdict":"awaiting_calibration","dark":"d","too_few_to_compare":true}],`,
    `"seconds":{"kept":900.000000,"rejected":0.000000,"waiting":300.000000,"total":1200.000000},`,
    `"references_to_take":[`,
    `{"kind":"flat","filter":"OIII","exposures":["o"]}]}`,
  ])
}
