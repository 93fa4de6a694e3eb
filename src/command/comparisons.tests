// Through the command: which exposures are compared, and which are rejected for their quality.
import server/scenarios
import ./harness { dark_and_flat, printed, printed_json, run_on }

with scenarios

test "with no options, a cloudy night keeps its clear exposures and not the cloud" {
  night = """
    id,time,seconds,filter,target,temperature,stars,fwhm
    c1,2027-01-07T01:00:00Z,300,Ha,M42,-10,9,0.8
    c2,2027-01-07T02:00:00Z,300,Ha,M42,-10,9,0.8
    c3,2027-01-07T03:00:00Z,300,Ha,M42,-10,9,0.8
    c4,2027-01-07T04:00:00Z,300,Ha,M42,-10,9,0.8
    c5,2027-01-07T05:00:00Z,300,Ha,M42,-10,9,0.8
    c6,2027-01-07T06:00:00Z,300,Ha,M42,-10,9,0.8
    g1,2027-01-07T07:00:00Z,300,Ha,M42,-10,800,2.2
    g2,2027-01-07T08:00:00Z,300,Ha,M42,-10,800,2.2
    """

  expect run_on(night) == printed("""
    exposure  verdict  dark  flat  note
    c1        reject   d     f     few stars: 9, limit 20
    c2        reject   d     f     few stars: 9, limit 20
    c3        reject   d     f     few stars: 9, limit 20
    c4        reject   d     f     few stars: 9, limit 20
    c5        reject   d     f     few stars: 9, limit 20
    c6        reject   d     f     few stars: 9, limit 20
    g1        keep     d     f     too few like it to compare
    g2        keep     d     f     too few like it to compare

    kept       600 s
    rejected  1800 s
    waiting      0 s
    total     2400 s

    No references to take.
    """)
}

test "a column called OBJECT keeps a galaxy from being compared with a nebula" {
  night = """
    id,time,seconds,filter,OBJECT,temperature,stars,fwhm
    n1,2027-01-07T01:00:00Z,300,Ha,M42,-10,2000,2.2
    n2,2027-01-07T02:00:00Z,300,Ha,M42,-10,2000,2.2
    n3,2027-01-07T03:00:00Z,300,Ha,M42,-10,2000,2.2
    g1,2027-01-07T04:00:00Z,300,Ha,M51,-10,300,2.2
    g2,2027-01-07T05:00:00Z,300,Ha,M51,-10,300,2.2
    g3,2027-01-07T06:00:00Z,300,Ha,M51,-10,300,2.2
    """

  expect run_on(night) == printed("""
    exposure  verdict  dark  flat  note
    n1        keep     d     f
    n2        keep     d     f
    n3        keep     d     f
    g1        keep     d     f
    g2        keep     d     f
    g3        keep     d     f

    kept      1800 s
    rejected     0 s
    waiting      0 s
    total     1800 s

    No references to take.
    """)
}

test "a group of four is too few to compare if only two have enough stars" {
  night = """
    id,time,seconds,filter,object,target,temperature,stars,fwhm
    a,2027-01-07T01:00:00Z,300,Ha,one,,-10,800,2.1
    b,2027-01-07T02:00:00Z,300,Ha,two,,-10,790,6
    c,2027-01-07T03:00:00Z,300,Ha,three,,-10,100,2.2
    e,2027-01-07T04:00:00Z,300,Ha,four,,-10,90,2.2
    """

  expect run_on(night) == printed("""
    exposure  verdict  dark  flat  note
    a         keep     d     f     too few like it to compare
    b         keep     d     f     too few like it to compare
    c         reject   d     f     few stars: 100, benchmark 790
    e         reject   d     f     few stars: 90, benchmark 790

    kept       600 s
    rejected   600 s
    waiting      0 s
    total     1200 s

    No references to take.
    """)
}

test "JSON warns of too few to compare, as the limit on stars leaves them" {
  night = """
    id,time,seconds,filter,target,temperature,stars,fwhm
    a,2027-01-07T01:00:00Z,300,Ha,M51,-10,19,2
    b,2027-01-07T02:00:00Z,300,Ha,M51,-10,20,2
    c,2027-01-07T03:00:00Z,300,Ha,M51,-10,21,2
    o,2027-01-07T04:00:00Z,300,OIII,M51,-10,20,2
    """

  expect run_on(night, options: "--json") == printed_json([
    `{"exposures":[{"id":"a","verdict":"reject","reason":"few_stars","dark":"d","flat":"f"},`,
    `{"id":"b","verdict":"keep","dark":"d","flat":"f","too_few_to_compare":true},`,
    `{"id":"c","verdict":"keep","dark":"d","flat":"f","too_few_to_compare":true},`,
    `{"id":"o","verdict":"awaiting_calibration","dark":"d","too_few_to_compare":true}],`,
    `"seconds":{"kept":600.000000,"rejected":300.000000,"waiting":300.000000,"total":1200.000000},`,
    `"references_to_take":[`,
    `{"kind":"flat","filter":"OIII","exposures":["o"]}]}`,
  ])
  expect run_on(night, options: "--json --min-stars 0") == printed_json([
    `{"exposures":[{"id":"a","verdict":"keep","dark":"d","flat":"f"},`,
    `{"id":"b","verdict":"keep","dark":"d","flat":"f"},`,
    `{"id":"c","verdict":"keep","dark":"d","flat":"f"},`,
    `{"id":"o","verdict":"awaiting_calibration","dark":"d","too_few_to_compare":true}],`,
    `"seconds":{"kept":900.000000,"rejected":0.000000,"waiting":300.000000,"total":1200.000000},`,
    `"references_to_take":[`,
    `{"kind":"flat","filter":"OIII","exposures":["o"]}]}`,
  ])
}

test "a group of six needs three good exposures to catch the poor ones" {
  night = """
    id,time,seconds,filter,temperature,stars,fwhm
    h1,2027-01-07T01:00:00Z,300,Ha,-10,800,2
    h2,2027-01-07T02:00:00Z,300,Ha,-10,800,2
    h3,2027-01-07T03:00:00Z,300,Ha,-10,100,2
    h4,2027-01-07T04:00:00Z,300,Ha,-10,100,2
    h5,2027-01-07T05:00:00Z,300,Ha,-10,100,2
    h6,2027-01-07T06:00:00Z,300,Ha,-10,100,2
    l1,2027-01-07T07:00:00Z,300,L,-10,800,2
    l2,2027-01-07T08:00:00Z,300,L,-10,800,2
    l3,2027-01-07T09:00:00Z,300,L,-10,800,2
    l4,2027-01-07T10:00:00Z,300,L,-10,100,2
    l5,2027-01-07T11:00:00Z,300,L,-10,100,2
    l6,2027-01-07T12:00:00Z,300,L,-10,100,2
    """

  references = "{dark_and_flat}\nfl,flat,2027-01-06T12:40:00Z,3,L,"
  expect run_on(night, references) == printed("""
    exposure  verdict  dark  flat  note
    h1        keep     d     f
    h2        keep     d     f
    h3        keep     d     f
    h4        keep     d     f
    h5        keep     d     f
    h6        keep     d     f
    l1        keep     d     fl
    l2        keep     d     fl
    l3        keep     d     fl
    l4        reject   d     fl    few stars: 100, benchmark 800
    l5        reject   d     fl    few stars: 100, benchmark 800
    l6        reject   d     fl    few stars: 100, benchmark 800

    kept      2700 s
    rejected   900 s
    waiting      0 s
    total     3600 s

    No references to take.
    """)
}

test "blurred exposures with inflated star counts get sharp ones rejected, but for --max-fwhm" {
  night = """
    id,time,seconds,filter,temperature,stars,fwhm
    n1,2027-01-07T01:00:00Z,300,Ha,-10,1700,6
    n2,2027-01-07T02:00:00Z,300,Ha,-10,1700,6
    n3,2027-01-07T03:00:00Z,300,Ha,-10,1700,6
    a,2027-01-07T04:00:00Z,300,Ha,-10,800,2.5
    b,2027-01-07T05:00:00Z,300,Ha,-10,800,3
    c,2027-01-07T06:00:00Z,300,Ha,-10,790,4
    e,2027-01-07T07:00:00Z,300,Ha,-10,800,4.001
    """

  expect run_on(night, options: "--max-fwhm 4") == printed("""
    exposure  verdict  dark  flat  note
    n1        reject   d     f     blurred: FWHM 6, limit 4
    n2        reject   d     f     blurred: FWHM 6, limit 4
    n3        reject   d     f     blurred: FWHM 6, limit 4
    a         keep     d     f
    b         keep     d     f
    c         keep     d     f
    e         reject   d     f     blurred: FWHM 4.001, limit 4

    kept       900 s
    rejected  1200 s
    waiting      0 s
    total     2100 s

    No references to take.
    """)

  unlimited = run_on(night).stdout
  expect unlimited.count("keep") == 3 and unlimited.count("benchmark 1700") == 4
}

test "an exposure that's exactly at both percentages passes" {
  night = """
    id,time,seconds,filter,temperature,stars,fwhm
    a,2027-01-07T01:00:00Z,300,Ha,-10,1000,2
    b,2027-01-07T02:00:00Z,300,Ha,-10,1000,2
    c,2027-01-07T03:00:00Z,300,Ha,-10,800,2.4
    e,2027-01-07T04:00:00Z,300,Ha,-10,799,2
    g,2027-01-07T05:00:00Z,300,Ha,-10,1000,2.401
    """

  expect run_on(night, options: "--min-stars-percent 80 --max-fwhm-percent 120") == printed("""
    exposure  verdict  dark  flat  note
    a         keep     d     f
    b         keep     d     f
    c         keep     d     f
    e         reject   d     f     few stars: 799, benchmark 1000
    g         reject   d     f     blurred: FWHM 2.401, benchmark 2

    kept       900 s
    rejected   600 s
    waiting      0 s
    total     1500 s

    No references to take.
    """)
}

test "no stars, or an FWHM that's blank, 0 or NaN, is rejected and sets no benchmark" {
  night = """
    id,time,seconds,filter,temperature,stars,fwhm
    a,2027-01-07T01:00:00Z,300,Ha,-10,0,2
    b,2027-01-07T02:00:00Z,300,Ha,-10,5000,
    c,2027-01-07T03:00:00Z,300,Ha,-10,5000,0
    e,2027-01-07T04:00:00Z,300,Ha,-10,5000,NaN
    g,2027-01-07T05:00:00Z,300,Ha,-10,800,2
    """

  expect run_on(night, options: "--json") == printed_json([
    `{"exposures":[{"id":"a","verdict":"reject","reason":"no_stars","dark":"d","flat":"f"},`,
    `{"id":"b","verdict":"reject","reason":"no_stars","dark":"d","flat":"f"},`,
    `{"id":"c","verdict":"reject","reason":"no_stars","dark":"d","flat":"f"},`,
    `{"id":"e","verdict":"reject","reason":"no_stars","dark":"d","flat":"f"},`,
    `{"id":"g","verdict":"keep","dark":"d","flat":"f","too_few_to_compare":true}],`,
    `"seconds":{"kept":300.000000,"rejected":1200.000000,"waiting":0.000000,"total":1500.000000},`,
    `"references_to_take":[]}`,
  ])
}

test "any change ends a comparison, and rejects an exposure only if it comes in the middle" {
  night = """
    id,time,seconds,filter,temperature,stars,fwhm
    a,2027-01-07T01:00:00Z,300,Ha,-10,800,2
    b,2027-01-07T02:00:00Z,300,Ha,-10,800,2
    c,2027-01-07T02:05:00Z,300,Ha,-10,300,2
    e,2027-01-07T03:00:00Z,300,Ha,-10,300,2
    g,2027-01-07T04:00:00Z,300,Ha,-10,300,2
    """

  log = "time,part\n2027-01-07T02:05:00Z,other\n2027-01-07T04:02:00Z,other"
  expect run_on(night, changes: log) == printed("""
    exposure  verdict  dark  flat  note
    a         keep     d     f     too few like it to compare
    b         keep     d     f     too few like it to compare
    c         keep     d     f     too few like it to compare
    e         keep     d     f     too few like it to compare
    g         reject   d     f     the equipment changed during it

    kept      1200 s
    rejected   300 s
    waiting      0 s
    total     1500 s

    No references to take.
    """)
}
