// Through the command: which columns and cells a file may have.
import server/scenarios
import ./harness { dark_and_flat, printed, refused, run_on }

with scenarios

const one_exposure = """
  id,time,seconds,filter,temperature,stars,fwhm
  a,2027-01-07T01:00:00Z,300,Ha,-10,800,2
  """

const may_hide_a_row =
  "a cell has both a line break and a comma, so it may hide a row; look for a stray quote"

test "two ditto marks get the file refused, and don't lose a change or an exposure" {
  log = """
    time,part,note
    2027-01-01T20:00:00Z,other,service
    2027-01-01T21:00:00Z,other,"
    2027-01-06T20:00:00Z,optics,"
    """

  night = """
    sky,id,time,seconds,filter,temperature,stars,fwhm
    clear,a,2027-01-07T01:00:00Z,300,Ha,-10,800,2
    hazy,b,2027-01-07T02:00:00Z,300,Ha,-10,800,2
    ",c,2027-01-07T03:00:00Z,300,Ha,-10,800,2
    ",e,2027-01-07T04:00:00Z,300,Ha,-10,800,2
    """

  expect run_on(one_exposure, dark_and_flat, log) == refused("c.csv: line 3: {may_hide_a_row}")
  expect run_on(night) == refused("e.csv: line 4: {may_hide_a_row}")
}

test "a note may have a line break, a quoted ditto mark or a comma" {
  log = """
    time,part,note
    2027-01-01T20:00:00Z,other,"service
    of the mount"
    2027-01-01T21:00:00Z,other,\"\"\"\"
    2027-01-06T20:00:00Z,optics,"cleaned, collimated"
    """

  expect run_on(one_exposure, dark_and_flat, log) == printed("""
    exposure  verdict               dark  flat  note
    a         awaiting calibration  d     -     too few like it to compare

    kept        0 s
    rejected    0 s
    waiting   300 s
    total     300 s

    References to take:
    flat in Ha  for 1 exposure, 300 s
    """)
}

test "ignored columns may share a name, in all three files" {
  night = """
    id,time,seconds,filter,temperature,stars,fwhm,COMMENT,COMMENT,target,object,OBJECT
    a,2027-01-07T01:00:00Z,300,Ha,-10,800,2,x,y,M42,p,q
    b,2027-01-07T02:00:00Z,300,Ha,-10,800,2,,,M42,r,s
    c,2027-01-07T03:00:00Z,300,Ha,-10,300,2,x,,M42,t,u
    """

  with_notes = """
    id,kind,time,seconds,filter,temperature,Note,note
    d,dark,2027-01-06T12:00:00Z,300,,-10,x,y
    f,flat,2027-01-06T12:30:00Z,3,Ha,,,
    """

  log = "note,time,part,note\nx,2027-01-01T20:00:00Z,other,y"
  expect run_on(night, with_notes, log) == printed("""
    exposure  verdict  dark  flat  note
    a         keep     d     f     too few like it to compare
    b         keep     d     f     too few like it to compare
    c         reject   d     f     few stars: 300, benchmark 800

    kept      600 s
    rejected  300 s
    waiting     0 s
    total     900 s

    No references to take.
    """)
}

test "two columns called object are refused if there's no target" {
  night = """
    id,time,seconds,filter,temperature,stars,fwhm,object,OBJECT
    a,2027-01-07T01:00:00Z,300,Ha,-10,800,2,M42,M81
    """

  expect run_on(night) == refused("e.csv: two columns have the same name, on line 1")
}

test "a header that ends with a lone quote loses an only row that begins with one" {
  night = """
    note,id,time,seconds,filter,temperature,stars,fwhm,"
    ",a,2027-01-07T01:00:00Z,300,Ha,-10,800,2,x
    """

  expect run_on(night, options: "--json").stdout.starts_with(`{"exposures":[],`)
}
