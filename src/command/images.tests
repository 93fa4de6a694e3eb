// Through the command: the images that get the whole input refused.
import server/scenarios
import ./harness { refused, run_on }

with scenarios

test "an exposure can't have a reference's id" {
  night = """
    id,time,seconds,filter,temperature,stars,fwhm
    a,2027-01-07T01:00:00Z,300,Ha,-10,800,2
    f,2027-01-07T02:00:00Z,300,Ha,-10,800,2
    """

  expect run_on(night) == refused("more than one image is called f")
}

test "an image may start now, but not a second later in any time zone" {
  night = """
    id,time,seconds,filter,temperature,stars,fwhm
    a,2027-01-07T15:00:00Z,300,Ha,-10,800,2
    b,2027-01-07T09:00:01-06:00,300,Ha,-10,800,2
    """

  expect run_on(night) == refused("b starts in the future, so check its time and time zone")
}
