// The command's verdict on the shape of a contour.
import server/scenarios
import ../main { expect_verdict }
import ../samples { beam, header_fields, unfolded }

test "a circle that's written as three equal points is rejected, and isn't listed" with scenarios {
  blocks = "BO | v 1000o 200 22 | IK | v 1000o 150 50 | 1000 150 50 | 1000 150 0"
  ending = """
    Face v: web, to be marked from its top edge (o)
      holes
        line        x       y  mark  diameter
          27  1000.00  200.00     o     22.00

    Face o: top flange, to be marked from its center line (s)
      no holes or contours

    Face u: bottom flange, to be marked from its center line (s)
      no holes or contours

    Rejected
      line 28: the contour has all of its points at one place

    REJECTED for 1 problem
    """
  expect_verdict(beam(unfolded(blocks)), 1, ending)
}

test "a contour that crosses or touches itself is rejected" with scenarios {
  blocks = "BO | v 100o 200 22 | AK | v 200o 0 | 2000 0 | 2000 400 | 300 400 | 300 150 | 0 150"
    + " | 0 250 | 200 250 | 200 0 | IK | v 900o 100 | 1100 300 | 1100 100 | 900 300 | 900 100"
    + " | IK | o 500s 50 | 600 50 | 600 100 | 550 50 | 500 100 | 500 50"
  ending = """
    Rejected
      line 36: the contour meets itself: the side from here crosses or touches the side from line 33
      line 41: the contour meets itself: the side from here crosses or touches the side from line 39
      line 47: the contour meets itself: the side from here crosses or touches the side from line 45

    REJECTED for 3 problems
    """
  expect_verdict(beam(unfolded(blocks)), 1, ending)
}

test "an outline beyond the beam is rejected once, and holes are still compared" with scenarios {
  blocks = "BO | o 500s 20 22 | o 500s 200 22"
    + " | AK | o 0s -150 | 2000 -150 | 2000 150 | 0 150 | 0 -150"
    + " | AK | v 0o 0 | 2001 0 | 2001.01 400 | 0 400 | 0 0"
  ending = """
    Rejected
      line 28: the hole at x 500.00, y 200.00 is off the top flange: it reaches outside the outer contour from line 29
      line 30: the point at x 0.00, y -150.00 is more than 1 mm outside the uncut beam
      line 38: the point at x 2001.01, y 400.00 is more than 1 mm outside the uncut beam

    REJECTED for 3 problems
    """
  expect_verdict(beam(unfolded(blocks)), 1, ending)
}

test "a sound file may come near to each fault of a contour or a header" with scenarios {
  blocks = "BO | v 500o 200 22 | AK | v -1o -1 | 2001 -1 | 2001 -1 | 2001 401 | -1 401 | -1 -1.00"
    + " | IK | v 900o 150 50 | 900 250 50 | 900 150"
    + " | IK | u 900s -20 | 1000 -20 | 1000 40 | 900 40 | 900.01 -20.01"
  fields = header_fields[..20] + ["45", "** a comment", "", "", ""]
  expect_verdict(beam(unfolded(blocks), fields), 0, "ACCEPTED")
}
