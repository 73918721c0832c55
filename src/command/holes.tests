// The command's verdict on holes that are off their face, or in doubt.
import server/scenarios
import ../main { expect_verdict }
import ../samples { beam, drilled_cope, header_with_angles, unfolded }

test "a hole in a flange that only the web's outline cuts away is rejected" with scenarios {
  blocks = "BO | o 100s 75 22 | o 210s 225 22 | o 211s 75 22 | u 100s 75 22 | o 100s 295 22"
    + " | AK | v 0o 0 0 | 2000 0 0 | 2000 400 0 | 200 400 0 | 200 300 0 | 0 300 0 | 0 0 0"
  ending = """
    Rejected
      line 27: the hole at x 100.00, y 75.00 may be off the top flange: the web's outer contour from line 32 leaves the flange out there
      line 28: the hole at x 210.00, y 225.00 may be off the top flange: the web's outer contour from line 32 leaves the flange out there
      line 31: the hole at x 100.00, y 295.00 is off the top flange: it reaches past the top edge at y 300.00

    REJECTED for 3 problems
    """
  expect_verdict(beam(unfolded(blocks)), 1, ending)
}

test "a hole near an angled end that no contour draws is rejected" with scenarios {
  blocks = "BO | v 50o 200 22 | v 411o 200 22 | o 410s 75 22 | v 1950o 200 22"
  ending = """
    Unchecked
      line 18: holes aren't compared with this angled end cut, unless a contour draws it

    Rejected
      line 27: the hole at x 50.00, y 200.00 may be off the web: no contour draws the angled cut at the beam's start
      line 29: the hole at x 410.00, y 75.00 may be off the top flange: no contour draws the angled cut at the beam's start

    REJECTED for 2 problems, with 1 item unchecked
    """
  expect_verdict(beam(unfolded(blocks), header_with_angles("45 0 0 0")), 1, ending)
}

test "an end's two angles add up, whatever their signs" with scenarios {
  blocks = "BO | v 50o 200 22 | v 1289o 100 22 | v 1290o 200 22 | u 1260s 75 22 0l 30 0 0"
  ending = """
    Unchecked
      line 19: holes aren't compared with this angled end cut, unless a contour draws it
      line 21: holes aren't compared with this angled end cut, unless a contour draws it

    Rejected
      line 29: the hole at x 1290.00, y 200.00 may be off the web: no contour draws the angled cut at the beam's end
      line 30: the hole at x 1260.00, y 75.00 may be off the bottom flange: no contour draws the angled cut at the beam's end

    REJECTED for 2 problems, with 2 items unchecked
    """
  expect_verdict(beam(unfolded(blocks), header_with_angles("0 45 0 -45")), 1, ending)
}

test "the web's outline draws an end for the flanges too, unless they're angled" with scenarios {
  blocks = "BO | u 50s 75 22 | o 50s 75 22 | v 1950o 200 22 | u 1950s 75 22"
    + " | AK | v 0o 0 0 | 2000 0 0 | 2000 400 0 | 107.18 400 0 | 0 0 0"
  ending = """
    Unchecked
      line 18: holes aren't compared with this angled end cut, unless a contour draws it
      line 21: holes aren't compared with this angled end cut, unless a contour draws it

    Rejected
      line 28: the hole at x 50.00, y 75.00 may be off the top flange: the web's outer contour from line 31 leaves the flange out there
      line 30: the hole at x 1950.00, y 75.00 may be off the bottom flange: no contour draws the angled cut at the beam's end

    REJECTED for 2 problems, with 2 items unchecked
    """
  expect_verdict(beam(unfolded(blocks), header_with_angles("15 0 0 10")), 1, ending)
}

test "a hole in a cope whose corner is only a notch's line is rejected" with scenarios {
  blocks = "BO | v 170o 330 22 | v 170o 250 22 | o 190s 75 22"
    + " | AK | v 0o 0 0 | 2000 0 0 | 2000 400 0 | 200 400 0 | 200 300t -10 | 0 300 0 | 0 0 0"
  ending = """
    Unchecked
      line 35: the notch isn't compared with the contour's points

    Rejected
      line 27: the hole at x 170.00, y 330.00 may be off the web: the notches of the contour from line 30 may cut it away
      line 29: the hole at x 190.00, y 75.00 may be off the top flange: the notches of the contour from line 30 may cut it away

    REJECTED for 2 problems, with 1 item unchecked
    """
  expect_verdict(beam(unfolded(blocks)), 1, ending)
}

test "holes that are clear of a notch, either way it's read, are accepted" with scenarios {
  blocks = "BO | v 50o 250 22 | v 240o 330 22 | o 100s 75 22"
    + " | AK | v 0o 0 0 | 2000 0 0 | 2000 400 0 | 200 400 0"
    + " | 200 310 -10 | 200 300t -10 | 190 300 0 | 0 300 0 | 0 0 0"
    + " | AK | o 0s 0 0 | 2000 0 0 | 2000 300 0 | 0 300 0 | 0 0 0"
  ending = """
    Unchecked
      line 36: the notch isn't compared with the contour's points

    ACCEPTED, with 1 item unchecked
    """
  expect_verdict(beam(unfolded(blocks)), 0, ending)
}

test "a hole or a slot in a cope's drilled corner is rejected" with scenarios {
  blocks = "BO | v 212o 288 22 | v 241o 300 22 | h 200o 259.01 22 | v 100o 265 22 0l 200 0 0"
    + " | v 1788o 288 22 | v 170o 330 22 | {drilled_cope("30")}"
  ending = """
    Unchecked
      line 38: the notch isn't compared with the contour's points
      line 43: the notch isn't compared with the contour's points

    Rejected
      line 27: the hole at x 212.00, y 288.00 may be off the web: it reaches into the notch on line 43
      line 29: the hole at x 200.00, y 259.01 may be off the web: it reaches into the notch on line 43
      line 30: the hole at x 100.00, y 265.00 may be off the web: it reaches into the notch on line 43
      line 32: the hole at x 170.00, y 330.00 is off the web: it reaches outside the outer contour from line 33

    REJECTED for 4 problems, with 2 items unchecked
    """
  expect_verdict(beam(unfolded(blocks)), 1, ending)
}

test "a round opening whose radius was rounded up keeps its whole width" with scenarios {
  blocks = "BO | v 1172.5o 200 22 | v 827o 200 22"
    + " | IK | v 1000o 38.05 161.96 | 1000 361.95 161.96 | 1000 38.05 0"
  ending = """
    Face v: web, to be marked from its top edge (o)
      holes
        line        x       y  mark  diameter
          27  1172.50  200.00     o     22.00
          28   827.00  200.00     o     22.00
      inner contour from line 29, closed
        line        x       y  mark  radius
          30  1000.00   38.05     o  161.96
          31  1000.00  361.95        161.96
          32  1000.00   38.05          0.00

    Face o: top flange, to be marked from its center line (s)
      no holes or contours

    Face u: bottom flange, to be marked from its center line (s)
      no holes or contours

    Rejected
      line 27: the hole at x 1172.50, y 200.00 is off the web: it reaches into the cut-out from line 29

    REJECTED for 1 problem
    """
  expect_verdict(beam(unfolded(blocks)), 1, ending)
}
