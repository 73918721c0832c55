// These tests run the real main on a simulated machine.
import server/scenarios { CommandResult, run_command, start_command }
import ./samples {
  beam, channel_fields, header_fields, header_with, header_with_angles, shop_options, unfolded,
}

pub fn with_file(contents: [u8], scene: fn()) {
  scenarios.run(main, autostart: false, files: [("beam.nc1", contents)], scene)
}

test "unsupported blocks are reported as unchecked, even in a rejected file" with scenarios {
  with_file("ST\nSI\nEN\nZ9\n", () => {
    expect run_command("beam.nc1 {shop_options}") == CommandResult {
      exit_code: 1,
      stdout: """
        Face v: web, to be marked from its top edge (o)
          no holes or contours

        Face o: top flange, to be marked from its center line (s)
          no holes or contours

        Face u: bottom flange, to be marked from its center line (s)
          no holes or contours

        Unchecked
          line 2: the SI block (numbering) isn't supported
          line 4: the Z9 block (unknown kind) isn't supported

        Rejected
          line 1: the header has only 0 of its 20 fields
          line 4: this block comes after the EN that ends the part

        REJECTED for 2 problems, with 2 items unchecked

        """,
    }
  })
}

test "a sound beam is accepted, and listed by face" with scenarios {
  blocks = """
    BO
      v  450.00o  280.00  24.00
      o  100.00s   60.00g 20.00  12.00
      v 1512.00o  144.00  24.00   0.00l  100.00  0.00  10.00
      h  700.00o  200.00m  0.00
    IK
      v  900.00o  150.00  50.00
         900.00   250.00  50.00
         900.00   150.00   0.00
    """
  with_file(beam(blocks, header_with(23, "ROOF BEAM")), () => {
    expect run_command("beam.nc1 {shop_options}") == CommandResult {
      stdout: """
        Piece B12
          order 1042, drawing D7, phase 1
          HEB400 (I section), S355, quantity 2
          2000.00 mm long, 400.00 high, flanges 300.00 by 24.00
          remark: ROOF BEAM

        Face v: web, to be marked from its top edge (o)
          holes
            line        x       y  mark  diameter
              27   450.00  280.00     o     24.00
              29  1512.00  144.00     o     24.00  slot 100.00 by 0.00 at 10.00 degrees
          inner contour from line 31, closed
            line       x       y  mark  radius
              32  900.00  150.00     o   50.00
              33  900.00  250.00         50.00
              34  900.00  150.00          0.00

        Face o: top flange, to be marked from its center line (s)
          holes
            line       x      y  mark  diameter
              28  100.00  60.00     s     20.00  threaded, 12.00 deep

        Face u: bottom flange, to be marked from its center line (s)
          no holes or contours

        Face h: back of the web, to be marked from its top edge (o)
          holes
            line       x       y  mark  diameter
              30  700.00  200.00     o      0.00  mark only

        ACCEPTED

        """,
    }
  })
}

// `ending` is the report from one of its blank lines on.
fn expect_verdict(contents: Str, exit_code: Int, ending: Str, options: Str = "") {
  with_file(contents, () => {
    run = run_command("beam.nc1 {shop_options} {options}")
    expect run.stdout.last_bytes(ending.size + 3) == "\n\n{ending}\n"
    expect run.exit_code == exit_code
  })
}

test "a hole in a flange that only the web's outline cuts away is rejected" with scenarios {
  blocks = "BO | o 100s 75 22 | o 210s 225 22 | o 211s 75 22 | u 100s 75 22 | o 100s 295 22"
    + " | AK | v 0o 0 0 | 2000 0 0 | 2000 400 0 | 200 400 0 | 200 300 0 | 0 300 0 | 0 0 0"
  ending = """
    Rejected
      line 27: the hole at x 100.00, y 75.00 may be off the top flange: the web's outer contour from line 32 leaves the flange out there
      line 28: the hole at x 210.00, y 225.00 may be off the top flange: the web's outer contour from line 32 leaves the flange out there
      line 31: the hole at x 100.00, y 295.00 is off the top flange: it reaches past the top edge at y 300.00

    REJECTED for 3 problems
    """
  expect_verdict(beam(unfolded(blocks)), 1, ending)
}

test "a hole near an angled end that no contour draws is rejected" with scenarios {
  blocks = "BO | v 50o 200 22 | v 411o 200 22 | o 410s 75 22 | v 1950o 200 22"
  ending = """
    Unchecked
      line 18: holes aren't compared with this angled end cut, unless a contour draws it

    Rejected
      line 27: the hole at x 50.00, y 200.00 may be off the web: no contour draws the angled cut at the beam's start
      line 29: the hole at x 410.00, y 75.00 may be off the top flange: no contour draws the angled cut at the beam's start

    REJECTED for 2 problems, with 1 item unchecked
    """
  expect_verdict(beam(unfolded(blocks), header_with_angles("45 0 0 0")), 1, ending)
}

test "an end's two angles add up, whatever their signs" with scenarios {
  blocks = "BO | v 50o 200 22 | v 1289o 100 22 | v 1290o 200 22 | u 1260s 75 22 0l 30 0 0"
  ending = """
    Unchecked
      line 19: holes aren't compared with this angled end cut, unless a contour draws it
      line 21: holes aren't compared with this angled end cut, unless a contour draws it

    Rejected
      line 29: the hole at x 1290.00, y 200.00 may be off the web: no contour draws the angled cut at the beam's end
      line 30: the hole at x 1260.00, y 75.00 may be off the bottom flange: no contour draws the angled cut at the beam's end

    REJECTED for 2 problems, with 2 items unchecked
    """
  expect_verdict(beam(unfolded(blocks), header_with_angles("0 45 0 -45")), 1, ending)
}

test "the web's outline draws an end for the flanges too, unless they're angled" with scenarios {
  blocks = "BO | u 50s 75 22 | o 50s 75 22 | v 1950o 200 22 | u 1950s 75 22"
    + " | AK | v 0o 0 0 | 2000 0 0 | 2000 400 0 | 107.18 400 0 | 0 0 0"
  ending = """
    Unchecked
      line 18: holes aren't compared with this angled end cut, unless a contour draws it
      line 21: holes aren't compared with this angled end cut, unless a contour draws it

    Rejected
      line 28: the hole at x 50.00, y 75.00 may be off the top flange: the web's outer contour from line 31 leaves the flange out there
      line 30: the hole at x 1950.00, y 75.00 may be off the bottom flange: no contour draws the angled cut at the beam's end

    REJECTED for 2 problems, with 2 items unchecked
    """
  expect_verdict(beam(unfolded(blocks), header_with_angles("15 0 0 10")), 1, ending)
}

test "a hole in a cope whose corner is only a notch's line is rejected" with scenarios {
  blocks = "BO | v 170o 330 22 | v 170o 250 22 | o 190s 75 22"
    + " | AK | v 0o 0 0 | 2000 0 0 | 2000 400 0 | 200 400 0 | 200 300t -10 | 0 300 0 | 0 0 0"
  ending = """
    Unchecked
      line 35: the notch isn't compared with the contour's points

    Rejected
      line 27: the hole at x 170.00, y 330.00 may be off the web: the notches of the contour from line 30 may cut it away
      line 29: the hole at x 190.00, y 75.00 may be off the top flange: the notches of the contour from line 30 may cut it away

    REJECTED for 2 problems, with 1 item unchecked
    """
  expect_verdict(beam(unfolded(blocks)), 1, ending)
}

test "holes that are clear of a notch, either way it's read, are accepted" with scenarios {
  blocks = "BO | v 50o 250 22 | v 240o 330 22 | o 100s 75 22"
    + " | AK | v 0o 0 0 | 2000 0 0 | 2000 400 0 | 200 400 0"
    + " | 200 310 -10 | 200 300t -10 | 190 300 0 | 0 300 0 | 0 0 0"
    + " | AK | o 0s 0 0 | 2000 0 0 | 2000 300 0 | 0 300 0 | 0 0 0"
  ending = """
    Unchecked
      line 36: the notch isn't compared with the contour's points

    ACCEPTED, with 1 item unchecked
    """
  expect_verdict(beam(unfolded(blocks)), 0, ending)
}

// The web is coped at both ends, but only the corner at its start is drilled.
fn drilled_cope(radius: Str) -> Text {
  "AK | v 0o 0 | 2000 0 | 2000 300 | 1800 300 | 1800 300t 30 | 1800 300 | 1800 400"
    + " | 200 400 | 200 300 | 200 300w {radius} | 200 300 | 0 300 | 0 0"
}

test "a hole or a slot in a cope's drilled corner is rejected" with scenarios {
  blocks = "BO | v 212o 288 22 | v 241o 300 22 | h 200o 259.01 22 | v 100o 265 22 0l 200 0 0"
    + " | v 1788o 288 22 | v 170o 330 22 | {drilled_cope("30")}"
  ending = """
    Unchecked
      line 38: the notch isn't compared with the contour's points
      line 43: the notch isn't compared with the contour's points

    Rejected
      line 27: the hole at x 212.00, y 288.00 may be off the web: it reaches into the notch on line 43
      line 29: the hole at x 200.00, y 259.01 may be off the web: it reaches into the notch on line 43
      line 30: the hole at x 100.00, y 265.00 may be off the web: it reaches into the notch on line 43
      line 32: the hole at x 170.00, y 330.00 is off the web: it reaches outside the outer contour from line 33

    REJECTED for 4 problems, with 2 items unchecked
    """
  expect_verdict(beam(unfolded(blocks)), 1, ending)
}

test "a drilled corner is an edge of its contour" with scenarios {
  blocks = "BO | v 250o 300 22 | v 200o 237 22 | v 1750o 300 22 | {drilled_cope("-30")}"
  ending = """
    Unchecked
      line 35: the notch isn't compared with the contour's points
      line 40: the notch isn't compared with the contour's points

    Rejected
      line 27: the hole at x 250.00, y 300.00 is too near the outer contour from line 30: 20.00 mm, where it needs 33.00

    REJECTED for 1 problem, with 2 items unchecked
    """
  expect_verdict(beam(unfolded(blocks)), 1, ending, "--edge-distance 1.5")
}

test "a round opening whose radius was rounded up keeps its whole width" with scenarios {
  blocks = "BO | v 1172.5o 200 22 | v 827o 200 22"
    + " | IK | v 1000o 38.05 161.96 | 1000 361.95 161.96 | 1000 38.05 0"
  ending = """
    Face v: web, to be marked from its top edge (o)
      holes
        line        x       y  mark  diameter
          27  1172.50  200.00     o     22.00
          28   827.00  200.00     o     22.00
      inner contour from line 29, closed
        line        x       y  mark  radius
          30  1000.00   38.05     o  161.96
          31  1000.00  361.95        161.96
          32  1000.00   38.05          0.00

    Face o: top flange, to be marked from its center line (s)
      no holes or contours

    Face u: bottom flange, to be marked from its center line (s)
      no holes or contours

    Rejected
      line 27: the hole at x 1172.50, y 200.00 is off the web: it reaches into the cut-out from line 29

    REJECTED for 1 problem
    """
  expect_verdict(beam(unfolded(blocks)), 1, ending)
}

test "a circle that's written as three equal points is rejected, and isn't listed" with scenarios {
  blocks = "BO | v 1000o 200 22 | IK | v 1000o 150 50 | 1000 150 50 | 1000 150 0"
  ending = """
    Face v: web, to be marked from its top edge (o)
      holes
        line        x       y  mark  diameter
          27  1000.00  200.00     o     22.00

    Face o: top flange, to be marked from its center line (s)
      no holes or contours

    Face u: bottom flange, to be marked from its center line (s)
      no holes or contours

    Rejected
      line 28: the contour has all of its points at one place

    REJECTED for 1 problem
    """
  expect_verdict(beam(unfolded(blocks)), 1, ending)
}

test "a contour that crosses or touches itself is rejected" with scenarios {
  blocks = "BO | v 100o 200 22 | AK | v 200o 0 | 2000 0 | 2000 400 | 300 400 | 300 150 | 0 150"
    + " | 0 250 | 200 250 | 200 0 | IK | v 900o 100 | 1100 300 | 1100 100 | 900 300 | 900 100"
    + " | IK | o 500s 50 | 600 50 | 600 100 | 550 50 | 500 100 | 500 50"
  ending = """
    Rejected
      line 36: the contour meets itself: the side from here crosses or touches the side from line 33
      line 41: the contour meets itself: the side from here crosses or touches the side from line 39
      line 47: the contour meets itself: the side from here crosses or touches the side from line 45

    REJECTED for 3 problems
    """
  expect_verdict(beam(unfolded(blocks)), 1, ending)
}

test "an outline beyond the beam is rejected once, and holes are still compared" with scenarios {
  blocks = "BO | o 500s 20 22 | o 500s 200 22"
    + " | AK | o 0s -150 | 2000 -150 | 2000 150 | 0 150 | 0 -150"
    + " | AK | v 0o 0 | 2001 0 | 2001.01 400 | 0 400 | 0 0"
  ending = """
    Rejected
      line 28: the hole at x 500.00, y 200.00 is off the top flange: it reaches outside the outer contour from line 29
      line 30: the point at x 0.00, y -150.00 is more than 1 mm outside the uncut beam
      line 38: the point at x 2001.01, y 400.00 is more than 1 mm outside the uncut beam

    REJECTED for 3 problems
    """
  expect_verdict(beam(unfolded(blocks)), 1, ending)
}

test "a sound file may come near to each of those faults" with scenarios {
  blocks = "BO | v 500o 200 22 | AK | v -1o -1 | 2001 -1 | 2001 -1 | 2001 401 | -1 401 | -1 -1.00"
    + " | IK | v 900o 150 50 | 900 250 50 | 900 150"
    + " | IK | u 900s -20 | 1000 -20 | 1000 40 | 900 40 | 900.01 -20.01"
  fields = header_fields[..20] + ["45", "** a comment", "", "", ""]
  expect_verdict(beam(unfolded(blocks), fields), 0, "ACCEPTED")
}

test "a hole or a slot that's too near the root is rejected" with scenarios {
  blocks = "BO | v 100o 62 22 | v 200o 61.99 22 | h 300o 300 22 0l 45 0 90 | o 100s 150 22"
    + " | o 200s 194.75 22 | u 100s 110 26 | u 300s 75 22 0l 150 0 90 | o 400s 150m 0"
  ending = """
    Rejected
      line 28: the hole at x 200.00, y 61.99 is too near the root: 10.99 mm, where it needs 11.00
      line 29: the hole at x 300.00, y 300.00 is too near the root: 4.00 mm, where it needs 11.00
      line 30: the hole at x 100.00, y 150.00 is too near the root: 0.00 mm, where it needs 11.00
      line 32: the hole at x 100.00, y 110.00 is too near the root: 6.25 mm, where it needs 13.00
      line 33: the hole at x 300.00, y 75.00 is too near the root: 0.00 mm, where it needs 11.00

    REJECTED for 5 problems
    """
  expect_verdict(beam(unfolded(blocks)), 1, ending, "--root-gap 0")
}

test "a header with a line too many is rejected, and no hole is compared with it" with scenarios {
  (fields, hole) = each(
    (header_fields[..9] + header_fields[8..], "o 500s 350 22"),
    (header_fields[..20] + ["45"], "o 1950s 250 22"),
  )
  ending = """
    Unchecked
      line {fields.size + 3}: without a usable header, no hole is compared with its face

    Rejected
      line 22: this number follows the header's 20 fields, so they may be out of step

    REJECTED for 1 problem, with 1 item unchecked
    """
  expect_verdict(beam("BO\n  {hole}", fields), 1, ending)
}

test "a root gap needs a web that has a thickness" with scenarios {
  with_file(beam("BO\n  v 100o 200 22", header_with(14, "0")), () => {
    expect run_command("beam.nc1 {shop_options}").exit_code == 0
    expect run_command("beam.nc1 {shop_options} --root-gap 2") == CommandResult {
      exit_code: 1,
      stdout: """
        Clearances
          root gap 2.00 mm

        Face v: web, to be marked from its top edge (o)
          holes
            line       x       y  mark  diameter
              27  100.00  200.00     o     22.00

        Face o: top flange, to be marked from its center line (s)
          no holes or contours

        Face u: bottom flange, to be marked from its center line (s)
          no holes or contours

        Unchecked
          line 27: without a usable header, no hole is compared with its face

        Rejected
          line 14: the web thickness has to be above 0

        REJECTED for 1 problem, with 1 item unchecked

        """,
    }
  })
}

test "a hole that's too near an earlier one of its web or flange is rejected" with scenarios {
  blocks = "BO | v 100o 150 22 | v 100o 200 22 | h 100o 190 22 | v 500o 200 26 | v 560o 200 14"
    + " | v 800o 200 22 0l 100 0 0 | v 850o 240 22 | v 1200o 200s 36 8 | v 1200o 200 22"
    + " | v 1260o 200 22 | v 1260o 210m 0 | o 100s 75 22 | u 100s 75 22 | BO | u 100s 75 22"
  ending = """
    Rejected
      line 28: the hole at x 100.00, y 200.00 is too near the hole on line 27: 50.00 mm, where it needs 55.00
      line 29: the hole at x 100.00, y 190.00 is too near the hole on line 27: 40.00 mm, where it needs 55.00
      line 29: the hole at x 100.00, y 190.00 is too near the hole on line 28: 10.00 mm, where it needs 55.00
      line 31: the hole at x 560.00, y 200.00 is too near the hole on line 30: 60.00 mm, where it needs 65.00
      line 33: the hole at x 850.00, y 240.00 is too near the hole on line 32: 40.00 mm, where it needs 55.00
      line 41: the hole at x 100.00, y 75.00 is too near the hole on line 39: 0.00 mm, where it needs 55.00

    REJECTED for 6 problems
    """
  expect_verdict(beam(unfolded(blocks)), 1, ending, "--spacing 2.5")
}

test "a hole that's too near an edge or a contour is rejected for the nearest" with scenarios {
  blocks = "BO | v 32.99o 150 22 | v 1945o 200 22 0l 30 0 0 | h 210o 290 22 | v 900o 275 22"
    + " | u 500s 270 26 | u 30s 30 22 | u 1000s 20 18"
    + " | AK | v 0o 0 0 | 2000 0 0 | 2000 400 0 | 200 400 0 | 200 320 -20 | 180 300 0"
    + " | 0 300 0 | 0 0 0 | IK | v 900o 150 50 | 900 250 50 | 900 150 0"
  ending = """
    Rejected
      line 27: the hole at x 32.99, y 150.00 is too near the beam's start: 32.99 mm, where it needs 33.00
      line 28: the hole at x 1945.00, y 200.00 is too near the beam's end: 25.00 mm, where it needs 33.00
      line 29: the hole at x 210.00, y 290.00 is too near the outer contour from line 34: 22.43 mm, where it needs 33.00
      line 30: the hole at x 900.00, y 275.00 is too near the cut-out from line 43: 25.00 mm, where it needs 33.00
      line 31: the hole at x 500.00, y 270.00 is too near the top edge: 30.00 mm, where it needs 39.00
      line 32: the hole at x 30.00, y 30.00 is too near the beam's start: 30.00 mm, where it needs 33.00
      line 33: the hole at x 1000.00, y 20.00 is too near the bottom edge: 20.00 mm, where it needs 27.00

    REJECTED for 7 problems
    """
  expect_verdict(beam(unfolded(blocks)), 1, ending, "--edge-distance 1.5")
}

test "a cope in the web, a notch and an angled end are edges too" with scenarios {
  blocks = "BO | o 220s 75 22 | u 220s 75 22 | u 1680s 75 22 | v 1680o 200 22 | v 215o 285 22"
    + " | o 205s 225 22 | AK | v 0o 0 0 | 2000 0 0 | 2000 400 0 | 200 400 0 | 200 320 0"
    + " | 200 300t -10 | 180 300 0 | 0 300 0 | 0 0 0"
  ending = """
    Unchecked
      line 21: holes aren't compared with this angled end cut, unless a contour draws it
      line 39: the notch isn't compared with the contour's points

    Rejected
      line 27: the hole at x 220.00, y 75.00 is too near the outer contour from line 33: 20.00 mm, where it needs 26.40
      line 29: the hole at x 1680.00, y 75.00 is too near the angled cut at the beam's end: 20.00 mm, where it needs 26.40
      line 31: the hole at x 215.00, y 285.00 is too near the outer contour from line 33: 21.21 mm, where it needs 26.40
      line 32: the hole at x 205.00, y 225.00 may be off the top flange: the web's outer contour from line 33 leaves the flange out there

    REJECTED for 4 problems, with 2 items unchecked
    """
  fields = header_with_angles("0 0 0 45")
  expect_verdict(beam(unfolded(blocks), fields), 1, ending, "--edge-distance 1.2")
}

test "a hole gets a rejection for each clearance, after any other" with scenarios {
  blocks = "BO | o 60s 45 18 | o 20u 25 18 | u 5s 45 18 | u 30s 45 18 | u 500s 37.5 18"
  ending = """
    Rejected
      line 28: marked as measured from the bottom edge (u), but the shop measures the top flange from its center line (s)
      line 28: the hole at x 20.00, y 25.00 is too near the beam's start: 20.00 mm, where it needs 27.00
      line 28: the hole at x 20.00, y 25.00 is too near the root: 5.00 mm, where it needs 11.50
      line 28: the hole at x 20.00, y 25.00 is too near the hole on line 27: 44.72 mm, where it needs 54.00
      line 29: the hole at x 5.00, y 45.00 is off the bottom flange: it reaches past the beam's start at x 0.00

    REJECTED for 5 problems
    """
  options = "--edge-distance 1.5 --root-gap 2.5 --spacing 3"
  expect_verdict(beam(unfolded(blocks), channel_fields), 1, ending, options)
}

test "a countersink that's a slot is measured, unless its hole is the same slot" with scenarios {
  blocks = "BO | v 100o 200 22 | v 100o 200s 22 0l 1880 0 0"
    + " | o 500s 75 22 0l 30 0 0 | o 500s 75s 36 8l 30.00 0 0"
    + " | u 500s 75 22 0l 30 0 0 | u 500s 75s 36 8"
    + " | u 900s 75 22 0l 30 0 0 | u 900s 75s 36 8l 40 0 0"
  ending = """
    Rejected
      line 28: the hole at x 100.00, y 200.00 is too near the beam's end: 20.00 mm, where it needs 26.40
      line 28: the hole at x 100.00, y 200.00 is too near the hole on line 27: 0.00 mm, where it needs 55.00
      line 34: the hole at x 900.00, y 75.00 is too near the hole on line 33: 0.00 mm, where it needs 90.00

    REJECTED for 3 problems
    """
  expect_verdict(beam(unfolded(blocks)), 1, ending, "--edge-distance 1.2 --spacing 2.5")
}

test "holes that just have their clearances are accepted, and those are listed" with scenarios {
  blocks = "BO | v 33o 64 22 | v 33o 119 22 | v 100o 267 22 | o 233s 103.25 22"
    + " | u 233s 103.25 22 | v 1937o 336 22 0l 30 0 0"
    + " | AK | v 0o 0 0 | 2000 0 0 | 2000 400 0 | 200 400 0 | 200 320 -20 | 180 300 0"
    + " | 0 300 0 | 0 0 0"
  with_file(beam(unfolded(blocks)), () => {
    plain = "beam.nc1 {shop_options}"
    (piece, some(faces)) = run_command(plain).stdout.cut_text("\n\n") else panic("it has sections")
    expect faces.ends_with("\n\nACCEPTED\n")
    expect run_command("{plain} --spacing 2.5 --edge-distance 1.5 --root-gap 2") == CommandResult {
      stdout: """
        {piece}

        Clearances
          edge distance 1.50 diameters
          root gap 2.00 mm
          spacing 2.50 diameters

        {faces}
        """,
    }
  })
}

test "a clearance is one number from 0 to 100, with at most two decimals" with scenarios {
  option = each("--edge-distance", "--root-gap", "--spacing")
  with_file(beam(""), () => {
    for good in ["0", "100", "99.99", "2.500", "25e-1"] {
      expect run_command("beam.nc1 {shop_options} {option} {good}").exit_code == 0
    }

    for bad in ["2.555", "100.01", "-0.01", "1,5", "nan", "", "1 {option} 1"] {
      run = run_command("beam.nc1 {shop_options} {option} {bad}")
      expect run.exit_code == 2 and run.stdout == "" and run.stderr.contains(option)
    }
  })
}

test "a file whose only rejection is waived is accepted, and still lists that hole" with scenarios {
  blocks = "BO | v 50o 150 22 | v 1000o 200 200 | v 50o 230 22"
  ending = """
    Face v: web, to be marked from its top edge (o)
      holes
        line        x       y  mark  diameter
          27    50.00  150.00     o     22.00
          28  1000.00  200.00     o    200.00
          29    50.00  230.00     o     22.00

    Face o: top flange, to be marked from its center line (s)
      no holes or contours

    Face u: bottom flange, to be marked from its center line (s)
      no holes or contours

    Waived
      line 28: the hole at x 1000.00, y 200.00 is too near the bottom edge: 200.00 mm, where it needs 240.00

    ACCEPTED, with 1 problem waived
    """
  expect_verdict(beam(unfolded(blocks)), 0, ending, "--edge-distance 1.2 --waive 28")
}

test "all of a line's shortfalls are waived, and its hole is still a neighbor" with scenarios {
  blocks = "BO | o 20s 110 22 | o 60s 90 22 | SI | v 400o 200 0 10 B12"
  ending = """
    Unchecked
      line 29: the SI block (numbering) isn't supported

    Waived
      line 27: the hole at x 20.00, y 110.00 is too near the beam's start: 20.00 mm, where it needs 33.00
      line 27: the hole at x 20.00, y 110.00 is too near the root: 6.25 mm, where it needs 13.00

    Rejected
      line 28: the hole at x 60.00, y 90.00 is too near the hole on line 27: 44.72 mm, where it needs 55.00

    REJECTED for 1 problem, with 2 problems waived and 1 item unchecked
    """
  options = "--edge-distance 1.5 --root-gap 2 --spacing 2.5 --waive 27"
  expect_verdict(beam(unfolded(blocks)), 1, ending, options)
}

test "waived lines are listed once each, in line order, even past the file's end" with scenarios {
  blocks = "BO | v 30o 150 22 | v 500o 150 22 | v 500o 200 22 | u 1970s 75 22"
  ending = """
    Waived
      line 27: the hole at x 30.00, y 150.00 is too near the beam's start: 30.00 mm, where it needs 33.00
      line 28: nothing to waive
      line 29: the hole at x 500.00, y 200.00 is too near the hole on line 28: 50.00 mm, where it needs 55.00
      line 30: the hole at x 1970.00, y 75.00 is too near the beam's end: 30.00 mm, where it needs 33.00
      line 400: nothing to waive

    ACCEPTED, with 3 problems waived
    """
  options = "--edge-distance 1.5 --spacing 2.5 --waive 30,400,29,28,27,30"
  expect_verdict(beam(unfolded(blocks)), 0, ending, options)
}

test "a line with nothing to waive isn't counted in the verdict" with scenarios {
  blocks = "BO | v 1000o 200 200 | SI | v 400o 200 0 10 B12"
  line = each(27, 28)
  ending = """
    Unchecked
      line 28: the SI block (numbering) isn't supported

    Waived
      line {line}: nothing to waive

    ACCEPTED, with 1 item unchecked
    """
  expect_verdict(beam(unfolded(blocks)), 0, ending, "--waive {line}")
}

test "waiving the earlier of two near holes leaves the later one rejected" with scenarios {
  ending = """
    Waived
      line 27: nothing to waive

    Rejected
      line 28: the hole at x 500.00, y 200.00 is too near the hole on line 27: 50.00 mm, where it needs 55.00

    REJECTED for 1 problem
    """
  blocks = "BO | v 500o 150 22 | v 500o 200 22"
  expect_verdict(beam(unfolded(blocks)), 1, ending, "--spacing 2.5 --waive 27")
}

test "a waiver shows every neighbor that it lets off" with scenarios {
  blocks = "BO | v 600o 200 22 | v 1105o 200 22 | v 1000o 200 200"
  ending = """
    Waived
      line 29: the hole at x 1000.00, y 200.00 is too near the hole on line 27: 400.00 mm, where it needs 500.00
      line 29: the hole at x 1000.00, y 200.00 is too near the hole on line 28: 105.00 mm, where it needs 500.00

    ACCEPTED, with 2 problems waived
    """
  expect_verdict(beam(unfolded(blocks)), 0, ending, "--spacing 2.5 --waive 29")
}

test "a wrong mark stands, though the clearance on its line is waived" with scenarios {
  ending = """
    Waived
      line 27: the hole at x 1000.00, y 200.00 is too near the bottom edge: 200.00 mm, where it needs 240.00
      line 27: only a lack of clearance can be waived

    Rejected
      line 27: marked as measured from the bottom edge (u), but the shop measures the web from its top edge (o)

    REJECTED for 1 problem, with 1 problem waived
    """
  expect_verdict(beam("BO\n  v 1000u 200 200"), 1, ending, "--edge-distance 1.2 --waive 27")
}

test "no rejection but for a clearance can be waived" with scenarios {
  hole = "BO\n  v 50o 200 22"
  (contents, line, reason) = each(
    (beam(unfolded("IK | v 100o 100 | 200 100 | 200 200")), 29, "the contour is open"),
    (beam(unfolded("IK | v 0o 0 | 90 90 | 90 0 | 0 90 | 0 0")), 29, "the contour meets itself"),
    (beam(unfolded("AK | v 0o 0 | 90 0 | 0 402 | 0 0")), 29, "outside the uncut beam"),
    (beam(hole, header_fields[..20] + ["45"]), 22, "they may be out of step"),
    (beam(unfolded("BO | v 250o 300 22 | {drilled_cope("50")}")), 27, "reaches into the notch"),
    (beam("BO\n  v 50u 200 22"), 27, "marked as measured from the bottom edge"),
    (beam("BO\n  v 5o 200 22"), 27, "is off the web"),
    (beam(hole, header_with_angles("45 0 0 0")), 27, "may be off the web"),
    (beam("BO\n  v 50o 2OO 22"), 27, "y has to be a number"),
    (beam(hole, header_with(9, "RO")), 9, "the profile code 'RO' isn't supported"),
    (beam(hole, header_with(14, "0")), 14, "the web thickness has to be above 0"),
    (beam(hole) + "BO\n", 29, "this block comes after the EN"),
    (Text(beam(hole).trim_suffix("EN\n")), 27, "the file ends without EN"),
  )
  with_file(contents, () => {
    plain = run_command("beam.nc1 {shop_options} --root-gap 0")
    (start, some(end)) = plain.stdout.cut_text("\nRejected\n") else panic("it's rejected")
    expect end.starts_with("  line {line}: ") and end.contains(reason)
    expect end.contains("REJECTED for 1 problem")

    waived = "Waived\n  line {line}: only a lack of clearance can be waived\n"
    expect run_command("beam.nc1 {shop_options} --root-gap 0 --waive {line}")
      == CommandResult { exit_code: 1, stdout: "{start}\n{waived}\nRejected\n{end}" }
  })
}

test "the lines to waive are whole numbers from 1 to 999999999, given once" with scenarios {
  with_file(beam(""), () => {
    lines = "  line 1: nothing to waive\n  line 999999999: nothing to waive\n"
    expect run_command("beam.nc1 {shop_options} --waive 999999999,1,01").stdout
      .ends_with("\nWaived\n{lines}\nACCEPTED\n")

    numbers = ["0", "1000000000", "99999999999999999999", "-1", "+1", "1.0", "1e1", "1_0", "x"]
    lists = ["27,,28", "27,", ",27", "27,0", "'27, 28'", "27-29", "''", "", "1 --waive 1"]
    for bad in numbers[..] + lists {
      run = run_command("beam.nc1 {shop_options} --waive {bad}")
      expect run.exit_code == 2 and run.stdout == "" and run.stderr.contains("--waive")
    }
  })
}

const sound_example: [u8] = embed "../examples/sound.nc1"
const faulty_example: [u8] = embed "../examples/faulty.nc1"

test "the examples in the README" with scenarios {
  files = [("sound.nc1", sound_example), ("faulty.nc1", faulty_example)]
  scenarios.run(main, autostart: false, files: files, () => {
    sound = run_command("sound.nc1 {shop_options}")
    expect sound.exit_code == 0 and sound.stdout.ends_with("\nACCEPTED, with 1 item unchecked\n")

    faulty = run_command("faulty.nc1 {shop_options}")
    expect faulty.exit_code == 1 and faulty.stdout.contains("inner contour from line 48, OPEN")
    expect faulty.stdout.cut_text("\nRejected\n").1 == """
        line 29: the hole at x 50.00, y 330.00 is off the web: it reaches outside the outer contour from line 33
        line 32: marked as measured from the bottom edge (u), but the shop measures the bottom flange from its center line (s)
        line 51: the contour is open: it ends at x 900.00, y 155.00, but starts at x 900.00, y 150.00 on line 49

      REJECTED for 3 problems, with 1 item unchecked

      """
  })
}

test "Latin-1 is read, and control characters aren't passed on" with scenarios {
  contents =
    beam("", header_with(5, "Tr?ger\u{1b}[2J")).bytes.map(b => if b == '?' { 0xe4 } else { b })
  with_file(contents, () => {
    expect run_command("beam.nc1 {shop_options}").stdout.starts_with("Piece Träger\u{fffd}[2J\n")
  })
}

test "each of the rule's three options sets the edge for its own faces" with scenarios {
  with_file(beam(unfolded("BO | h 100o 200 22")), () => {
    run = run_command("beam.nc1 --web top --top-flange center --bottom-flange bottom")
    expect run.stdout.lines().filter(line => line.starts_with("Face ")) == [
      "Face v: web, to be marked from its top edge (o)",
      "Face o: top flange, to be marked from its center line (s)",
      "Face u: bottom flange, to be marked from its bottom edge (u)",
      "Face h: back of the web, to be marked from its top edge (o)",
    ]
  })
}

test "the shop's whole rule has to be given, once" with scenarios {
  with_file(beam(""), () => {
    run = run_command(
      each(
        "beam.nc1 --web top --top-flange center",
        "beam.nc1 --web left --top-flange center --bottom-flange bottom",
        "beam.nc1 {shop_options} --web bottom",
      )
    )
    expect run.exit_code == 2 and run.stdout == ""
  })
}

test "a missing file exits with 2" with scenarios {
  with_file("", () => {
    expect run_command("x {shop_options}")
      == CommandResult { exit_code: 2, stderr: "dstv-inspect: \"x\": no such file or folder\n" }
  })
}

test "a report that nobody got exits with 3" with scenarios {
  with_file("", () => {
    process = start_command("beam.nc1 {shop_options}")
    process.close_output()
    expect process.wait_for_exit(1m) == 3
  })
}
