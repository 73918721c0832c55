// Whole reports, word for word, for files that each show several rules at once.
import server/scenarios { CommandResult, run_command }
import ../main { with_file }
import ../samples { beam, header_with, shop_options, unfolded }

// The sample beam, with a quantity of 1.
const single_beam = header_with(7, "1")

fn expect_report(contents: Str, exit_code: Int, report: Str, options: Str = shop_options) {
  with_file(contents, () => {
    expect run_command("beam.nc1 {options}") == CommandResult { exit_code, stdout: "{report}\n" }
  })
}

test "a sound beam is accepted, and listed by face" with scenarios {
  blocks = """
    BO
      v  450.00o  280.00  24.00
      o  100.00s   60.00g 20.00  12.00
      v 1512.00o  144.00  24.00   0.00l  100.00  0.00  10.00
      h  700.00o  200.00m  0.00
    IK
      v  900.00o  150.00  50.00
         900.00   250.00  50.00
         900.00   150.00   0.00
    """
  with_file(beam(blocks, header_with(23, "ROOF BEAM")), () => {
    expect run_command("beam.nc1 {shop_options}") == CommandResult {
      stdout: """
        Piece B12
          order 1042, drawing D7, phase 1
          HEB400 (I section), S355, quantity 2
          2000.00 mm long, 400.00 high, flanges 300.00 by 24.00
          remark: ROOF BEAM

        Face v: web, to be marked from its top edge (o)
          holes
            line        x       y  mark  diameter
              27   450.00  280.00     o     24.00
              29  1512.00  144.00     o     24.00  slot 100.00 by 0.00 at 10.00 degrees
          inner contour from line 31, closed
            line       x       y  mark  radius
              32  900.00  150.00     o   50.00
              33  900.00  250.00         50.00
              34  900.00  150.00          0.00

        Face o: top flange, to be marked from its center line (s)
          holes
            line       x      y  mark  diameter
              28  100.00  60.00     s     20.00  threaded, 12.00 deep

        Face u: bottom flange, to be marked from its center line (s)
          no holes or contours

        Face h: back of the web, to be marked from its top edge (o)
          holes
            line       x       y  mark  diameter
              30  700.00  200.00     o      0.00  mark only

        ACCEPTED

        """,
    }
  })
}

test "unsupported blocks are reported as unchecked, even in a rejected file" with scenarios {
  with_file("ST\nSI\nEN\nZ9\n", () => {
    expect run_command("beam.nc1 {shop_options}") == CommandResult {
      exit_code: 1,
      stdout: """
        Face v: web, to be marked from its top edge (o)
          no holes or contours

        Face o: top flange, to be marked from its center line (s)
          no holes or contours

        Face u: bottom flange, to be marked from its center line (s)
          no holes or contours

        Unchecked
          line 2: the SI block (numbering) isn't supported
          line 4: the Z9 block (unknown kind) isn't supported

        Rejected
          line 1: the header has only 0 of its 20 fields
          line 4: this block comes after the EN that ends the part

        REJECTED for 2 problems, with 2 items unchecked

        """,
    }
  })
}

test "an open contour and a wrong mark are rejected, by another shop's rule" with scenarios {
  blocks = "BO | v 150u 150 22 | o 100s 75 22 | 200 75 22 | u 100u 75 22"
    + " | IK | v 100u 100 | 300 100 | 100 300 | 100 100.02"
    + " | IK | v 900u 100 | 1100 100 | 900 300 | 900.01 99.99"
  report = """
    Piece B12
      order 1042, drawing D7, phase 1
      HEB400 (I section), S355, quantity 1
      2000.00 mm long, 400.00 high, flanges 300.00 by 24.00

    Face v: web, to be marked from its bottom edge (u)
      holes
        line       x       y  mark  diameter
          27  150.00  150.00     u     22.00
      inner contour from line 31, OPEN
        line       x       y  mark  radius
          32  100.00  100.00     u    0.00
          33  300.00  100.00          0.00
          34  100.00  300.00          0.00
          35  100.00  100.02          0.00
      inner contour from line 36, closed
        line        x       y  mark  radius
          37   900.00  100.00     u    0.00
          38  1100.00  100.00          0.00
          39   900.00  300.00          0.00
          40   900.01   99.99          0.00

    Face o: top flange, to be marked from its top edge (o)
      holes
        line       x      y  mark  diameter
          28  100.00  75.00     s     22.00
          29  200.00  75.00           22.00

    Face u: bottom flange, to be marked from its bottom edge (u)
      holes
        line       x      y  mark  diameter
          30  100.00  75.00     u     22.00

    Rejected
      line 28: marked as measured from the center line (s), but the shop measures the top flange from its top edge (o)
      line 35: the contour is open: it ends at x 100.00, y 100.02, but starts at x 100.00, y 100.00 on line 32

    REJECTED for 2 problems
    """
  expect_report(
    beam(unfolded(blocks), single_beam),
    1,
    report,
    "--web bottom --top-flange top --bottom-flange bottom",
  )
}

test "bevels, notches and missing marks are listed, and left unchecked" with scenarios {
  blocks = "BO | v 100o 200g 20 12 | 200 200l 20 | o 100 75 22"
    + " | AK | v 0o 0 0 30 5 | 2000 0 | 2000 400 | 200 400 | 200 300 | 200 300t 10 30 5"
    + " | 0 300 | 0 0"
    + " | AK | o 0s 0 | 2000 0 | 2000 300 | 0 300 | 0 0"
    + " | Z9 | v 5000u 100 22"
  report = """
    Piece B12
      order 1042, drawing D7, phase 1
      HEB400 (I section), S355, quantity 1
      2000.00 mm long, 400.00 high, flanges 300.00 by 24.00

    Face v: web, to be marked from its top edge (o)
      holes
        line       x       y  mark  diameter
          27  100.00  200.00     o     20.00  threaded, 12.00 deep
          28  200.00  200.00           20.00  left-threaded
      outer contour from line 30, closed
        line        x       y  mark  radius
          31     0.00    0.00     o    0.00  bevel
          32  2000.00    0.00          0.00
          33  2000.00  400.00          0.00
          34   200.00  400.00          0.00
          35   200.00  300.00          0.00
          36   200.00  300.00         10.00  notch, bevel
          37     0.00  300.00          0.00
          38     0.00    0.00          0.00

    Face o: top flange, to be marked from its center line (s)
      holes
        line       x      y  mark  diameter
          29  100.00  75.00           22.00
      outer contour from line 39, closed
        line        x       y  mark  radius
          40     0.00    0.00     s    0.00
          41  2000.00    0.00          0.00
          42  2000.00  300.00          0.00
          43     0.00  300.00          0.00
          44     0.00    0.00          0.00

    Face u: bottom flange, to be marked from its center line (s)
      no holes or contours

    Unchecked
      line 29: no mark says which edge this is measured from
      line 31: weld bevels aren't supported
      line 36: the notch isn't compared with the contour's points
      line 36: weld bevels aren't supported
      line 45: the Z9 block (unknown kind) isn't supported

    ACCEPTED, with 5 items unchecked
    """
  expect_report(beam(unfolded(blocks), single_beam), 0, report)
}

test "unreadable holes and contours are rejected, and aren't listed" with scenarios {
  blocks = "BO | v 100o 1OO 22 | 200 200 22 | v 300o 200"
    + " | IK | v 900o 150 49.9 | 900 250 50 | 900 150"
    + " | IK | v 500o 100 | 600 100 | o 600s 200 | 500 100"
    + " | AK | u 0s 0 | 2000 0"
  report = """
    Piece B12
      order 1042, drawing D7, phase 1
      HEB400 (I section), S355, quantity 1
      2000.00 mm long, 400.00 high, flanges 300.00 by 24.00

    Face v: web, to be marked from its top edge (o)
      holes
        line       x       y  mark  diameter
          28  200.00  200.00           22.00

    Face o: top flange, to be marked from its center line (s)
      no holes or contours

    Face u: bottom flange, to be marked from its center line (s)
      no holes or contours

    Rejected
      line 27: y has to be a number with at most 6 decimals, not '1OO'
      line 29: the diameter is missing
      line 31: the radius is too small to reach the next point
      line 37: the contour moves to another face
      line 39: a closed contour needs at least 3 points

    REJECTED for 5 problems
    """
  expect_report(beam(unfolded(blocks), single_beam), 1, report)
}

test "a file that's cut short, with an indented block code, is rejected" with scenarios {
  blocks = "SI\n  v 400o 200 0 10 B12\n BO\n  v 5000o 200 22"
  report = """
    Piece B12
      order 1042, drawing D7, phase 1
      HEB400 (I section), S355, quantity 1
      2000.00 mm long, 400.00 high, flanges 300.00 by 24.00

    Face v: web, to be marked from its top edge (o)
      no holes or contours

    Face o: top flange, to be marked from its center line (s)
      no holes or contours

    Face u: bottom flange, to be marked from its center line (s)
      no holes or contours

    Unchecked
      line 26: the SI block (numbering) isn't supported

    Rejected
      line 28: a block code has to start in the first column
      line 29: the file ends without EN, so it may be cut short

    REJECTED for 2 problems, with 1 item unchecked
    """
  expect_report(beam(blocks, single_beam).trim_suffix("EN\n"), 1, report)
}

test "with an unsupported shape, marks are checked, but places aren't" with scenarios {
  blocks = "BO | v 5000u 200 22" + " | AK | v 0o 0 | 200 -50 | 0 200 | 0 0"
  report = """
    Face v: web, to be marked from its top edge (o)
      holes
        line        x       y  mark  diameter
          27  5000.00  200.00     u     22.00
      outer contour from line 28, closed
        line       x       y  mark  radius
          29    0.00    0.00     o    0.00
          30  200.00  -50.00          0.00
          31    0.00  200.00          0.00
          32    0.00    0.00          0.00

    Face o: top flange, to be marked from its center line (s)
      no holes or contours

    Face u: bottom flange, to be marked from its center line (s)
      no holes or contours

    Unchecked
      line 27: without a usable header, no hole is compared with its face

    Rejected
      line 9: the profile code 'RO' isn't supported, only I and U are
      line 27: marked as measured from the bottom edge (u), but the shop measures the web from its top edge (o)

    REJECTED for 2 problems, with 1 item unchecked
    """
  expect_report(beam(unfolded(blocks), header_with(9, "RO")), 1, report)
}

test "holes past a face's edge, or between its pieces, are rejected" with scenarios {
  blocks = "BO | v 100o 34.99 22 | h 100o 365.01 22 | u 1989.01s 75 22 | o 100s 10.99 22"
    + " | h 1989o 35 22 | o 100s 75 22 | o 1900s 75 22 | o 1000s 75 22"
    + " | AK | o 0s 0 | 900 0 | 900 300 | 0 300 | 0 0"
    + " | AK | o 1100s 0 | 2000 0 | 2000 300 | 1100 300 | 1100 0"
  report = """
    Piece B12
      order 1042, drawing D7, phase 1
      HEB400 (I section), S355, quantity 1
      2000.00 mm long, 400.00 high, flanges 300.00 by 24.00

    Face v: web, to be marked from its top edge (o)
      holes
        line       x      y  mark  diameter
          27  100.00  34.99     o     22.00

    Face o: top flange, to be marked from its center line (s)
      holes
        line        x      y  mark  diameter
          30   100.00  10.99     s     22.00
          32   100.00  75.00     s     22.00
          33  1900.00  75.00     s     22.00
          34  1000.00  75.00     s     22.00
      outer contour from line 35, closed
        line       x       y  mark  radius
          36    0.00    0.00     s    0.00
          37  900.00    0.00          0.00
          38  900.00  300.00          0.00
          39    0.00  300.00          0.00
          40    0.00    0.00          0.00
      outer contour from line 41, closed
        line        x       y  mark  radius
          42  1100.00    0.00     s    0.00
          43  2000.00    0.00          0.00
          44  2000.00  300.00          0.00
          45  1100.00  300.00          0.00
          46  1100.00    0.00          0.00

    Face u: bottom flange, to be marked from its center line (s)
      holes
        line        x      y  mark  diameter
          29  1989.01  75.00     s     22.00

    Face h: back of the web, to be marked from its top edge (o)
      holes
        line        x       y  mark  diameter
          28   100.00  365.01     o     22.00
          31  1989.00   35.00     o     22.00

    Rejected
      line 27: the hole at x 100.00, y 34.99 is off the web: it reaches below y 24.00, where the bottom flange begins
      line 28: the hole at x 100.00, y 365.01 is off the back of the web: it reaches above y 376.00, where the top flange begins
      line 29: the hole at x 1989.01, y 75.00 is off the bottom flange: it reaches past the beam's end at x 2000.00
      line 30: the hole at x 100.00, y 10.99 is off the top flange: it reaches past the bottom edge at y 0.00
      line 34: the hole at x 1000.00, y 75.00 is off the top flange: it reaches outside the outer contour from line 35

    REJECTED for 5 problems
    """
  expect_report(beam(unfolded(blocks), single_beam), 1, report)
}

test "a waiver is refused for a wrong mark and for a hole off its face" with scenarios {
  blocks = "BO | v 1000u 200 200 | v 5o 200 22"
  report = """
    Piece B12
      order 1042, drawing D7, phase 1
      HEB400 (I section), S355, quantity 1
      2000.00 mm long, 400.00 high, flanges 300.00 by 24.00

    Clearances
      edge distance 1.20 diameters

    Face v: web, to be marked from its top edge (o)
      holes
        line        x       y  mark  diameter
          27  1000.00  200.00     u    200.00
          28     5.00  200.00     o     22.00

    Face o: top flange, to be marked from its center line (s)
      no holes or contours

    Face u: bottom flange, to be marked from its center line (s)
      no holes or contours

    Waived
      line 27: the hole at x 1000.00, y 200.00 is too near the bottom edge: 200.00 mm, where it needs 240.00
      line 27: only a lack of clearance can be waived
      line 28: only a lack of clearance can be waived

    Rejected
      line 27: marked as measured from the bottom edge (u), but the shop measures the web from its top edge (o)
      line 28: the hole at x 5.00, y 200.00 is off the web: it reaches past the beam's start at x 0.00

    REJECTED for 2 problems, with 1 problem waived
    """
  expect_report(
    beam(unfolded(blocks), single_beam),
    1,
    report,
    "{shop_options} --edge-distance 1.2 --waive 28,27",
  )
}

test "a contour's three rejections on one line keep their order" with scenarios {
  blocks = "AK | v 0o 0 | 100 100 | 100u -50 | 0o 100 | 0 0"
  report = """
    Piece B12
      order 1042, drawing D7, phase 1
      HEB400 (I section), S355, quantity 1
      2000.00 mm long, 400.00 high, flanges 300.00 by 24.00

    Face v: web, to be marked from its top edge (o)
      outer contour from line 26, closed
        line       x       y  mark  radius
          27    0.00    0.00     o    0.00
          28  100.00  100.00          0.00
          29  100.00  -50.00     u    0.00
          30    0.00  100.00     o    0.00
          31    0.00    0.00          0.00

    Face o: top flange, to be marked from its center line (s)
      no holes or contours

    Face u: bottom flange, to be marked from its center line (s)
      no holes or contours

    Rejected
      line 29: marked as measured from the bottom edge (u), but the shop measures the web from its top edge (o)
      line 29: the contour meets itself: the side from here crosses or touches the side from line 27
      line 29: the point at x 100.00, y -50.00 is more than 1 mm outside the uncut beam

    REJECTED for 3 problems
    """
  expect_report(beam(unfolded(blocks), single_beam), 1, report)
}
