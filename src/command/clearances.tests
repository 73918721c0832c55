// The command's --edge-distance, --root-gap and --spacing.
import server/scenarios { CommandResult, run_command }
import ../main { expect_verdict, with_file }
import ../samples { beam, channel_fields, drilled_cope, header_with_angles, shop_options, unfolded }

test "a hole or a slot that's too near the root is rejected" with scenarios {
  blocks = "BO | v 100o 62 22 | v 200o 61.99 22 | h 300o 300 22 0l 45 0 90 | o 100s 150 22"
    + " | o 200s 194.75 22 | u 100s 110 26 | u 300s 75 22 0l 150 0 90 | o 400s 150m 0"
  ending = """
    Rejected
      line 28: the hole at x 200.00, y 61.99 is too near the root: 10.99 mm, where it needs 11.00
      line 29: the hole at x 300.00, y 300.00 is too near the root: 4.00 mm, where it needs 11.00
      line 30: the hole at x 100.00, y 150.00 is too near the root: 0.00 mm, where it needs 11.00
      line 32: the hole at x 100.00, y 110.00 is too near the root: 6.25 mm, where it needs 13.00
      line 33: the hole at x 300.00, y 75.00 is too near the root: 0.00 mm, where it needs 11.00

    REJECTED for 5 problems
    """
  expect_verdict(beam(unfolded(blocks)), 1, ending, "--root-gap 0")
}

test "a hole that's too near an earlier one of its web or flange is rejected" with scenarios {
  blocks = "BO | v 100o 150 22 | v 100o 200 22 | h 100o 190 22 | v 500o 200 26 | v 560o 200 14"
    + " | v 800o 200 22 0l 100 0 0 | v 850o 240 22 | v 1200o 200s 36 8 | v 1200o 200 22"
    + " | v 1260o 200 22 | v 1260o 210m 0 | o 100s 75 22 | u 100s 75 22 | BO | u 100s 75 22"
  ending = """
    Rejected
      line 28: the hole at x 100.00, y 200.00 is too near the hole on line 27: 50.00 mm, where it needs 55.00
      line 29: the hole at x 100.00, y 190.00 is too near the hole on line 27: 40.00 mm, where it needs 55.00
      line 29: the hole at x 100.00, y 190.00 is too near the hole on line 28: 10.00 mm, where it needs 55.00
      line 31: the hole at x 560.00, y 200.00 is too near the hole on line 30: 60.00 mm, where it needs 65.00
      line 33: the hole at x 850.00, y 240.00 is too near the hole on line 32: 40.00 mm, where it needs 55.00
      line 41: the hole at x 100.00, y 75.00 is too near the hole on line 39: 0.00 mm, where it needs 55.00

    REJECTED for 6 problems
    """
  expect_verdict(beam(unfolded(blocks)), 1, ending, "--spacing 2.5")
}

test "a hole that's too near an edge or a contour is rejected for the nearest" with scenarios {
  blocks = "BO | v 32.99o 150 22 | v 1945o 200 22 0l 30 0 0 | h 210o 290 22 | v 900o 275 22"
    + " | u 500s 270 26 | u 30s 30 22 | u 1000s 20 18"
    + " | AK | v 0o 0 0 | 2000 0 0 | 2000 400 0 | 200 400 0 | 200 320 -20 | 180 300 0"
    + " | 0 300 0 | 0 0 0 | IK | v 900o 150 50 | 900 250 50 | 900 150 0"
  ending = """
    Rejected
      line 27: the hole at x 32.99, y 150.00 is too near the beam's start: 32.99 mm, where it needs 33.00
      line 28: the hole at x 1945.00, y 200.00 is too near the beam's end: 25.00 mm, where it needs 33.00
      line 29: the hole at x 210.00, y 290.00 is too near the outer contour from line 34: 22.43 mm, where it needs 33.00
      line 30: the hole at x 900.00, y 275.00 is too near the cut-out from line 43: 25.00 mm, where it needs 33.00
      line 31: the hole at x 500.00, y 270.00 is too near the top edge: 30.00 mm, where it needs 39.00
      line 32: the hole at x 30.00, y 30.00 is too near the beam's start: 30.00 mm, where it needs 33.00
      line 33: the hole at x 1000.00, y 20.00 is too near the bottom edge: 20.00 mm, where it needs 27.00

    REJECTED for 7 problems
    """
  expect_verdict(beam(unfolded(blocks)), 1, ending, "--edge-distance 1.5")
}

test "a cope in the web, a notch and an angled end are edges too" with scenarios {
  blocks = "BO | o 220s 75 22 | u 220s 75 22 | u 1680s 75 22 | v 1680o 200 22 | v 215o 285 22"
    + " | o 205s 225 22 | AK | v 0o 0 0 | 2000 0 0 | 2000 400 0 | 200 400 0 | 200 320 0"
    + " | 200 300t -10 | 180 300 0 | 0 300 0 | 0 0 0"
  ending = """
    Unchecked
      line 21: holes aren't compared with this angled end cut, unless a contour draws it
      line 39: the notch isn't compared with the contour's points

    Rejected
      line 27: the hole at x 220.00, y 75.00 is too near the outer contour from line 33: 20.00 mm, where it needs 26.40
      line 29: the hole at x 1680.00, y 75.00 is too near the angled cut at the beam's end: 20.00 mm, where it needs 26.40
      line 31: the hole at x 215.00, y 285.00 is too near the outer contour from line 33: 21.21 mm, where it needs 26.40
      line 32: the hole at x 205.00, y 225.00 may be off the top flange: the web's outer contour from line 33 leaves the flange out there

    REJECTED for 4 problems, with 2 items unchecked
    """
  fields = header_with_angles("0 0 0 45")
  expect_verdict(beam(unfolded(blocks), fields), 1, ending, "--edge-distance 1.2")
}

test "a drilled corner is an edge of its contour" with scenarios {
  blocks = "BO | v 250o 300 22 | v 200o 237 22 | v 1750o 300 22 | {drilled_cope("-30")}"
  ending = """
    Unchecked
      line 35: the notch isn't compared with the contour's points
      line 40: the notch isn't compared with the contour's points

    Rejected
      line 27: the hole at x 250.00, y 300.00 is too near the outer contour from line 30: 20.00 mm, where it needs 33.00

    REJECTED for 1 problem, with 2 items unchecked
    """
  expect_verdict(beam(unfolded(blocks)), 1, ending, "--edge-distance 1.5")
}

test "a hole gets a rejection for each clearance, after any other" with scenarios {
  blocks = "BO | o 60s 45 18 | o 20u 25 18 | u 5s 45 18 | u 30s 45 18 | u 500s 37.5 18"
  ending = """
    Rejected
      line 28: marked as measured from the bottom edge (u), but the shop measures the top flange from its center line (s)
      line 28: the hole at x 20.00, y 25.00 is too near the beam's start: 20.00 mm, where it needs 27.00
      line 28: the hole at x 20.00, y 25.00 is too near the root: 5.00 mm, where it needs 11.50
      line 28: the hole at x 20.00, y 25.00 is too near the hole on line 27: 44.72 mm, where it needs 54.00
      line 29: the hole at x 5.00, y 45.00 is off the bottom flange: it reaches past the beam's start at x 0.00

    REJECTED for 5 problems
    """
  options = "--edge-distance 1.5 --root-gap 2.5 --spacing 3"
  expect_verdict(beam(unfolded(blocks), channel_fields), 1, ending, options)
}

test "a countersink that's a slot is measured, unless its hole is the same slot" with scenarios {
  blocks = "BO | v 100o 200 22 | v 100o 200s 22 0l 1880 0 0"
    + " | o 500s 75 22 0l 30 0 0 | o 500s 75s 36 8l 30.00 0 0"
    + " | u 500s 75 22 0l 30 0 0 | u 500s 75s 36 8"
    + " | u 900s 75 22 0l 30 0 0 | u 900s 75s 36 8l 40 0 0"
  ending = """
    Rejected
      line 28: the hole at x 100.00, y 200.00 is too near the beam's end: 20.00 mm, where it needs 26.40
      line 28: the hole at x 100.00, y 200.00 is too near the hole on line 27: 0.00 mm, where it needs 55.00
      line 34: the hole at x 900.00, y 75.00 is too near the hole on line 33: 0.00 mm, where it needs 90.00

    REJECTED for 3 problems
    """
  expect_verdict(beam(unfolded(blocks)), 1, ending, "--edge-distance 1.2 --spacing 2.5")
}

test "holes that just have their clearances are accepted, and those are listed" with scenarios {
  blocks = "BO | v 33o 64 22 | v 33o 119 22 | v 100o 267 22 | o 233s 103.25 22"
    + " | u 233s 103.25 22 | v 1937o 336 22 0l 30 0 0"
    + " | AK | v 0o 0 0 | 2000 0 0 | 2000 400 0 | 200 400 0 | 200 320 -20 | 180 300 0"
    + " | 0 300 0 | 0 0 0"
  with_file(beam(unfolded(blocks)), () => {
    plain = "beam.nc1 {shop_options}"
    (piece, some(faces)) = run_command(plain).stdout.cut_text("\n\n") else panic("it has sections")
    expect faces.ends_with("\n\nACCEPTED\n")
    expect run_command("{plain} --spacing 2.5 --edge-distance 1.5 --root-gap 2") == CommandResult {
      stdout: """
        {piece}

        Clearances
          edge distance 1.50 diameters
          root gap 2.00 mm
          spacing 2.50 diameters

        {faces}
        """,
    }
  })
}

test "a clearance is one number from 0 to 100, with at most two decimals" with scenarios {
  option = each("--edge-distance", "--root-gap", "--spacing")
  with_file(beam(""), () => {
    for good in ["0", "100", "99.99", "2.500", "25e-1"] {
      expect run_command("beam.nc1 {shop_options} {option} {good}").exit_code == 0
    }

    for bad in ["2.555", "100.01", "-0.01", "1,5", "nan", "", "1 {option} 1"] {
      run = run_command("beam.nc1 {shop_options} {option} {bad}")
      expect run.exit_code == 2 and run.stdout == "" and run.stderr.contains(option)
    }
  })
}
