// The command's --waive.
import server/scenarios { CommandResult, run_command }
import ../main { expect_verdict, with_file }
import ../samples {
  beam, drilled_cope, header_fields, header_with, header_with_angles, shop_options, unfolded,
}

test "a file whose only rejection is waived is accepted, and still lists that hole" with scenarios {
  blocks = "BO | v 50o 150 22 | v 1000o 200 200 | v 50o 230 22"
  ending = """
    Face v: web, to be marked from its top edge (o)
      holes
        line        x       y  mark  diameter
          27    50.00  150.00     o     22.00
          28  1000.00  200.00     o    200.00
          29    50.00  230.00     o     22.00

    Face o: top flange, to be marked from its center line (s)
      no holes or contours

    Face u: bottom flange, to be marked from its center line (s)
      no holes or contours

    Waived
      line 28: the hole at x 1000.00, y 200.00 is too near the bottom edge: 200.00 mm, where it needs 240.00

    ACCEPTED, with 1 problem waived
    """
  expect_verdict(beam(unfolded(blocks)), 0, ending, "--edge-distance 1.2 --waive 28")
}

test "all of a line's shortfalls are waived, and its hole is still a neighbor" with scenarios {
  blocks = "BO | o 20s 110 22 | o 60s 90 22 | SI | v 400o 200 0 10 B12"
  ending = """
    Unchecked
      line 29: the SI block (numbering) isn't supported

    Waived
      line 27: the hole at x 20.00, y 110.00 is too near the beam's start: 20.00 mm, where it needs 33.00
      line 27: the hole at x 20.00, y 110.00 is too near the root: 6.25 mm, where it needs 13.00

    Rejected
      line 28: the hole at x 60.00, y 90.00 is too near the hole on line 27: 44.72 mm, where it needs 55.00

    REJECTED for 1 problem, with 2 problems waived and 1 item unchecked
    """
  options = "--edge-distance 1.5 --root-gap 2 --spacing 2.5 --waive 27"
  expect_verdict(beam(unfolded(blocks)), 1, ending, options)
}

test "waived lines are listed once each, in line order, even past the file's end" with scenarios {
  blocks = "BO | v 30o 150 22 | v 500o 150 22 | v 500o 200 22 | u 1970s 75 22"
  ending = """
    Waived
      line 27: the hole at x 30.00, y 150.00 is too near the beam's start: 30.00 mm, where it needs 33.00
      line 28: nothing to waive
      line 29: the hole at x 500.00, y 200.00 is too near the hole on line 28: 50.00 mm, where it needs 55.00
      line 30: the hole at x 1970.00, y 75.00 is too near the beam's end: 30.00 mm, where it needs 33.00
      line 400: nothing to waive

    ACCEPTED, with 3 problems waived
    """
  options = "--edge-distance 1.5 --spacing 2.5 --waive 30,400,29,28,27,30"
  expect_verdict(beam(unfolded(blocks)), 0, ending, options)
}

test "a line with nothing to waive isn't counted in the verdict" with scenarios {
  blocks = "BO | v 1000o 200 200 | SI | v 400o 200 0 10 B12"
  line = each(27, 28)
  ending = """
    Unchecked
      line 28: the SI block (numbering) isn't supported

    Waived
      line {line}: nothing to waive

    ACCEPTED, with 1 item unchecked
    """
  expect_verdict(beam(unfolded(blocks)), 0, ending, "--waive {line}")
}

test "waiving the earlier of two near holes leaves the later one rejected" with scenarios {
  ending = """
    Waived
      line 27: nothing to waive

    Rejected
      line 28: the hole at x 500.00, y 200.00 is too near the hole on line 27: 50.00 mm, where it needs 55.00

    REJECTED for 1 problem
    """
  blocks = "BO | v 500o 150 22 | v 500o 200 22"
  expect_verdict(beam(unfolded(blocks)), 1, ending, "--spacing 2.5 --waive 27")
}

test "a waiver shows every neighbor that it lets off" with scenarios {
  blocks = "BO | v 600o 200 22 | v 1105o 200 22 | v 1000o 200 200"
  ending = """
    Waived
      line 29: the hole at x 1000.00, y 200.00 is too near the hole on line 27: 400.00 mm, where it needs 500.00
      line 29: the hole at x 1000.00, y 200.00 is too near the hole on line 28: 105.00 mm, where it needs 500.00

    ACCEPTED, with 2 problems waived
    """
  expect_verdict(beam(unfolded(blocks)), 0, ending, "--spacing 2.5 --waive 29")
}

test "a wrong mark stands, though the clearance on its line is waived" with scenarios {
  ending = """
    Waived
      line 27: the hole at x 1000.00, y 200.00 is too near the bottom edge: 200.00 mm, where it needs 240.00
      line 27: only a lack of clearance can be waived

    Rejected
      line 27: marked as measured from the bottom edge (u), but the shop measures the web from its top edge (o)

    REJECTED for 1 problem, with 1 problem waived
    """
  expect_verdict(beam("BO\n  v 1000u 200 200"), 1, ending, "--edge-distance 1.2 --waive 27")
}

test "no rejection but for a clearance can be waived" with scenarios {
  hole = "BO\n  v 50o 200 22"
  (contents, line, reason) = each(
    (beam(unfolded("IK | v 100o 100 | 200 100 | 200 200")), 29, "the contour is open"),
    (beam(unfolded("IK | v 0o 0 | 90 90 | 90 0 | 0 90 | 0 0")), 29, "the contour meets itself"),
    (beam(unfolded("AK | v 0o 0 | 90 0 | 0 402 | 0 0")), 29, "outside the uncut beam"),
    (beam(hole, header_fields[..20] + ["45"]), 22, "they may be out of step"),
    (beam(unfolded("BO | v 250o 300 22 | {drilled_cope("50")}")), 27, "reaches into the notch"),
    (beam("BO\n  v 50u 200 22"), 27, "marked as measured from the bottom edge"),
    (beam("BO\n  v 5o 200 22"), 27, "is off the web"),
    (beam(hole, header_with_angles("45 0 0 0")), 27, "may be off the web"),
    (beam("BO\n  v 50o 2OO 22"), 27, "y has to be a number"),
    (beam(hole, header_with(9, "RO")), 9, "the profile code 'RO' isn't supported"),
    (beam(hole, header_with(14, "0")), 14, "the web thickness has to be above 0"),
    (beam(hole) + "BO\n", 29, "this block comes after the EN"),
    (Text(beam(hole).trim_suffix("EN\n")), 27, "the file ends without EN"),
  )
  with_file(contents, () => {
    plain = run_command("beam.nc1 {shop_options} --root-gap 0")
    (start, some(end)) = plain.stdout.cut_text("\nRejected\n") else panic("it's rejected")
    expect end.starts_with("  line {line}: ") and end.contains(reason)
    expect end.contains("REJECTED for 1 problem")

    waived = "Waived\n  line {line}: only a lack of clearance can be waived\n"
    expect run_command("beam.nc1 {shop_options} --root-gap 0 --waive {line}")
      == CommandResult { exit_code: 1, stdout: "{start}\n{waived}\nRejected\n{end}" }
  })
}

test "the lines to waive are whole numbers from 1 to 999999999, given once" with scenarios {
  with_file(beam(""), () => {
    lines = "  line 1: nothing to waive\n  line 999999999: nothing to waive\n"
    expect run_command("beam.nc1 {shop_options} --waive 999999999,1,01").stdout
      .ends_with("\nWaived\n{lines}\nACCEPTED\n")

    numbers = ["0", "1000000000", "99999999999999999999", "-1", "+1", "1.0", "1e1", "1_0", "x"]
    lists = ["27,,28", "27,", ",27", "27,0", "'27, 28'", "27-29", "''", "", "1 --waive 1"]
    for bad in numbers[..] + lists {
      run = run_command("beam.nc1 {shop_options} --waive {bad}")
      expect run.exit_code == 2 and run.stdout == "" and run.stderr.contains("--waive")
    }
  })
}
