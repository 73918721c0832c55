// The command's verdict on a header that it can't use.
import server/scenarios { CommandResult, run_command }
import ../main { expect_verdict, with_file }
import ../samples { beam, header_fields, header_with, shop_options }

test "a header with a line too many is rejected, and no hole is compared with it" with scenarios {
  (fields, hole) = each(
    (header_fields[..9] + header_fields[8..], "o 500s 350 22"),
    (header_fields[..20] + ["45"], "o 1950s 250 22"),
  )
  ending = """
    Unchecked
      line {fields.size + 3}: without a usable header, no hole is compared with its face

    Rejected
      line 22: this number follows the header's 20 fields, so they may be out of step

    REJECTED for 1 problem, with 1 item unchecked
    """
  expect_verdict(beam("BO\n  {hole}", fields), 1, ending)
}

test "a root gap needs a web that has a thickness" with scenarios {
  with_file(beam("BO\n  v 100o 200 22", header_with(14, "0")), () => {
    expect run_command("beam.nc1 {shop_options}").exit_code == 0
    expect run_command("beam.nc1 {shop_options} --root-gap 2") == CommandResult {
      exit_code: 1,
      stdout: """
        Clearances
          root gap 2.00 mm

        Face v: web, to be marked from its top edge (o)
          holes
            line       x       y  mark  diameter
              27  100.00  200.00     o     22.00

        Face o: top flange, to be marked from its center line (s)
          no holes or contours

        Face u: bottom flange, to be marked from its center line (s)
          no holes or contours

        Unchecked
          line 27: without a usable header, no hole is compared with its face

        Rejected
          line 14: the web thickness has to be above 0

        REJECTED for 1 problem, with 1 item unchecked

        """,
    }
  })
}
