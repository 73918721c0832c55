// These tests run the real main on a simulated machine.
import server/scenarios { CommandResult, run_command, start_command }
import ./samples { beam, header_with }

fn with_file(contents: [u8], scene: fn()) {
  scenarios.run(main, autostart: false, files: [("beam.nc1", contents)], scene)
}

test "unsupported blocks are reported as unchecked, even in a rejected file" with scenarios {
  with_file("ST\nSI\nEN\nZ9\n", () => {
    expect run_command("beam.nc1") == CommandResult {
      exit_code: 1,
      stdout: """
        Unchecked
          line 2: the SI block (numbering) isn't supported
          line 4: the Z9 block (unknown kind) isn't supported

        Rejected
          line 1: the header has only 0 of its 20 fields
          line 4: this block comes after the EN that ends the part

        REJECTED for 2 problems, with 2 items unchecked

        """,
    }
  })
}

test "a plain beam is accepted, and its header is listed" with scenarios {
  with_file(beam(""), () => {
    expect run_command("beam.nc1") == CommandResult {
      stdout: """
        Piece B12
          order 1042, drawing D7, phase 1
          HEB400 (I section), S355, quantity 2
          2000.00 mm long, 400.00 high, flanges 300.00 by 24.00

        ACCEPTED

        """,
    }
  })
}

test "Latin-1 is read, and control characters aren't passed on" with scenarios {
  contents =
    beam("", header_with(5, "Tr?ger\u{1b}[2J")).bytes.map(b => if b == '?' { 0xe4 } else { b })
  with_file(contents, () => {
    expect run_command("beam.nc1").stdout.starts_with("Piece Träger\u{fffd}[2J\n")
  })
}

test "a missing file exits with 2" with scenarios {
  with_file("", () => {
    expect run_command("x")
      == CommandResult { exit_code: 2, stderr: "dstv-inspect: \"x\": no such file or folder\n" }
  })
}

test "a report that nobody got exits with 3" with scenarios {
  with_file("", () => {
    process = start_command("beam.nc1")
    process.close_output()
    expect process.wait_for_exit(1m) == 3
  })
}
