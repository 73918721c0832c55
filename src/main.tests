// These tests run the real main on a simulated machine.
import server/scenarios { CommandResult, run_command, start_command }

fn with_file(contents: [u8], scene: fn()) {
  scenarios.run(main, autostart: false, files: [("beam.nc1", contents)], scene)
}

test "unsupported blocks are reported as unchecked, even in a rejected file" with scenarios {
  with_file("ST\nSI\nEN\nZ9\n", () => {
    expect run_command("beam.nc1") == CommandResult {
      exit_code: 1,
      stdout: """
        Unchecked
          line 2: the SI block (numbering) isn't supported
          line 4: the Z9 block (unknown kind) isn't supported

        Rejected
          line 4: this block comes after the EN that ends the part

        REJECTED for 1 problem, with 2 items unchecked

        """,
    }
  })
}

test "a missing file exits with 2" with scenarios {
  with_file("", () => {
    expect run_command("x")
      == CommandResult { exit_code: 2, stderr: "dstv-inspect: \"x\": no such file or folder\n" }
  })
}

test "a report that nobody got exits with 3" with scenarios {
  with_file("", () => {
    process = start_command("beam.nc1")
    process.close_output()
    expect process.wait_for_exit(1m) == 3
  })
}
