// These tests run the real main on a simulated machine. Those for the rules are in command/.
import server/scenarios { CommandResult, run_command, start_command }
import ./samples { beam, header_with, shop_options, unfolded }

pub fn with_file(contents: [u8], scene: fn()) {
  scenarios.run(main, autostart: false, files: [("beam.nc1", contents)], scene)
}

// `ending` is the report from one of its blank lines on.
pub fn expect_verdict(contents: Str, exit_code: Int, ending: Str, options: Str = "") {
  with_file(contents, () => {
    run = run_command("beam.nc1 {shop_options} {options}")
    expect run.stdout.last_bytes(ending.size + 3) == "\n\n{ending}\n"
    expect run.exit_code == exit_code
  })
}

const sound_example: [u8] = embed "../examples/sound.nc1"
const faulty_example: [u8] = embed "../examples/faulty.nc1"

test "the README's faulty beam is rejected as it shows, and its sound one is accepted"
    with scenarios {
  files = [("sound.nc1", sound_example), ("faulty.nc1", faulty_example)]
  scenarios.run(main, autostart: false, files: files, () => {
    sound = run_command("sound.nc1 {shop_options}")
    expect sound.exit_code == 0 and sound.stdout.ends_with("\nACCEPTED, with 1 item unchecked\n")

    faulty = run_command("faulty.nc1 {shop_options}")
    expect faulty.exit_code == 1 and faulty.stdout.contains("inner contour from line 48, OPEN")
    expect faulty.stdout.cut_text("\nRejected\n").1 == """
        line 29: the hole at x 50.00, y 330.00 is off the web: it reaches outside the outer contour from line 33
        line 32: marked as measured from the bottom edge (u), but the shop measures the bottom flange from its center line (s)
        line 51: the contour is open: it ends at x 900.00, y 155.00, but starts at x 900.00, y 150.00 on line 49

      REJECTED for 3 problems, with 1 item unchecked

      """
  })
}

test "the README's clearances reject two holes, and its waiver lets both off" with scenarios {
  command = "beam.nc1 {shop_options} --edge-distance 2.5 --root-gap 2 --spacing 2.5"
  findings = """
      line 28: the hole at x 50.00, y 150.00 is too near the beam's start: 50.00 mm, where it needs 55.00
      line 29: the hole at x 50.00, y 230.00 is too near the beam's start: 50.00 mm, where it needs 55.00

    """
  with_file(sound_example, () => {
    cramped = run_command(command)
    expect cramped.exit_code == 1
    expect cramped.stdout.cut_text("\nRejected\n").1
      == "{findings}\nREJECTED for 2 problems, with 1 item unchecked\n"

    waived = run_command("{command} --waive 28,29")
    expect waived.exit_code == 0
    expect waived.stdout.cut_text("\nWaived\n").1
      == "{findings}\nACCEPTED, with 2 problems waived and 1 item unchecked\n"
  })
}

test "Latin-1 is read, and control characters aren't passed on" with scenarios {
  contents =
    beam("", header_with(5, "Tr?ger\u{1b}[2J")).bytes.map(b => if b == '?' { 0xe4 } else { b })
  with_file(contents, () => {
    expect run_command("beam.nc1 {shop_options}").stdout.starts_with("Piece Träger\u{fffd}[2J\n")
  })
}

test "each of the rule's three options sets the edge for its own faces" with scenarios {
  with_file(beam(unfolded("BO | h 100o 200 22")), () => {
    run = run_command("beam.nc1 --web top --top-flange center --bottom-flange bottom")
    expect run.stdout.lines().filter(line => line.starts_with("Face ")) == [
      "Face v: web, to be marked from its top edge (o)",
      "Face o: top flange, to be marked from its center line (s)",
      "Face u: bottom flange, to be marked from its bottom edge (u)",
      "Face h: back of the web, to be marked from its top edge (o)",
    ]
  })
}

test "the shop's whole rule has to be given, once" with scenarios {
  with_file(beam(""), () => {
    run = run_command(
      each(
        "beam.nc1 --web top --top-flange center",
        "beam.nc1 --web left --top-flange center --bottom-flange bottom",
        "beam.nc1 {shop_options} --web bottom",
      )
    )
    expect run.exit_code == 2 and run.stdout == ""
  })
}

test "a missing file exits with 2" with scenarios {
  with_file("", () => {
    expect run_command("x {shop_options}")
      == CommandResult { exit_code: 2, stderr: "dstv-inspect: \"x\": no such file or folder\n" }
  })
}

test "a report that nobody got exits with 3" with scenarios {
  with_file("", () => {
    process = start_command("beam.nc1 {shop_options}")
    process.close_output()
    expect process.wait_for_exit(1m) == 3
  })
}
