// Tests of whole reports. Most are on generated files, and compare with report_model.tests.
import ./faces { ShopRule }
import ./inspection { inspect }
import ./report_model {
  Letters, Pen, Quarters, Step, Wanted, expect_report_of, lines_under, named_lines,
}
import ./samples { beam, header_lines, header_with, shop_rule }
import ./shapes { AnyNotch, Drawing, Drill, Saws, Sweep }
import ./waivers { Waivers }

test "a report matches a plain model" (rule: ShopRule, steps: List<Step>, saws: Saws?) {
  expect_report_of(rule, saws else Saws {}, steps)
}

fn contour_step(pen: Pen, drawing: Drawing, notch: AnyNotch?) -> Step {
  :contour(pen, drawing, if notch is some(it) { :notched(it) } else { :plain })
}

// Generated steps seldom put a hole near a contour of its own plate, and even less often near two.
test "a report matches the model with holes on every face, between two contours" (
  rule: ShopRule,
  before: (Pen, Drawing, AnyNotch?),
  after: (Pen, Drawing, AnyNotch?),
  drill: Drill,
  saws: Saws?,
) {
  var steps: List<Step> = [contour_step(before.0, before.1, before.2)]
  for face in Face.all {
    for x in 2..=18 by 4 {
      for y in 2..=14 by 4 { steps.push(:hole(Letters { face, mark: none }, x, y, drill)) }
    }
  }

  steps.push(contour_step(after.0, after.1, after.2))
  expect_report_of(rule, saws else Saws {}, steps)
}

test "a report matches the model with clearances" (
  rule: ShopRule,
  steps: List<Step>,
  saws: Saws?,
  wanted: Wanted,
) {
  expect_report_of(rule, saws else Saws {}, steps, wanted)
}

// Few generated holes are on the steel, so these are mostly for a bolt, and all over each face.
test "a report matches the model with all clearances, for holes on every face near two contours" (
  contours: [(Pen, Drawing, AnyNotch?); 2],
  sweeps: [Sweep?; 2],
  saws: Saws?,
  quarters: [Quarters; 3],
) {
  drills = [Drill { bit: :bolt, sweep: sweeps[0] }, Drill { bit: :pipe, sweep: sweeps[1] }]
  var steps = List<Step>()
  for index, (pen, drawing, notch) in contours {
    for face in Face.all {
      for x in 2 + index..=18 by 3 + index {
        for y in 2..=14 by 3 + index {
          steps.push(:hole(Letters { face, mark: none }, x, y, drills[index]))
        }
      }
    }

    steps.push(contour_step(pen, drawing, notch))
  }

  wanted = Wanted { edge: quarters[0], root: quarters[1], spacing: quarters[2] }
  expect_report_of(shop_rule, saws else Saws {}, steps, wanted)
}

// From the header's last lines to past the end of most generated files.
type WaivedLine = Int where 24 <= it <= 50

// Bolts that are 25 or 50 mm apart, and as near to the beam's start, lack many of the clearances.
type Near = Int where 1 <= it <= 4

test "a report matches the model with some lines waived, or all of them" (
  bolts: List<(Letters, Near, Near)>,
  others: List<Step>,
  wanted: Wanted,
  chosen: List<WaivedLine>?,
) {
  drill = Drill { bit: :bolt, sweep: none }
  steps = bolts.map(((letters, x, y)) => Step.hole(letters, x, y + 1, drill)) + others
  waived: List<Int> = if chosen is some(lines) {
    lines.map(line => Int(line))
  } else {
    List.filled_by(200, index => index + 1)
  }

  expect_report_of(shop_rule, Saws {}, steps, wanted, waived)
}

const every_kind_of_block = """
  BO
    v 450.00o 280.00s 24.00 5.00
      1512.00 144.00 24.00 0.00l 100.00 60.00 10.00
  AK
    v 0o 0 0 30 5
      2000 0
      2000 400
      200 400
      200 350 -50
      200 300t -50
      150 300
      0 300
      0 0
  IK
    o 900s 150 50
      900 250 50
      900 150
  SI
    v 200u 225 0 5 B12
  """

test "a shallow hole isn't listed as a through one, and an angled end cut is named" {
  report = render(inspect(beam("BO\n  v 100o 100 22 0.005", header_with(18, "15")), shop_rule))
  expect lines_under(report, "Face v").has("27 100.00 100.00 o 22.00 0.005 deep")
  expect lines_under(report, "Unchecked")
    == ["line 18: holes aren't compared with this angled end cut, unless a contour draws it"]
}

test "the verdict writes each of its counts with commas" {
  text = beam("BO" + "\n  v 30 200 22".repeat(2000))
  waivers = Waivers { lines: Set.of(List.filled_by(1000, index => header_lines + 2 + index)) }
  expect render(inspect(text, shop_rule, Clearances { edge_distance: 2 }, waivers)).lines().last()
    == "REJECTED for 1,000 problems, with 1,000 problems waived and 2,000 items unchecked"
}

test "a file that's cut short anywhere is rejected" {
  text = beam(every_kind_of_block).trim_end()
  expect inspect(text, shop_rule).is_accepted()
  for size in 0..text.size { expect not inspect(text[..size], shop_rule).is_accepted() }
}

test "a damaged file still gets a report, which names lines that it has" (
  changes: List<(u16, u8)>,
) {
  var bytes = copy beam(every_kind_of_block).bytes
  for (position, byte) in changes { bytes[Int(position) % bytes.size] = byte }
  text = Text.from_latin1(bytes)
  report = render(inspect(text, shop_rule))
  expect named_lines(report, "Rejected").all(line => 1 <= line <= text.lines().size)
}

// The report without its verdict, the headings that come and go, and what it says of this line.
fn apart_from(line: Int, report: Str) -> List<Text> {
  sections = report.split_text("\n\n")
  sections[..sections.size - 1].flat_map(section => {
    lines = section.lines()
    lines[1..].filter(it => not it.starts_with("  line {line}: ")).map(it => "{lines[0]}:{it}")
  })
}

test "waiving one more line changes nothing that's reported for another" (
  before: List<WaivedLine>,
  line: WaivedLine,
  wanted: Wanted,
) {
  bolts = "BO\n  v 30o 150 22\n  60 150 22\n  90u 150 22\n  5o 150 22\n  o 20s 110 22\n  60 90"
  text = beam("{bolts}\n{every_kind_of_block}")
  var waivers = Waivers { lines: Set.of(before.map(it => Int(it))) }
  without = render(inspect(text, shop_rule, wanted.clearances(), waivers))
  waivers.lines.add(line)
  expect apart_from(line, render(inspect(text, shop_rule, wanted.clearances(), waivers)))
    == apart_from(line, without)
}
