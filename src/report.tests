// Writes whole files from generated steps, and compares the report with what a plain model expects.
import ./faces { ShopRule }
import ./inspection { inspect }
import ./samples { beam }

// Coordinates are in steps of 50 mm, so that holes often touch an edge or a cut-out exactly.
type Column = Int where -1 <= it <= 9
type Radius = Int where 1 <= it <= 4  // in steps of 25 mm

type Step =
  | hole(face: Face, mark: Edge?, x: Column, y: Column, radius: Radius)
  | square_cut_out(face: Face, mark: Edge?, x: Column, y: Column, is_open: Bool)
  | numbering
  | comment

data Drilled { line: Int, face: Face, x: Int, y: Int, radius: Int }
data Square { face: Face, x: Int, y: Int }

type Model {
  rule: ShopRule,
  lines: List<Text> = [],
  holes: List<Drilled> = [],
  closed_squares: List<Square> = [],
  rows: List<(Face, Text)> = [],
  rejected: List<Int> = [],
  unchecked: List<Int> = [],
}

fn Model.write(edit self, text: Str) -> Int {
  @lines.push(text)
  25 + @lines.size
}

fn is_web(face: Face) -> Bool { face.letter is "v" | "h" }

// Writes a coordinate and one more number. A step with no mark has none on any of its lines.
fn Model.write_point(edit self, face: Face, mark: Edge?, x: Int, y: Int, last: Int) -> Int {
  letter = mark?.letter else ""
  line = @write("  {face.letter} {x}{letter} {y} {last}")
  @rows.push((face, "{line} {x}.00 {y}.00 {letter} {last}.00".words().list().join(" ")))

  right = if is_web(face) {
    @rule.web
  } else if face.letter == "o" {
    @rule.top_flange
  } else {
    @rule.bottom_flange
  }

  if mark is none { @unchecked.push(line) } else if mark != right { @rejected.push(line) }
  line
}

fn Model.apply(edit self, step: Step) {
  match step {
    :hole(face, mark, x, y, radius) => {
      _ = @write("BO")
      line = @write_point(face, mark, x * 50, y * 50, radius * 50)
      @holes.push(Drilled { line, face, x: x * 50, y: y * 50, radius: radius * 25 })
    }
    :square_cut_out(face, mark, x, y, is_open) => {
      _ = @write("IK")
      for (right, up) in [(0, 0), (100, 0), (100, 100), (0, 100)] {
        _ = @write_point(face, mark, x * 50 + right, y * 50 + up, 0)
      }

      if is_open {
        @rejected.push(25 + @lines.size)
      } else {
        _ = @write_point(face, mark, x * 50, y * 50, 0)
        @closed_squares.push(Square { face, x: x * 50, y: y * 50 })
      }
    }
    :numbering => {
      @unchecked.push(@write("SI"))
      _ = @write("  v 9999u 9999 0 10 B12")
    }
    :comment => { _ = @write("** BO") }
  }
}

fn Model.is_on_steel(self, hole: Drilled) -> Bool {
  (low, high) = if is_web(hole.face) { (24, 376) } else { (0, 300) }
  hole.x >= hole.radius
    and low + hole.radius <= hole.y <= high - hole.radius
    and not @closed_squares.any(square => {
      across = hole.x - hole.x.clamp(square.x, square.x + 100)
      up = hole.y - hole.y.clamp(square.y, square.y + 100)
      (square.face == hole.face or (is_web(square.face) and is_web(hole.face)))
        and across * across + up * up < hole.radius * hole.radius
    })
}

// The lines under the heading that starts with `title`, with single spaces.
fn lines_under(report: Str, title: Str) -> List<Text> {
  found = report.split_text("\n\n").first_where(part => part.starts_with(title)) else return []
  found.lines()[1..].map(line => line.words().list().join(" "))
}

fn named_lines(report: Str, title: Str) -> List<Int> {
  lines_under(report, title).map(line => {
    line.cut(':').0.trim_prefix("line ").to_int() else panic("every finding starts with its line")
  })
}

test "a report matches a plain model" (rule: ShopRule, steps: List<Step>) {
  var model = Model { rule }
  for step in steps { model.apply(step) }
  misplaced = model.holes.filter(hole => not model.is_on_steel(hole)).map(hole => hole.line)
  rejected = (model.rejected + misplaced).sorted()

  report = render(inspect(beam(model.lines.join("\n")), rule))
  expect named_lines(report, "Rejected") == rejected
  expect named_lines(report, "Unchecked") == model.unchecked
  expect report.contains("\nACCEPTED") == rejected.is_empty()
  for face in Face.all {
    listed = lines_under(report, "Face {face.letter}").filter(line => line[0].is_digit())
    expect listed.sorted() == model.rows.filter(row => row.0 == face).map(row => row.1).sorted()
  }
}

const every_kind_of_block = """
  BO
    v 450.00o 280.00s 24.00 5.00
      1512.00 144.00 24.00 0.00l 100.00 60.00 10.00
  AK
    v 0o 0 0 30 5
      2000 0
      2000 400
      200 400
      200 350 -50
      200 300t -50
      150 300
      0 300
      0 0
  IK
    o 900s 150 50
      900 250 50
      900 150
  SI
    v 200u 225 0 5 B12
  """

const shop_rule = ShopRule { web: :top, top_flange: :center, bottom_flange: :center }

test "a file that's cut short anywhere is rejected" {
  text = beam(every_kind_of_block).trim_end()
  expect inspect(text, shop_rule).is_accepted()
  for size in 0..text.size { expect not inspect(text[..size], shop_rule).is_accepted() }
}

test "a damaged file still gets a report, which names lines that it has" (
  changes: List<(u16, u8)>,
) {
  var bytes = copy beam(every_kind_of_block).bytes
  for (position, byte) in changes { bytes[Int(position) % bytes.size] = byte }
  text = Text.from_latin1(bytes)
  report = render(inspect(text, shop_rule))
  expect named_lines(report, "Rejected").all(line => 1 <= line <= text.lines().size)
}
