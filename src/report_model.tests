// A plain model of the whole report, for report.tests. It writes a file from generated steps, and
// works out what the report should say of it, without the code that it checks.
import ./clearances { Clearances }
import ./faces { Edge, Face, ShopRule }
import ./inspection { inspect }
import ./numbers { Hundredths }
import ./report { render }
import ./samples { beam, header_with_angles, last_line_of }
import ./shapes {
  AnyNotch, Drawing, Drill, Notch, Saws, Vertex, beam_length, first_beyond_beam, short_beam_fields,
}
import ./waivers { Waivers }

// Coordinates are in steps of 25 mm, so that holes often touch an edge or a contour exactly.
type Column = Int where -1 <= it <= 21
type Row = Int where -1 <= it <= 17

// What a line writes of its face and its mark. It inherits what it leaves out.
pub data Letters { face: Face?, mark: Edge? }

// A contour's first line names its face, and every other line is written in one way.
pub data Pen { face: Face, first_mark: Edge?, repeats_face: Bool, later_mark: Edge? }

pub type Quirk =
  | plain
  | left_open
  | beveled
  | notched(AnyNotch)
  | beveled_notch(AnyNotch)
  | garbled
  | two_points

pub type Step =
  | hole(letters: Letters, x: Column, y: Row, drill: Drill)
  | garbled_hole(Letters)
  | contour(pen: Pen, drawing: Drawing, quirk: Quirk)
  | new_hole_block
  | numbering
  | comment
  | blank_line

data Drilled { line: Int, face: Face, x: Int, y: Int, drill: Drill }
data Closed { line: Int, face: Face, drawing: Drawing, notch: Notch? }

// A hole that passes several edges may be rejected for any one of them.
data Finding { line: Int, texts: List<Text> }

// All that the report should say of the lines so far.
data Expected {
  hole_rows: List<(Face, Text)> = [],
  contour_rows: List<(Face, Text)> = [],
  rejected: List<Finding> = [],
  unchecked: List<Finding> = [],
}

type Model {
  rule: ShopRule,
  saws: Saws,
  lines: List<Text> = [],
  block: Text = "ST",
  face: Face? = none,
  has_mark: Bool = false,
  holes: List<Drilled> = [],
  closed: List<Closed> = [],
  expected: Expected = Expected {},
}

fn Model.line(self) -> Int { last_line_of(@lines) }

fn Model.open_block(edit self, code: Str) {
  @lines.push(code)
  (@block, @face, @has_mark) = (code, none, false)
}

fn Model.reject(edit self, text: Str) {
  @expected.rejected.push(Finding { line: @line(), texts: [text] })
}

fn Model.leave_unchecked(edit self, text: Str) {
  @expected.unchecked.push(Finding { line: @line(), texts: [text] })
}

fn is_web(face: Face) -> Bool { face.letter is "v" | "h" }

fn shares_plate(a: Face, b: Face) -> Bool { a == b or (is_web(a) and is_web(b)) }

table face_name(face: Face) -> Str {
  :web_front     => "web"
  :web_back      => "back of the web"
  :top_flange    => "top flange"
  :bottom_flange => "bottom flange"
}

table edge_name(edge: Edge) -> Str {
  :top    => "top edge (o)"
  :center => "center line (s)"
  :bottom => "bottom edge (u)"
}

fn Model.right_edge(self, face: Face) -> Edge {
  if is_web(face) { return @rule.web }
  if face.letter == "o" { @rule.top_flange } else { @rule.bottom_flange }
}

// Writes a line, and keeps what it hands on to the next.
fn Model.write(edit self, letters: Letters, x: Int, rest: Str) {
  @lines.push("  {letters.face?.letter else ""} {x}{letters.mark?.letter else ""} {rest}")
  if letters.face is not none and letters.face != @face {
    (@face, @has_mark) = (letters.face, false)
  }

  if letters.mark is not none { @has_mark = true }
}

// Judges the mark of the line just written, and returns how its row starts.
fn Model.read_position(edit self, face: Face, mark: Edge?, x: Int, y: Int) -> Text {
  if not @has_mark {
    @leave_unchecked("no mark says which edge this is measured from")
  }

  edge = mark else return "{@line()} {x}.00 {y}.00"
  right = @right_edge(face)
  if edge != right {
    @reject(
      "marked as measured from the {edge_name(edge)}, "
        + "but the shop measures the {face_name(face)} from its {edge_name(right)}"
    )
  }

  "{@line()} {x}.00 {y}.00 {edge.letter}"
}

const faceless = "expected the letter of a face: v, o, u or h"
const garbled_y = "y has to be a number with at most 6 decimals, not '1OO'"

fn Model.add_hole(edit self, letters: Letters, x: Int, y: Int, drill: Drill) {
  if @block != "BO" { @open_block("BO") }
  @write(letters, x, "{y}{drill.fields()}")
  face = @face else return @reject(faceless)

  var details = List<Text>()
  if drill.bit == :mark { details.push("mark only") }
  if drill.slot() is some((length, width, angle)) {
    details.push("slot {length}.00 by {width}.00 at {angle}.00 degrees")
  }

  row = "{@read_position(face, letters.mark, x, y)} {drill.bit.diameter}.00 {details.join(", ")}"
  @expected.hole_rows.push((face, row.trim_end()))
  @holes.push(Drilled { line: @line(), face, x, y, drill })
}

fn Pen.letters(self, index: Int) -> Letters {
  if index == 0 { return Letters { face: @face, mark: @first_mark } }
  Letters { face: if @repeats_face { @face } else { none }, mark: @later_mark }
}

// It gets one rejection, and none of its lines is listed or judged.
fn Model.add_unreadable_contour(edit self, pen: Pen, vertices: [Vertex], is_garbled: Bool) {
  if not is_garbled { @reject("a closed contour needs at least 3 points") }
  for index, it in if is_garbled { vertices } else { vertices[..2] } {
    is_spoiled = is_garbled and index == 2
    @write(pen.letters(index), it.x, if is_spoiled { "1OO" } else { "{it.y}" })
    if is_spoiled { @reject(garbled_y) }
  }
}

fn Model.add_notch(edit self, face: Face, letters: Letters, notch: Notch, has_bevel: Bool) {
  @write(letters, notch.x, "{notch.y}{notch.fields()}" + if has_bevel { " 30 5" } else { "" })
  row = "{@read_position(face, letters.mark, notch.x, notch.y)} {notch.radius}.00 notch"
  @expected.contour_rows.push((face, if has_bevel { "{row}, bevel" } else { row }))
  @leave_unchecked("the notch isn't compared with the contour's points")
  if has_bevel { @leave_unchecked("weld bevels aren't supported") }
}

fn Model.add_contour(edit self, pen: Pen, drawing: Drawing, quirk: Quirk) {
  @open_block(drawing.code())
  var vertices = drawing.vertices()
  if quirk is :garbled | :two_points {
    return @add_unreadable_contour(pen, vertices, quirk == :garbled)
  }

  if quirk == :left_open { _ = vertices.pop() }

  (start, first, last) = (@line(), vertices[0], vertices[vertices.size - 1])
  is_closed = first.x == last.x and first.y == last.y
  kind = if @block == "AK" { "outer" } else { "inner" }
  state = if is_closed { "closed" } else { "OPEN" }
  @expected.contour_rows.push((pen.face, "{kind} contour from line {start}, {state}"))

  notch: Notch? = if quirk is :notched(it) | :beveled_notch(it) { it.near_origin() } else { none }
  for index, it in vertices {
    letters = pen.letters(index)
    has_bevel = quirk == :beveled and index == 1
    @write(letters, it.x, "{it.y} {it.radius}" + if has_bevel { " 30 5" } else { "" })
    row = "{@read_position(pen.face, letters.mark, it.x, it.y)} {it.radius}.00"
    @expected.contour_rows.push((pen.face, if has_bevel { "{row} bevel" } else { row }))
    if has_bevel { @leave_unchecked("weld bevels aren't supported") }
    if is_closed and @block == "AK" and index == first_beyond_beam(vertices, is_web(pen.face)) {
      @reject("the point at x {it.x}.00, y {it.y}.00 is more than 1 mm outside the uncut beam")
    }

    if notch is some(cut) and index == 1 {
      @add_notch(pen.face, letters, cut, quirk is :beveled_notch(_))
    }
  }

  if is_closed {
    @closed.push(Closed { line: start, face: pen.face, drawing, notch })
  } else {
    @reject(
      "the contour is open: it ends at x {last.x}.00, y {last.y}.00, "
        + "but starts at x {first.x}.00, y {first.y}.00 on line {start + 1}"
    )
  }
}

fn Model.apply(edit self, step: Step) {
  match step {
    :hole(letters, x, y, drill) => @add_hole(letters, x * 25, y * 25, drill)
    :garbled_hole(letters) => {
      if @block != "BO" { @open_block("BO") }
      @write(letters, 100, "1OO 22")
      @reject(if @face is none { faceless } else { garbled_y })
    }
    :contour(pen, drawing, quirk) => @add_contour(pen, drawing, quirk)
    :new_hole_block => @open_block("BO")
    :numbering => {
      @open_block("SI")
      @leave_unchecked("the SI block (numbering) isn't supported")
      @lines.push("  v 9999u 9999 0 10 B12")
    }
    :comment => @lines.push("** BO")
    :blank_line => @lines.push("")
  }
}

fn Model.off_face(self, hole: Drilled) -> Finding? {
  var passed = hole.drill.passed_edges(hole.x, hole.y, is_web(hole.face))
  for it in @closed {
    if shares_plate(it.face, hole.face) and it.drawing.cuts_into(hole.drill, hole.x, hole.y) {
      what = if it.drawing.code() == "AK" {
        "outside the outer contour"
      } else {
        "into the cut-out"
      }

      passed.push("{what} from line {it.line}")
    }
  }

  if passed.is_empty() { return none }
  place = "the hole at x {hole.x}.00, y {hole.y}.00 is off the {face_name(hole.face)}"
  Finding { line: hole.line, texts: passed.map(edge => "{place}: it reaches {edge}") }
}

fn Model.has_outline(self, face: Face) -> Bool {
  @closed.any(it => shares_plate(it.face, face) and it.drawing.code() == "AK")
}

fn Model.lacks_flange(self, hole: Drilled) -> Finding? {
  if is_web(hole.face) or @has_outline(hole.face) { return none }

  lacking = @closed.filter(it => {
    is_web(it.face) and it.drawing.lacks_flange(hole.drill, hole.x, hole.face.letter == "o")
  })

  if lacking.is_empty() { return none }
  in_doubt(hole, "the web's outer contour from line {lacking[0].line} leaves the flange out there")
}

fn Model.near_angled_end(self, hole: Drilled) -> Finding? {
  (left, right) = hole.drill.extent(hole.x)
  ends = [("start", @saws.start, left), ("end", @saws.end, F64(beam_length) - right)]
  for (name, saw, distance) in ends {
    is_drawn = @has_outline(hole.face) or (@has_outline(:web_front) and saw.flanges == 0)
    if saw.may_reach(distance) and not is_drawn {
      return in_doubt(hole, "no contour draws the angled cut at the beam's {name}")
    }
  }

  none
}

fn Model.near_notch(self, hole: Drilled) -> Finding? {
  failed = try @closed.first_where(it => {
    it.notch is some(notch)
      and if shares_plate(it.face, hole.face) {
        it.drawing.notch_cuts_into(notch, hole.drill, hole.x, hole.y)
      } else {
        is_web(it.face)
          and not @has_outline(hole.face)
          and it.drawing.notch_takes_flange(notch, hole.drill, hole.x)
      }
  })

  in_doubt(hole, "the notches of the contour from line {failed.line} may cut it away")
}

// A notch's line is the third of its block.
fn Model.in_drilled_corner(self, hole: Drilled) -> Finding? {
  drilled = try @closed.first_where(it => {
    shares_plate(it.face, hole.face)
      and it.notch is some(notch)
      and notch.cuts_into(hole.drill, hole.x, hole.y)
  })

  face = if is_web(hole.face) { Face.web_front } else { hole.face }
  in_doubt(Drilled { ..hole, face }, "it reaches into the notch on line {drilled.line + 3}")
}

fn in_doubt(hole: Drilled, why: Str) -> Finding {
  place = "the hole at x {hole.x}.00, y {hole.y}.00"
  Finding { line: hole.line, texts: ["{place} may be off the {face_name(hole.face)}: {why}"] }
}

fn Model.off_or_in_doubt(self, hole: Drilled) -> Finding? {
  @off_face(hole)
    else @lacks_flange(hole)
    else @near_angled_end(hole)
    else @near_notch(hole)
    else @in_drilled_corner(hole)
}

// Clearances in steps of a quarter, so that many holes have just what they need.
pub type Quarters = Int where 0 <= it <= 24
pub data Wanted { edge: Quarters? = none, root: Quarters? = none, spacing: Quarters? = none }

pub fn Wanted.clearances(self) -> Clearances {
  Clearances {
    edge_distance: @edge.map(count => Hundredths.units(count * 25)),
    root_gap: @root.map(count => Hundredths.units(count * 25)),
    spacing: @spacing.map(count => Hundredths.units(count * 25)),
  }
}

fn hundredths(millimeters: F64) -> Hundredths {
  Hundredths.from_float(millimeters, :half_up) else panic("the shapes are small")
}

// The program keeps a slot's corners to 6 decimals, so a distance that's as near as that to a half
// may be rounded either way.
fn lacking(hole: Drilled, what: Str, distance: F64, need: F64) -> Finding? {
  if hundredths(distance) >= hundredths(need) { return none }
  start = "the hole at x {hole.x}.00, y {hole.y}.00 is too near {what}"
  texts = [-0.000002, 0.000002].map(error => {
    "{start}: {hundredths(distance + error)} mm, where it needs {hundredths(need)}"
  })

  Finding { line: hole.line, texts }
}

// In the order that settles a tie: the beam's start, end, bottom and top, and then the contours.
fn Model.edges_around(self, hole: Drilled) -> List<(Text, F64)> {
  (left, right, bottom, top) = hole.drill.bounds(hole.x, hole.y)
  var edges = List<(Text, F64)>()
  ends = [("start", @saws.start, left), ("end", @saws.end, F64(beam_length) - right)]
  for (name, saw, distance) in ends {
    is_drawn = @has_outline(hole.face) or (@has_outline(:web_front) and saw.flanges == 0)
    if is_drawn or (saw.web == 0 and saw.flanges == 0) {
      edges.push(("the beam's {name}", distance))
    } else {
      edges.push(("the angled cut at the beam's {name}", distance - saw.stretch()))
    }
  }

  edges.push(("the bottom edge", bottom))
  edges.push(("the top edge", if is_web(hole.face) { 400 - top } else { 300 - top }))
  for it in @closed {
    what = if it.drawing.code() == "AK" { "outer contour" } else { "cut-out" }
    name = "the {what} from line {it.line}"
    if shares_plate(it.face, hole.face) {
      edges.push((name, it.drawing.distance_to(hole.drill, hole.x, hole.y, it.notch)))
      if it.notch is some(notch) and notch.distance_to(hole.drill, hole.x, hole.y) is some(to) {
        edges.push((name, to))
      }
    } else if is_web(it.face) and not @has_outline(hole.face) {
      for x in it.drawing.flange_ends(it.notch) { edges.push((name, max(left - x, x - right))) }
    }
  }

  edges
}

fn Model.near_edge(self, hole: Drilled, factor: F64) -> Finding? {
  (name, distance) = try @edges_around(hole).min_by(edge => hundredths(edge.1))
  lacking(hole, name, distance, factor * F64(hole.drill.bit.diameter))
}

fn near_root(hole: Drilled, gap: F64) -> Finding? {
  (_, _, bottom, top) = hole.drill.bounds(hole.x, hole.y)
  distance = if is_web(hole.face) {
    min(bottom - 51, 349 - top)
  } else {
    max(116.25 - top, bottom - 183.75)
  }

  lacking(hole, "the root", max(distance, 0), F64(hole.drill.bit.diameter) / 2 + gap)
}

fn near_others(hole: Drilled, earlier: [Drilled], factor: F64) -> List<Finding?> {
  earlier.filter(other => shares_plate(other.face, hole.face)).map(other => {
    distance = hole.drill.distance_to(hole.x, hole.y, other.drill, other.x, other.y)
    need = factor * F64(max(hole.drill.bit.diameter, other.drill.bit.diameter))
    lacking(hole, "the hole on line {other.line}", distance, need)
  })
}

fn Model.cramped(self, wanted: Wanted) -> List<Finding> {
  holes = @holes.filter(hole => hole.drill.bit != :mark and @off_or_in_doubt(hole) is none)
  var found = List<Finding?>()
  for index, hole in holes {
    if wanted.edge is some(count) { found.push(@near_edge(hole, F64(count) / 4)) }
    if wanted.root is some(count) { found.push(near_root(hole, F64(count) / 4)) }
    if wanted.spacing is some(count) { found += near_others(hole, holes[..index], F64(count) / 4) }
  }

  found.filter_map(it => it)
}

// The lines under the heading that starts with `title`, with single spaces.
pub fn lines_under(report: Str, title: Str) -> List<Text> {
  found = report.split_text("\n\n").first_where(part => part.starts_with(title)) else return []
  found.lines()[1..].map(line => line.words().list().join(" "))
}

pub fn named_lines(report: Str, title: Str) -> List<Int> {
  lines_under(report, title).map(line => {
    line.cut(':').0.trim_prefix("line ").to_int() else panic("every finding starts with its line")
  })
}

fn expect_findings(report: Str, title: Str, findings: [Finding]) {
  expect named_lines(report, title) == findings.map(it => it.line).sorted()
  printed = lines_under(report, title)
  for it in findings {
    expect it.texts.any(text => printed.has("line {it.line}: {text}"))
  }
}

// `faults` are the rejections that aren't for a clearance.
fn waiver_findings(waived: [Int], faults: [Finding], cramped: [Finding]) -> List<Finding> {
  var found = List<Finding>()
  for line in Set.of(waived) {
    lifted = cramped.filter(it => it.line == line)
    found += lifted
    if faults.any(it => it.line == line) {
      found.push(Finding { line, texts: ["only a lack of clearance can be waived"] })
    } else if lifted.is_empty() {
      found.push(Finding { line, texts: ["nothing to waive"] })
    }
  }

  found
}

fn expected_verdict(rejected: Int, waived: Int, unchecked: Int) -> Text {
  problems = if rejected == 1 { "1 problem" } else { "{rejected.with_commas()} problems" }
  start = if rejected == 0 { "ACCEPTED" } else { "REJECTED for {problems}" }
  lifted = if waived == 1 { "1 problem waived" } else { "{waived.with_commas()} problems waived" }
  left = if unchecked == 1 {
    "1 item unchecked"
  } else {
    "{unchecked.with_commas()} items unchecked"
  }

  match (waived, unchecked) {
    (0, 0) => start
    (_, 0) => "{start}, with {lifted}"
    (0, _) => "{start}, with {left}"
    else => "{start}, with {lifted} and {left}"
  }
}

pub fn expect_report_of(
  rule: ShopRule,
  saws: Saws,
  steps: [Step],
  wanted: Wanted = Wanted {},
  waived: [Int] = [],
) {
  var model = Model { rule, saws }
  for index, angle in saws.angles() {
    text = "holes aren't compared with this angled end cut, unless a contour draws it"
    if angle != 0 {
      model.expected.unchecked.push(Finding { line: 18 + index, texts: [text] })
    }
  }

  for step in steps { model.apply(step) }
  expected = model.expected
  faults = expected.rejected + model.holes.filter_map(hole => model.off_or_in_doubt(hole))
  cramped = model.cramped(wanted)
  rejected = faults + cramped.filter(it => not waived.has(it.line))

  angles = saws.angles().map(angle => "{angle}").join(" ")
  fields = header_with_angles(angles, short_beam_fields)
  text = beam(model.lines.join("\n"), fields)
  report = render(inspect(text, rule, wanted.clearances(), Waivers { lines: Set.of(waived) }))
  expect_findings(report, "Rejected", rejected)
  expect_findings(report, "Waived", waiver_findings(waived, faults, cramped))
  expect_findings(report, "Unchecked", expected.unchecked)
  expect report.contains("\nACCEPTED") == rejected.is_empty()

  lifted = cramped.count(it => waived.has(it.line))
  expect report.ends_with("\n{expected_verdict(rejected.size, lifted, expected.unchecked.size)}\n")
  for face in Face.all {
    title = "Face {face.letter}: {face_name(face)}, to be marked from its {edge_name(model.right_edge(face))}"
    listed =
      lines_under(report, title).filter(line => line[0].is_digit() or line.contains(" from "))
    rows = (expected.hole_rows + expected.contour_rows).filter(row => row.0 == face)
    expect listed == rows.map(row => row.1)
  }
}
