// Words an inspection for the shop checker.
import printf
import unicode
import ./clearances { Clearances }
import ./contours { Contour, Node }
import ./faces { Edge, Face, Position }
import ./findings { Boundary, Doubt, Gap, Obstacle, Reason }
import ./header { Header }
import ./holes { Hole }
import ./inspection { Inspection }
import ./numbers { show }

pub fn render(inspection: Inspection) -> Text {
  // The file's own text is in these lines, and mustn't be able to redraw the terminal.
  report_lines(inspection).map(line => printf.replace_control_chars(line) + "\n").join("")
}

fn report_lines(inspection: Inspection) -> List<Text> {
  // Every finding, waived or not, has a line in the report, which starts with its line in the file.
  claim every it in inspection.rejections {
    result.has("  line {it.line}: {reason_text(it.reason)}")
  }

  claim every it in inspection.unchecked { result.has("  line {it.line}: {gap_text(it.gap)}") }

  claim result.last() is some(last)
    and last.starts_with(if inspection.is_accepted() { "ACCEPTED" } else { "REJECTED" })

  var lines = List<Text>()
  if inspection.part.header is some(header) { lines += header_section(header) }
  lines += clearances_section(inspection.clearances)
  for face in Face.all { lines += face_section(inspection, face) }
  lines += unchecked_section(inspection)
  lines += waived_section(inspection)
  lines += rejected_section(inspection)
  lines.push(verdict(inspection))
  lines
}

fn unchecked_section(inspection: Inspection) -> List<Text> {
  claim every it in inspection.unchecked { result.has("  line {it.line}: {gap_text(it.gap)}") }

  section("Unchecked", inspection.unchecked.map(it => "line {it.line}: {gap_text(it.gap)}"))
}

fn waived_section(inspection: Inspection) -> List<Text> {
  claim every it in inspection.waived() { result.has("  line {it.line}: {reason_text(it.reason)}") }

  section("Waived", waiver_notes(inspection).map(it => "line {it.line}: {it.text}"))
}

fn rejected_section(inspection: Inspection) -> List<Text> {
  claim every it in inspection.standing() {
    result.has("  line {it.line}: {reason_text(it.reason)}")
  }

  section("Rejected", inspection.standing().map(it => "line {it.line}: {reason_text(it.reason)}"))
}

fn section(title: Str, lines: [Text]) -> List<Text> {
  if lines.is_empty() { return [] }
  var all: List<Text> = [title]
  all += indented(lines)
  all.push("")
  all
}

fn indented(lines: [Text]) -> List<Text> { lines.map(line => "  {line}") }

fn header_section(header: Header) -> List<Text> {
  size = header.dimensions
  facts: List<Text> = [
    "order {header.order}, drawing {header.drawing}, phase {header.phase}",
    "{header.profile} ({header.shape.title}), {header.grade}, quantity {header.quantity}",
    "{show(size.length)} mm long, {show(size.height)} high, "
      + "flanges {show(size.flange_width)} by {show(size.flange_thickness)}",
  ]
  section("Piece {header.piece}", facts + header.remarks.map(text => "remark: {text}"))
}

fn clearances_section(given: Clearances) -> List<Text> {
  var lines = List<Text>()
  if given.edge_distance is some(factor) { lines.push("edge distance {factor} diameters") }
  if given.root_gap is some(gap) { lines.push("root gap {gap} mm") }
  if given.spacing is some(factor) { lines.push("spacing {factor} diameters") }
  section("Clearances", lines)
}

fn face_section(inspection: Inspection, face: Face) -> List<Text> {
  var lines = hole_table(inspection.part.holes.filter(hole => hole.at.face == face))
  for contour in inspection.part.contours {
    if contour.face == face { lines += contour_table(contour) }
  }

  if lines.is_empty() {
    if face == :web_back { return [] }  // Few files use it.
    lines.push("no holes or contours")
  }

  edge = edge_text(inspection.rule.edge(face))
  section("Face {face.letter}: {face.title}, to be marked from its {edge}", lines)
}

fn hole_table(holes: [Hole]) -> List<Text> {
  if holes.is_empty() { return [] }
  rows = holes.map(hole => position_cells(hole.at) + [show(hole.diameter), hole_details(hole)])
  titled_table("holes", ["line", "x", "y", "mark", "diameter", ""], rows)
}

fn contour_table(contour: Contour) -> List<Text> {
  rows = contour.nodes.map(it => position_cells(it.at) + [show(it.radius), node_details(it)])
  state = if contour.is_closed() { "closed" } else { "OPEN" }
  titled_table(
    "{contour.kind.title} from line {contour.line}, {state}",
    ["line", "x", "y", "mark", "radius", ""],
    rows,
  )
}

fn position_cells(at: Position) -> List<Text> {
  mark = if at.mark is :written(edge) { edge.letter } else { "" }
  ["{at.line}", show(at.x), show(at.y), mark]
}

fn hole_details(hole: Hole) -> Text {
  var details = List<Text>()
  if hole.kind != :plain { details.push(hole.kind.title) }
  if hole.depth != 0 { details.push("{show(hole.depth)} deep") }
  if hole.slot is some(slot) {
    details.push("slot {show(slot.length)} by {show(slot.width)} at {show(slot.angle)} degrees")
  }

  details.join(", ")
}

fn node_details(node: Node) -> Text {
  match (node.is_notch(), node.has_bevel) {
    (true, true) => "notch, bevel"
    (true, false) => "notch"
    (false, true) => "bevel"
    (false, false) => ""
  }
}

// The last column holds words, and the others hold numbers.
fn titled_table(title: Str, headings: List<Text>, rows: List<List<Text>>) -> List<Text> {
  alignments = List.filled(headings.size - 1, unicode.Align.right)
  var lines: List<Text> = [title]
  for line in unicode.format_table([headings] + rows, alignments).lines() {
    lines.push("  {line.trim_end()}")
  }

  lines
}

data Note { line: Int, text: Text }

// What came of each line that was given. The sort is stable, so one line's notes stay in this
// order.
fn waiver_notes(inspection: Inspection) -> List<Note> {
  claim every it in inspection.waived() {
    any note in result { note.line == it.line and note.text == reason_text(it.reason) }
  }

  with_rejection = Set.of(inspection.rejections.map(it => it.line))
  still_rejected = Set.of(inspection.standing().map(it => it.line))
  lifted = inspection.waived().map(it => Note { line: it.line, text: reason_text(it.reason) })
  others = inspection.waivers.lines.filter_map(line => {
    if not with_rejection.has(line) { return Note { line, text: "nothing to waive" } }
    if not still_rejected.has(line) { return none }
    Note { line, text: "only a lack of clearance can be waived" }
  })

  (lifted + others).sorted_by(it => it.line)
}

fn verdict(inspection: Inspection) -> Text {
  var text = "ACCEPTED"
  if not inspection.is_accepted() {
    text = "REJECTED for {inspection.standing().size.with_noun("problem", "problems")}"
  }

  (waived, unchecked) = (inspection.waived().size, inspection.unchecked.size)
  var counts = List<Text>()
  if waived > 0 {
    counts.push("{waived.with_noun("problem", "problems")} waived")
  }

  if unchecked > 0 {
    counts.push("{unchecked.with_noun("item", "items")} unchecked")
  }

  if not counts.is_empty() { text += ", with {counts.join(" and ")}" }
  text
}

fn reason_text(reason: Reason) -> Text {
  match reason {
    :malformed(why) => why
    :unsupported_shape(code) => "the profile code '{code}' isn't supported, only I and U are"
    :open_contour(first, last) => "the contour is open: it ends at {place(last)}, "
      + "but starts at {place(first)} on line {first.line}"
    :meets_itself(line) =>
      "the contour meets itself: the side from here crosses or touches the side from line {line}"
    :beyond_beam(at) => "the point at {place(at)} is more than 1 mm outside the uncut beam"
    :wrong_edge(face, marked, expected) => "marked as measured from the {edge_text(marked)}, "
      + "but the shop measures the {face.title} from its {edge_text(expected)}"
    :off_face(at, crossed) =>
      "the hole at {place(at)} is off the {at.face.title}: " + "it reaches {boundary_text(crossed)}"
    :maybe_off_face(at, doubt) =>
      "the hole at {place(at)} may be off the {doubted_title(at.face, doubt)}: {doubt_text(doubt)}"
    :too_near(at, it) => "the hole at {place(at)} is too near {obstacle_text(it.obstacle)}: "
      + "{it.distance} mm, where it needs {it.need}"
  }
}

fn obstacle_text(obstacle: Obstacle) -> Text {
  match obstacle {
    :beam_end(which) => "the beam's {which.name}"
    :angled_cut(which) => "the angled cut at the beam's {which.name}"
    :bottom_edge => "the bottom edge"
    :top_edge => "the top edge"
    :outer_contour(line) => "the outer contour from line {line}"
    :inner_contour(line) => "the cut-out from line {line}"
    :root => "the root"
    :hole(line) => "the hole on line {line}"
  }
}

// A drilled corner's rejection names the web, from whichever side its hole is drilled.
fn doubted_title(face: Face, doubt: Doubt) -> Str {
  if doubt is :drilled_corner(_) and face == :web_back { Face.web_front.title } else { face.title }
}

fn doubt_text(doubt: Doubt) -> Text {
  match doubt {
    :missing_flange(line) => "the web's outer contour from line {line} leaves the flange out there"
    :angled_cut(which) => "no contour draws the angled cut at the beam's {which.name}"
    :notches(line) => "the notches of the contour from line {line} may cut it away"
    :drilled_corner(line) => "it reaches into the notch on line {line}"
  }
}

fn boundary_text(boundary: Boundary) -> Text {
  match boundary {
    :start => "past the beam's start at x 0.00"
    :end(x) => "past the beam's end at x {show(x)}"
    :bottom_edge => "past the bottom edge at y 0.00"
    :top_edge(y) => "past the top edge at y {show(y)}"
    :bottom_flange(y) => "below y {show(y)}, where the bottom flange begins"
    :top_flange(y) => "above y {show(y)}, where the top flange begins"
    :outer_contour(line) => "outside the outer contour from line {line}"
    :inner_contour(line) => "into the cut-out from line {line}"
  }
}

fn edge_text(edge: Edge) -> Text { "{edge.title} ({edge.letter})" }

fn place(at: Position) -> Text { "x {show(at.x)}, y {show(at.y)}" }

fn gap_text(gap: Gap) -> Text {
  match gap {
    :block(code) => "the {code} block ({block_purpose(code)}) isn't supported"
    :no_mark => "no mark says which edge this is measured from"
    :skewed_cut => "holes aren't compared with this angled end cut, unless a contour draws it"
    :holes_without_header => "without a usable header, no hole is compared with its face"
    :bevel => "weld bevels aren't supported"
    :notch => "the notch isn't compared with the contour's points"
  }
}

table block_purpose(code: Str) -> Str {
  "SI" => "numbering"
  "PU" => "powder marks"
  "KO" => "punch marks"
  "SC" => "saw cuts"
  "TO" => "tolerances"
  "UE" => "camber"
  "PR" => "profile description"
  "KA" => "bends"
  "IN" => "information"
  else => "unknown kind"
}
