// Words an inspection for the shop checker.
import printf
import ./findings { Gap, Reason }
import ./header { Header }
import ./inspection { Inspection }
import ./numbers { show }

pub fn render(inspection: Inspection) -> Text {
  var lines = List<Text>()
  if inspection.part.header is some(header) { lines += header_section(header) }
  lines += section(
    "Unchecked",
    inspection.unchecked.map(it => "line {it.line}: {gap_text(it.gap)}"),
  )
  lines += section(
    "Rejected",
    inspection.rejections.map(it => "line {it.line}: {reason_text(it.reason)}"),
  )
  lines.push(verdict(inspection))

  // The file's own text is in these lines, and mustn't be able to redraw the terminal.
  lines.map(line => printf.replace_control_chars(line) + "\n").join("")
}

fn section(title: Str, lines: [Text]) -> List<Text> {
  if lines.is_empty() { return [] }
  var all: List<Text> = [title]
  all += indented(lines)
  all.push("")
  all
}

fn indented(lines: [Text]) -> List<Text> { lines.map(line => "  {line}") }

fn header_section(header: Header) -> List<Text> {
  size = header.dimensions
  section("Piece {header.piece}", [
    "order {header.order}, drawing {header.drawing}, phase {header.phase}",
    "{header.profile} ({header.shape.title}), {header.grade}, quantity {header.quantity}",
    "{show(size.length)} mm long, {show(size.height)} high, "
      + "flanges {show(size.flange_width)} by {show(size.flange_thickness)}",
  ])
}

fn verdict(inspection: Inspection) -> Text {
  var text = "ACCEPTED"
  if not inspection.is_accepted() {
    text = "REJECTED for {inspection.rejections.size.with_noun("problem", "problems")}"
  }

  if not inspection.unchecked.is_empty() {
    text += ", with {inspection.unchecked.size.with_noun("item", "items")} unchecked"
  }

  text
}

fn reason_text(reason: Reason) -> Text {
  match reason {
    :malformed(why) => why
    :unsupported_shape(code) => "the profile code '{code}' isn't supported, only I and U are"
  }
}

fn gap_text(gap: Gap) -> Text {
  match gap {
    :block(code) => "the {code} block ({block_purpose(code)}) isn't supported"
  }
}

table block_purpose(code: Str) -> Str {
  "SI" => "numbering"
  "PU" => "powder marks"
  "KO" => "punch marks"
  "SC" => "saw cuts"
  "TO" => "tolerances"
  "UE" => "camber"
  "PR" => "profile description"
  "KA" => "bends"
  "IN" => "information"
  else => "unknown kind"
}
