// Files for the tests. The beam is 2000 long and 400 high, and its flanges are 300 by 24.
import ./faces { ShopRule }
import ./numbers { Exact }

// Every test has this rule, unless it's about another. So the right mark is o on the web (faces v
// and h), and s on the flanges (faces o and u).
pub const shop_rule = ShopRule { web: :top, top_flange: :center, bottom_flange: :center }
pub const shop_options = "--web top --top-flange center --bottom-flange center"

// How a hole's or a contour's line starts, with the right mark for its face.
pub fn placed(face: Str, x: Int, y: Int) -> Text {
  "  {face} {x}{if face is "v" | "h" { "o" } else { "s" }} {y}"
}

pub const header_fields: List<Text> = [
  "1042", "D7", "1", "B12", "S355", "2", "HEB400", "I",
  "2000.00", "400.00", "300.00", "24.00", "13.50", "27.00", "155.000", "1.930",
  "0.000", "0.000", "0.000", "0.000", "", "", "", "",
]

// The ST and the header's 24 fields come first, so `blocks` starts on line 26.
pub fn beam(blocks: Str, fields: [Text] = header_fields) -> Text {
  "ST\n" + fields.map(field => "  {field}\n").join("") + "{blocks}\nEN\n"
}

pub const header_lines = 1 + header_fields.size

// Where the last of these lines is in the file, if they follow the header.
pub fn last_line_of(lines: [Text]) -> Int { header_lines + lines.size }

// Blocks that are written on one line, with " | " between their lines.
pub fn unfolded(blocks: Str) -> Text {
  blocks.split_text(" | ")
    .map(line => if line.size == 2 { "{line}" } else { "  {line}" })
    .join("\n")
}

// The header's fields, with another text on one line of the file.
pub fn header_with(line: Int, text: Str) -> List<Text> {
  var fields = copy header_fields
  fields[line - 2] = text
  fields
}

// A UPN200, whose flanges are 75 by 11.5. Its web is 8.5 thick, and its root radius is 11.5.
pub const channel_fields: List<Text> = header_fields[..6]
  + "UPN200 U 2000 200 75 11.5 8.5 11.5".words().map(field => Text(field))
  + header_fields[14..]

// The header's fields, with the angles of the web's start and end, and then the flanges', on lines
// 18 to 21.
pub fn header_with_angles(angles: Str, fields: [Text] = header_fields) -> List<Text> {
  fields[..16] + angles.words().map(angle => Text(angle)) + fields[20..]
}

// The web is coped at both ends, but only the corner at its start is drilled.
pub fn drilled_cope(radius: Str) -> Text {
  "AK | v 0o 0 | 2000 0 | 2000 300 | 1800 300 | 1800 300t 30 | 1800 300 | 1800 400"
    + " | 200 400 | 200 300 | 200 300w {radius} | 200 300 | 0 300 | 0 0"
}

// How far a generated test moves its shapes, since floating point errs differently at each place.
type Thousandths = Int where 0 <= it <= 1_000_000
pub data Shift { thousandths: Thousandths }

pub fn Shift.millimeters(self) -> Exact { Exact.units(@thousandths * 1000) }
