// Reads the ST block, which has one field on each line.
import ./blocks { Block, Line }
import ./faces { End, Plate }
import ./fields { starts_with_position }
import ./findings { Rejection, malformed }
import ./numbers { Exact, Number, Positive }
import ./shortfalls { has_root }
import ./soundness { is_unreadable }

// Both shapes have one web, with a flange above it and one below.
pub table Shape | code: Str | title: Str {
  i_section     | "I"       | "I section"
  channel       | "U"       | "channel"
}

pub data Dimensions {
  length: Positive,
  height: Positive,
  flange_width: Positive,
  flange_thickness: Positive,
}

// The y of a plate's top edge on the uncut beam. The web's is that of the whole beam.
pub fn Dimensions.top_of(self, plate: Plate) -> Positive {
  if plate == :web { @height } else { @flange_width }
}

// The angles of one end, in degrees from square. We don't know which way a sign leans.
pub data EndCut { web: Number, flanges: Number }

// How far along the beam the cut may reach from its end, or none if it may take the whole beam.
pub fn EndCut.stretch(self, size: Dimensions) -> Number? {
  claim if @web.abs() >= 90 or @flanges.abs() >= 90 { result is none }

  if @web.abs() >= 90 or @flanges.abs() >= 90 { return none }
  stretch = F64(size.height) * slope(@web) + F64(size.flange_width) * slope(@flanges)

  // One that's too long to be a Number is longer than any beam.
  Number.of(try Exact.from_float(stretch, :half_even))
}

fn slope(degrees: Number) -> F64 { F64(degrees).abs().to_radians().tan() }

pub data Header {
  order: Text,
  drawing: Text,
  phase: Text,
  piece: Text,
  grade: Text,
  quantity: Int,
  profile: Text,
  shape: Shape,
  dimensions: Dimensions,
  // Only the root gap needs these two, so without it they may be any number.
  web_thickness: Number,
  root_radius: Number,
  start_cut: EndCut,
  end_cut: EndCut,
  // The lines that give an end an angle other than 0.
  skewed_cut_lines: List<Int>,
  // The free text at the end, without its blank lines.
  remarks: List<Text>,
}

pub fn Header.cut_at(self, end: End) -> EndCut {
  if end == :start { @start_cut } else { @end_cut }
}

const required_fields = 20
const free_text_fields = 4

// Fails with the first fault, since a missing line would shift every field after it.
pub fn parse(block: Block, needs_root: Bool) -> Header fails Rejection {
  claim if fails rejection { is_unreadable(rejection) }
  claim if succeeds and needs_root { has_root(result) }

  fields = block.body
  if fields.size < required_fields {
    fail malformed(block.line, "the header has only {fields.size} of its {required_fields} fields")
  }

  quantity = fields[5].text.parse_digits(10)
    else fail malformed(fields[5].number, "the quantity has to be a whole number")
  shape = Shape.all.first_where(shape => shape.code == fields[7].text)
    else fail Rejection { line: fields[7].number, reason: :unsupported_shape(fields[7].text) }
  dimensions = parse_dimensions(fields[8], fields[9], fields[10], fields[11])

  web_thickness = number(fields[12], "the web thickness")
  if needs_root and web_thickness <= 0 {
    fail malformed(fields[12].number, "the web thickness has to be above 0")
  }

  root_radius = number(fields[13], "the root radius")
  if needs_root and root_radius < 0 {
    fail malformed(fields[13].number, "the root radius can't be negative")
  }

  // No check needs these, but text in their place means that the fields are out of step.
  for index, name in ["the weight", "the painted area"] { _ = number(fields[14 + index], name) }

  var angles = List<Number>(), skewed_cut_lines = List<Int>()
  for cut in fields[16..required_fields] {
    angle = number(cut, "the end cut's angle")
    angles.push(angle)
    if angle != 0 { skewed_cut_lines.push(cut.number) }
  }

  // A line too many pushes the last angle into the free text, and shifts the fields before it.
  if fields.size != required_fields + free_text_fields
      and fields.get(required_fields) is some(next)
      and is_number(next) {
    fail malformed(
      next.number,
      "this number follows the header's {required_fields} fields, so they may be out of step",
    )
  }

  for index, field in fields {
    if index >= required_fields + free_text_fields and not field.text.is_empty() {
      fail malformed(field.number, "the header has already ended, so a block code is missing")
    }

    // Otherwise holes that lost their BO would pass for free text, and go unchecked.
    if index >= required_fields and starts_with_position(field) {
      fail malformed(field.number, "this coordinate is in the header, so a block code is missing")
    }
  }

  Header {
    order: fields[0].text,
    drawing: fields[1].text,
    phase: fields[2].text,
    piece: fields[3].text,
    grade: fields[4].text,
    quantity,
    profile: fields[6].text,
    shape,
    dimensions,
    web_thickness,
    root_radius,
    start_cut: EndCut { web: angles[0], flanges: angles[2] },
    end_cut: EndCut { web: angles[1], flanges: angles[3] },
    skewed_cut_lines,
    remarks: fields[required_fields..].map(field => field.text).filter(text => not text.is_empty()),
  }
}

fn parse_dimensions(length: Line, height: Line, width: Line, thickness: Line) -> Dimensions {
  // A saw length may follow the finished length, after a comma.
  (finished, sawn) = length.text.cut(',')
  if sawn is some(text) {
    _ = number(Line { ..length, text: text.trim() }, "the saw length")
  }

  dimensions = Dimensions {
    length: positive(Line { ..length, text: finished.trim() }, "the length"),
    height: positive(height, "the height"),
    flange_width: positive(width, "the flange width"),
    flange_thickness: positive(thickness, "the flange thickness"),
  }

  if dimensions.flange_thickness * 2 >= dimensions.height {
    fail malformed(thickness.number, "flanges this thick leave no room for a web")
  }

  dimensions
}

fn number(field: Line, name: Str) -> Number {
  numbers.parse(field.text, name) catch e { fail malformed(field.number, e.why) }
}

fn is_number(field: Line) -> Bool {
  _ = numbers.parse(field.text, "it") catch _ { return false }
  true
}

fn positive(field: Line, name: Str) -> Positive {
  Positive.of(number(field, name)) else fail malformed(field.number, "{name} has to be above 0")
}
