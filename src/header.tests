import ./samples { beam, header_fields, header_with, header_with_angles }

fn parsed(fields: [Text], needs_root: Bool = false) -> Header {
  parse(blocks.split(beam("SI", fields).lines()).blocks[0], needs_root)
}

test "each field is read from its own line" {
  expect parsed(header_fields) == Header {
    order: "1042",
    drawing: "D7",
    phase: "1",
    piece: "B12",
    grade: "S355",
    quantity: 2,
    profile: "HEB400",
    shape: :i_section,
    dimensions: Dimensions { length: 2000, height: 400, flange_width: 300, flange_thickness: 24 },
    web_thickness: 13.5,
    root_radius: 27,
    start_cut: EndCut { web: 0, flanges: 0 },
    end_cut: EndCut { web: 0, flanges: 0 },
    skewed_cut_lines: [],
    remarks: [],
  }

  expect parsed(header_with(9, "U")).shape == :channel
  expect parsed(header_with(10, "1990.5, 2010")).dimensions.length == 1990.5

  line = each(18..=21)
  expect parsed(header_with(line, "-15")).skewed_cut_lines == [line]

  angled = parsed(header_with_angles("1 2 3 -4"))
  expect angled.start_cut == EndCut { web: 1, flanges: 3 }
  expect angled.end_cut == EndCut { web: 2, flanges: -4 }
}

test "the free text at the end may be missing, but nothing else" {
  expect parsed(header_fields[..20]) == parsed(header_fields)
  expect parsed(header_fields[..19]) fails Rejection { line: 1, .. }
}

test "a bad field is rejected at its own line" {
  line = each(7, 10, 11, 12, 13, 14, 15, 16, 17, 18, 19, 20, 21)
  _ = parsed(header_with(line, each("", "x", "1,x"))) catch e {
    expect e.line == line
    return
  }

  panic("the field was accepted")
}

test "a beam has to have a size and a supported shape" {
  expect parsed(header_with(10, each("0", "-1"))) fails Rejection { line: 10, .. }
  expect parsed(header_with(13, "200")) fails Rejection { line: 13, .. }
  expect parsed(header_with(9, "RO")) fails Rejection { line: 9, reason: :unsupported_shape("RO") }
}

test "the web and its root only have to have a size if the root is needed" {
  (line, text, why) = each(
    (14, "0", "the web thickness has to be above 0"),
    (14, "-1", "the web thickness has to be above 0"),
    (15, "-0.000001", "the root radius can't be negative"),
  )
  var fields = header_with(line, text)
  expect parsed(fields).piece == "B12"

  // It's the first fault, though the weight can't be read either.
  fields[14] = each("155", "x")
  _ = parsed(fields, needs_root: true) catch e {
    expect e == malformed(line, why)
    return
  }

  panic("the field was accepted")
}

expect parsed(header_with(15, "0"), needs_root: true).root_radius == 0

test "holes that lost their BO aren't taken for header text" {
  expect parsed(header_fields + ["v 100o 100 22"]) fails Rejection { line: 26, .. }
}

test "holes that lost their BO aren't taken for free text that the header left out" {
  stray = each("v 5000u 100 22", "o 0s 0 0", "u 0 0")
  expect parsed(header_fields[..20] + [stray]) fails Rejection { line: 22, .. }
  expect parsed(header_fields[..20] + ["BO", stray]) fails Rejection { line: 23, .. }
  expect parsed(header_with(25, stray)) fails Rejection { line: 25, .. }
}

test "free text may look a little like a block or a hole" {
  text = each("AK", "v 2", "h 300 x 150", "100 200 22", "use 2 3")
  expect parsed(header_with(22, text)).remarks == [text]
}

type Place = Int where 0 <= it < 20
type Remark = blank | words | number(i16)

fn Remark.written(self) -> Text {
  match self {
    :blank => ""
    :words => "2 coats"
    :number(value) => "{value}"
  }
}

// Only with three lines of free text does the header still have 24, and then nothing gives it away.
test "a header with a line too many, anywhere among its fields, is never read" (
  at: Place,
  extra: Remark?,
  free_text: [Remark; 4],
) {
  var fields = header_fields[..20] + free_text[..each(0, 1, 2, 4)].map(it => it.written())
  fields.insert(at, extra?.written() else fields[at])
  expect parsed(fields) fails Rejection { .. }
}

test "a sound header is read, unless it's short or long and its free text starts with a number" (
  free_text: [Remark; 4],
  comment_at: Place?,
) {
  count = each(0..=6)
  var fields =
    header_fields[..20] + (free_text[..] + [:blank, :blank])[..count].map(it => it.written())
  if comment_at is some(at) { fields.insert(at, "** 45") }
  if count is not 0 | 4 and free_text[0] is :number(_) {
    expect parsed(fields) fails Rejection { line, .. }
      and line == if comment_at is none { 22 } else { 23 }
  } else {
    expect Header { ..parsed(fields), remarks: [] } == parsed(header_fields)
  }
}

test "a number after the fields is a fault like any other, so the earliest is named" {
  expect parsed(header_with(21, "x")[..20] + ["45"]) fails Rejection { line: 21, .. }
  later = each("v 100o 100 22", ",,,more").split(',').map(text => Text(text))
  expect parsed(header_fields[..20] + ["-4.5"] + later) fails Rejection { line: 22, .. }
}

test "free text that couldn't be a field's number isn't taken for one" {
  text = each("20270106", "1,5", "4 5")
  expect parsed(header_fields[..20] + [text]).remarks == [text]
}
