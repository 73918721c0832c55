import ./faces { Edge }
import ./findings { Boundary, Gap, Reason }
import ./samples { beam, header_with }

const shop_rule = ShopRule { web: :top, top_flange: :center, bottom_flange: :bottom }

// Blocks are written on one line here, with " | " between their lines. The first is line 26.
fn inspected(blocks: Str) -> Inspection {
  lines = blocks.split_text(" | ").map(line => if line.size == 2 { "{line}" } else { "  {line}" })
  inspect(beam(lines.join("\n")), shop_rule)
}

fn rejected(blocks: Str) -> List<(Int, Reason)> {
  inspected(blocks).rejections.map(it => (it.line, it.reason))
}

fn unchecked(blocks: Str) -> List<(Int, Gap)> {
  inspected(blocks).unchecked.map(it => (it.line, it.gap))
}

test "a contour has to end within 0.01 mm of its start" {
  start = "{each("AK", "IK")} | v 100o 100 | 200 100 | 200 200"
  expect rejected("{start} | {each("100 100", "100.01 99.99", "99.99 100.01")}") == []
  expect rejected("{start} | {each("100.010001 100", "99.98 100", "100 100.02", "100 99.98")}")
    is [(30, :open_contour(_, _))]
}

test "a contour that passes its start and goes on is open" {
  expect rejected("IK | v 100o 100 | 200 100 | 200 200 | 100 100 | 50 50")
    is [(31, :open_contour(_, _))]
}

test "a notch's line can't close a contour" {
  expect rejected("IK | v 100o 100 | 200 100 | 200 200 | 100 100w 5") is [(29, :open_contour(_, _))]
}

test "bevels and notches are reported as unchecked" {
  expect unchecked("AK | v 0o 0 0 30 5 | 200 0 | 200 50t 5 | 200 200 0 0 0 | 0 0")
    == [(27, :bevel), (29, :notch)]
}

test "each face takes just the mark that the shop's rule gives it" {
  (face, right) = each(("v", "o"), ("h", "o"), ("o", "s"), ("u", "u"))
  mark = each("o", "s", "u")
  (blocks, line) = each(
    ("BO | {face} 100{mark} 100 22", 27),
    ("AK | {face} 0{right} 0 | 100{mark} 0 | 0{right} 100 | 0 0", 28),
    ("IK | {face} 0{right} 0 | 100 0 | 100{mark} 0t 5 | 0{right} 100 | 0 0", 29),
  )
  if mark == right {
    expect rejected(blocks) == []
  } else {
    expect rejected(blocks) is [(at, :wrong_edge(_, marked, expected))]
      and at == line
      and marked.letter == mark
      and expected.letter == right
  }
}

test "a coordinate with no mark to inherit is reported as unchecked" {
  blocks = "BO | v 100o 100 22 | 200 100 22 | o 100 50 22 | 200s 50 22 | BO | o 300 50 22"
  expect rejected(blocks) == []
  expect unchecked(blocks) == [(29, :no_mark), (32, :no_mark)]
}

// What the one hole on this line reaches past, after any contours.
fn crossed(hole: Str, contours: Str = "") -> Boundary? {
  found = rejected("BO | {hole} | {contours}")
  if found.is_empty() { return none }
  [(27, :off_face(_, boundary))] = found else panic("expected only the hole to be rejected")
  boundary
}

test "a hole may touch its face's edge, but not pass it" {
  expect crossed(each("v 11o 35 22", "h 1989o 365 22", "o 11s 11 22", "u 1989u 289 22")) is none
  expect crossed("v 10.99o 200 22") == :start
  expect crossed("u 1989.01u 200 22") == :end(2000)
  expect crossed("o 100s 10.99 22") == :bottom_edge
  expect crossed("o 100s -60 22") == :bottom_edge
  expect crossed("u 100u 289.01 22") == :top_edge(300)
  expect crossed("v 100o 34.99 22") == :bottom_flange(24)
  expect crossed("h 100o 365.01 22") == :top_flange(376)
  expect crossed("o 0s 100 0.000001") == :start
}

test "all of a slot has to be on the face" {
  expect crossed("v 1900o 200 22 0l 89 0 0") is none
  expect crossed("v 1900o 200 22 0l 89.01 0 0") == :end(2000)
  expect crossed("v 1900o 200 22 0l 165 0 90") is none
  expect crossed("v 1900o 200 22 0l 0 166 0") == :top_flange(376)
  expect crossed("v 100o 200 22 0l 90 0 180") == :start

  // Only the far corner is off.
  expect crossed("o 500s 150 22 0l 100 100 45") == :top_edge(300)
  expect crossed("v 100o 200 1000000 0l 1000000 1000000 -1000000") is not none
}

test "holes that can't be compared with the real face are reported as unchecked" {
  hole = "BO\n  v 100o 100 22"
  expect inspect(beam(hole, header_with(19, "15")), shop_rule).unchecked
    == [Unchecked { line: 19, gap: :skewed_cut }]

  tube = inspect(beam(hole, header_with(9, "RO")), shop_rule)
  expect not tube.is_accepted()
  expect tube.unchecked == [Unchecked { line: 27, gap: :holes_without_header }]
}
