import ./faces { Edge }
import ./findings { Boundary, Doubt, Gap, Reason }
import ./samples { beam, header_with, header_with_angles, shop_rule, unfolded }

// The first of the blocks' lines is line 26.
fn inspected(blocks: Str, rule: ShopRule = shop_rule) -> Inspection {
  inspect(beam(unfolded(blocks)), rule)
}

fn rejected(blocks: Str, rule: ShopRule = shop_rule) -> List<(Int, Reason)> {
  inspected(blocks, rule).rejections.map(it => (it.line, it.reason))
}

fn unchecked(blocks: Str) -> List<(Int, Gap)> {
  inspected(blocks).unchecked.map(it => (it.line, it.gap))
}

test "a contour has to end within 0.01 mm of its start" {
  start = "{each("AK", "IK")} | v 100o 100 | 200 100 | 200 200"
  expect rejected("{start} | {each("100 100", "100.01 99.99", "99.99 100.01")}") == []
  expect rejected("{start} | {each("100.010001 100", "99.98 100", "100 100.02", "100 99.98")}")
    is [(30, :open_contour(_, _))]
}

test "a contour that passes its start and goes on is open" {
  expect rejected("IK | v 100o 100 | 200 100 | 200 200 | 100 100 | 50 50")
    is [(31, :open_contour(_, _))]
}

test "a notch's line can't close a contour" {
  expect rejected("IK | v 100o 100 | 200 100 | 200 200 | 100 100w 5") is [(29, :open_contour(_, _))]
}

test "a hole's line that can't be read is rejected, and the lines around it are still read" {
  found = inspected("BO | v 100o 100 22 | {each("v 200o 1OO 22", "200 100", "SI 1")} | 300 100 22")
  expect found.rejections is [Rejection { line: 28, reason: :malformed(_) }]
  expect found.part.holes.map(hole => hole.at.line) == [27, 29]
}

test "a contour that can't be read is rejected, and the next one is still read" {
  (points, line) = each(
    ("", 26),
    ("v 100o 100 | 200 100", 26),
    ("v 100o 100 | 200 1OO | 200 200 | 100 100", 28),
    ("v 100o 100 | 200 100 | o 200s 200 | 100 100", 29),
    ("v 100o 100 | 200 100 5 | 200 200 | 100 100", 28),
  )
  found = inspected("{each("AK", "IK")} | {points} | IK | u 0s 0 | 90 0 | 0 90 | 0 0")
  expect found.rejections is [Rejection { line: at, reason: :malformed(_) }] and at == line
  expect found.part.contours.map(contour => contour.face) == [:bottom_flange]
}

test "bevels and notches are reported as unchecked" {
  expect unchecked("AK | v 0o 0 0 30 5 | 200 0 | 200 50t 5 | 200 200 0 0 0 | 0 0")
    == [(27, :bevel), (29, :notch)]
}

test "a bevel on a notch's line is reported as well as the notch" {
  expect unchecked("AK | v 0o 0 | 200 0 | 200 50t 5 30 5 | 200 200 | 0 0")
    == [(29, :notch), (29, :bevel)]
}

test "each face takes just the mark that the shop's rule gives it" {
  three_edges = ShopRule { web: :top, top_flange: :center, bottom_flange: :bottom }
  (face, right) = each(("v", "o"), ("h", "o"), ("o", "s"), ("u", "u"))
  mark = each("o", "s", "u")
  (blocks, line) = each(
    ("BO | {face} 100{mark} 100 22", 27),
    ("AK | {face} 0{right} 0 | 100{mark} 0 | 0{right} 100 | 0 0", 28),
    ("IK | {face} 0{right} 0 | 100 0 | 100{mark} 0t 5 | 0{right} 100 | 0 0", 29),
  )
  if mark == right {
    expect rejected(blocks, three_edges) == []
  } else {
    expect rejected(blocks, three_edges) is [(at, :wrong_edge(_, marked, expected))]
      and at == line
      and marked.letter == mark
      and expected.letter == right
  }
}

test "a coordinate with no mark to inherit is reported as unchecked" {
  blocks = "BO | v 100o 100 22 | 200 100 22 | o 100 50 22 | 200s 50 22 | BO | o 300 50 22"
  expect rejected(blocks) == []
  expect unchecked(blocks) == [(29, :no_mark), (32, :no_mark)]
}

// What the one hole on this line reaches past, after any contours.
fn crossed(hole: Str, contours: Str = "") -> Boundary? {
  found = rejected("BO | {hole} | {contours}")
  if found.is_empty() { return none }
  [(27, :off_face(_, boundary))] = found else panic("expected only the hole to be rejected")
  boundary
}

// Why the one hole on this line may be off its face, after any contours.
fn doubted(hole: Str, contours: Str = "", angles: Str = "0 0 0 0") -> Doubt? {
  text = beam(unfolded("BO | {hole} | {contours}"), header_with_angles(angles))
  found = inspect(text, shop_rule).rejections.map(it => (it.line, it.reason))
  if found.is_empty() { return none }
  [(27, :maybe_off_face(_, doubt))] = found else panic("expected only the hole to be in doubt")
  doubt
}

test "a hole may touch its face's edge, but not pass it" {
  expect crossed(each("v 11o 35 22", "h 1989o 365 22", "o 11s 11 22", "u 1989s 289 22")) is none
  expect crossed("v 10.99o 200 22") == :start
  expect crossed("u 1989.01s 200 22") == :end(2000)
  expect crossed("o 100s 10.99 22") == :bottom_edge
  expect crossed("o 100s -60 22") == :bottom_edge
  expect crossed("u 100s 289.01 22") == :top_edge(300)
  expect crossed("v 100o 34.99 22") == :bottom_flange(24)
  expect crossed("h 100o 365.01 22") == :top_flange(376)
  expect crossed("o 0s 100 0.000001") == :start
}

test "all of a slot has to be on the face" {
  expect crossed("v 1900o 200 22 0l 89 0 0") is none
  expect crossed("v 1900o 200 22 0l 89.01 0 0") == :end(2000)
  expect crossed("v 1900o 200 22 0l 165 0 90") is none
  expect crossed("v 1900o 200 22 0l 0 166 0") == :top_flange(376)
  expect crossed("v 100o 200 22 0l 90 0 180") == :start

  // Only the far corner is off.
  expect crossed("o 500s 150 22 0l 100 100 45") == :top_edge(300)
  expect crossed("v 100o 200 1000000 0l 1000000 1000000 -1000000") is not none
}

test "holes that can't be compared with the real face are reported as unchecked" {
  hole = "BO\n  v 100o 100 22"
  expect inspect(beam(hole, header_with(19, "15")), shop_rule).unchecked
    == [Unchecked { line: 19, gap: :skewed_cut }]

  tube = inspect(beam(hole, header_with(9, "RO")), shop_rule)
  expect not tube.is_accepted()
  expect tube.unchecked == [Unchecked { line: 27, gap: :holes_without_header }]
}

// The top of the web is cut away for the first 200 mm, down to y 300, with a corner of radius 50.
const coped_web = "AK | v 0o 0 | 2000 0 | 2000 400 | 200 400 | 200 350 -50 | 150 300 | 0 300 | 0 0"

test "a hole in a cope is off the web, from either side" {
  face = each("v", "h")
  expect crossed("{face} 100o 350 22", coped_web) == :outer_contour(28)
  expect crossed("{face} 100o 289.01 22", coped_web) == :outer_contour(28)
  expect crossed("{face} 100o 289 22", coped_web) is none
  expect crossed("u 100s 289 22", coped_web) is none
}

test "a hole in a flange that only the web's outline cuts away is in doubt" {
  expect doubted(each("o 100s 289 22", "o 210.9989s 75 22"), coped_web) == :missing_flange(28)
  expect doubted("o 210.9991s 75 22", coped_web) is none
  expect unchecked("BO | o 100s 75 22 | {coped_web}") == []
}

test "a flange's own outline settles where it's cut" {
  flange = "AK | o 50s 0 | 2000 0 | 2000 300 | 50 300 | 50 0"
  expect doubted("o 100s 75 22", "{coped_web} | {flange}") is none
}

test "a flange is in doubt once half of its thickness is gone" {
  (face, rim, inward) = each(("o 100s", 400, -1), ("u 100s", 0, 1))
  depth = each(11, 13)
  (cut, far) = (rim + inward * depth, 400 - rim)
  web = "AK | v 0o {far} | 2000 {far} | 2000 {rim} | 200 {rim} | 200 {cut} | 0 {cut} | 0 {far}"
  expect doubted("{face} 75 22", web) == if depth == 11 { none } else { Doubt.missing_flange(28) }
}

test "a hole may reach 0.001 mm into the stretch of an angled cut, and no more" {
  angles = each("45 -45 0 0", "-45 45 0 0")
  expect doubted(each("v 410.999o 200 22", "v 1589.001o 200 22"), angles: angles) is none
  expect doubted("v 410.998999o 200 22", angles: angles) == :angled_cut(:start)
  expect doubted("v 1589.001001o 200 22", angles: angles) == :angled_cut(:end)
  expect doubted("v 500o 200 22 0l 90 0 180", angles: angles) == :angled_cut(:start)
}

test "an angle of 90 or more, or nearly that, leaves the whole beam in doubt" {
  angle = each("90", "-90", "135", "180", "-360", "1000000", "89.999999")
  hole = each("v 11o 200 22", "o 0s 75m 0", "u 2000s 75m 0")
  expect doubted(hole, angles: each("{angle} 90 0 0", "0 0 {angle} 0")) == :angled_cut(:start)
  expect doubted(hole, angles: "0 {angle} 0 0") == :angled_cut(:end)
}

test "only a closed outer contour draws an angled cut" {
  flange = "AK | o 0s 0 | 2000 0 | 2000 300 | 0 300"
  expect doubted("o 50s 75 22", "{flange} | 0 0", "90 0 90 0") is none
  expect doubted(each("u 50s 75 22", "v 50o 75 22"), "{flange} | 0 0", "45 0 0 0")
    == :angled_cut(:start)
  expect doubted("o 50s 75 22", "IK | o 900s 100 50 | 900 200 50 | 900 100", "45 0 0 0")
    == :angled_cut(:start)

  open = beam(unfolded("BO | o 50s 75 22 | {flange}"), header_with_angles("45 0 0 0"))
  expect inspect(open, shop_rule).rejections.map(it => it.line) == [27, 32]
}

test "a cope's corner is followed as an arc" {
  expect crossed("v 180o 320 4", coped_web) == :outer_contour(28)
  expect crossed("v 186o 302 20", coped_web) is none
  expect crossed("v 186o 302 20.01", coped_web) == :outer_contour(28)
}

test "a slot can't cut across a cope between its ends" {
  expect crossed("v 50o 250 22 0l 300 0 0", coped_web) is none
  expect crossed("v 20o 285 22 0l 250 0 15", coped_web) == :outer_contour(28)
}

test "a hole has to keep clear of a cut-out" {
  round = "IK | v 900o 150 50 | 900 250 50 | 900 150"
  expect crossed("v 961o 200 22", round) is none
  expect crossed(
    each(
      "v 900o 200 22",
      "v 960.99o 200 22",
      "v 900o 200 150",
      "v 950o 200m 0",
      "v 800o 200 22 0l 200 0 0",
      "v 800o 100 22 0l 200 200 0",
    ),
    round,
  ) == :inner_contour(28)
}

test "a hole may overlap a contour by 0.001 mm, and a center mark has to stay that far away" {
  square = "IK | v 100o 100 | 200 100 | 200 200 | 100 200 | 100 100"
  expect crossed(each("v 210.9991o 150 22", "v 200.0011o 150m 0"), square) is none
  expect crossed(each("v 210.9989o 150 22", "v 200.0009o 150m 0"), square) == :inner_contour(28)
}

test "one star doesn't make a comment" {
  expect rejected("BO | * v 5000o 100 22") is [(27, :malformed(_))]
  expect rejected("BO | ** v 5000o 100 22") == []
}

test "an open contour is rejected without blaming the holes" {
  expect rejected("BO | v 900o 200 22 | AK | v 0o 0 | 100 0 | 100 100")
    is [(31, :open_contour(_, _))]
}

test "a hole is judged by a hook-shaped cut that runs around its notch's own point" {
  notched = "AK | v 200o 0 | 2000 0 | 2000 400 | 0 400 | 0 100 | 190 100 -10 | 200 100w -10"
    + " | 200 110 -10 | 200 90 | 200 0"
  expect crossed("v 215o 100 10", notched) is none
  expect crossed("v 205o 100 2", notched) == :outer_contour(28)
}

// The top flange is cut away from x 900 to 1100, which leaves two pieces, each with its outline.
const split_flange = "AK | o 0s 0 | 900 0 | 900 300 | 0 300 | 0 0"
  + " | AK | o 1100s 0 | 2000 0 | 2000 300 | 1100 300 | 1100 0"

test "a hole may be in either piece of a flange that's cut in two, but not between them" {
  expect crossed(each("o 100s 75 22", "o 1900s 75 22"), split_flange) is none
  expect crossed(each("o 889.01s 75 22", "o 1000s 75 22"), split_flange) == :outer_contour(28)
}

test "a hole in one piece of a flange still has to clear a cut-out, even one that's written as AK" {
  (code, boundary) = each(("IK", Boundary.inner_contour(40)), ("AK", Boundary.outer_contour(40)))
  opening = "{code} | o 1500s 100 50 | 1500 200 50 | 1500 100"
  expect crossed("o 1550s 150 22", "{split_flange} | {opening}") == boundary
}

// The cope's corner is given only by its notch. This takes 8 lines.
const notched_web = "AK | v 0o 0 | 2000 0 | 2000 400 | 200 400 | 200 300t -10 | 0 300 | 0 0"

test "a hole that's only off once notches are corners names the first contour that it fails" {
  notched_opening = "IK | o 300s 50 | 400 50 | 400 150 | 190 75w 5 | 300 150 | 300 50"
  expect doubted("o 190s 75 22", "{notched_web} | {notched_opening}") == :notches(28)
  expect doubted("o 190s 75 22", "{notched_opening} | {notched_web}") == :notches(28)
  expect doubted("o 190s 250 22", "{notched_opening} | {notched_web}") == :notches(35)
}

test "a notch comes after the other reasons to reject a hole" {
  expect crossed("v 50o 360 22", notched_web) == :outer_contour(28)
  expect doubted("o 100s 75 22", notched_web, "0 0 45 0") == :missing_flange(28)
  expect doubted("o 190s 75 22", notched_web, "0 0 45 0") == :angled_cut(:start)
  expect doubted("o 190s 75 22", notched_web) == :notches(28)
}

test "a flange may still be in pieces once its notches are corners" {
  pieces = "AK | o 0s 0 | 900 0 | 700 150t 5 | 900 300 | 0 300 | 0 0"
    + " | AK | o 1100s 0 | 2000 0 | 1800 150t 5 | 2000 300 | 1100 300 | 1100 0"
  expect doubted(each("o 100s 150 22", "o 1500s 150 22"), pieces) is none
  expect doubted(each("o 800s 150 22", "o 1900s 150 22"), pieces) == :notches(28)
}

// The cope's corner is drilled, by the sixth of these lines.
const drilled_web =
  "AK | v 0o 0 | 2000 0 | 2000 400 | 200 400 | 200 300w 30 | 200 300 | 0 300 | 0 0"

test "a hole or a center mark may reach 0.001 mm into a drilled corner, and no more" {
  (enough, over) = each(
    ("v 240.999o 300 22", "v 240.998999o 300 22"),
    ("h 224.5994o 267.2008 22", "h 224.599399o 267.2008 22"),
    ("v 229.999o 300m 0", "v 229.998999o 300m 0"),
  )
  expect doubted(enough, drilled_web) is none
  expect doubted(over, drilled_web) == :drilled_corner(33)
}

test "a drilled corner is the last doubt, and the file's first is named" {
  expect doubted(
    "v 190o 310 4",
    "AK | v 0o 0 | 2000 0 | 2000 400 | 200 400 | 200 300w 30 | 0 300 | 0 0",
  ) == :notches(28)
  opening = "IK | h 300o 200 | 400 200 | 400 300 | 300 300w 60 | 300 300w 70 | 300 300 | 300 200"
  expect doubted("v 235o 300 22", "{opening} | {drilled_web}") == :drilled_corner(32)
  expect doubted("v 235o 300 22", "{drilled_web} | {opening}") == :drilled_corner(33)
}

test "an open contour drills no corner" {
  expect rejected("BO | v 212o 288 22 | {drilled_web} | 50 50") is [(37, :open_contour(_, _))]
}

test "an outline's points may be 1 mm outside the beam each way, and no more" {
  (face, top) = each(("v 500o", 400), ("h 500o", 400), ("o 500s", 300), ("u 500s", 300))
  (enough, over) = each(
    ("-1 -1", "-1.000001 0"),
    ("0 -1", "0 -1.000001"),
    ("2001 0", "2001.000001 0"),
    ("2001 {top + 1}", "0 {top + 1}.000001"),
  )
  expect rejected("AK | {face} 100 | {enough} | 600 200 | 500 100") == []
  expect rejected("AK | {face} 100 | {over} | {over} | 600 200 | 500 100")
    is [(28, :beyond_beam(_))]
}

test "notch lines, an arc's bulge and cut-outs may be beyond the beam" {
  contour = each(
    "AK | v 0o 0 | 100 -50{each("t", "w")} 5 | 200 0 | 0 200 | 0 0",
    "AK | v 0o 0 100 | 200 0 | 0 200 | 0 0",
    "IK | v -50o -50 | 200 0 | 0 500 | -50 -50",
  )
  expect rejected(contour) == []
}

test "an outline is only compared with the beam if it's closed, and the header is usable" {
  outline = "AK | v 0o 0 | 200 -50 | 0 200"
  expect rejected(outline) is [(29, :open_contour(_, _))]
  expect inspect(beam(unfolded("{outline} | 0 0"), header_with(9, "RO")), shop_rule).rejections
    is [Rejection { line: 9, .. }]
}

test "on one line, meeting itself and leaving the beam come last, in that order" {
  expect rejected("AK | v 0o 0 | 100 100 | 100u -50 | 0o 100 | 0 0")
    is [(29, :wrong_edge(_, _, _)), (29, :meets_itself(27)), (29, :beyond_beam(_))]
}
