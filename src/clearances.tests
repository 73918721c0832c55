import ./holes { Kind }
import ./findings { Obstacle }
import ./inspection { inspect }
import ./samples {
  Shift, beam, channel_fields, header_fields, header_with, header_with_angles, shop_rule, unfolded,
}
import ./shapes { Drawing }

// Each one's line, obstacle, distance and need. The first of the blocks' lines is line 26.
fn shortfalls(
  blocks: Str,
  wanted: Clearances,
  fields: [Text] = header_fields,
) -> List<(Int, Obstacle, Hundredths, Hundredths)> {
  inspect(beam(unfolded(blocks), fields), shop_rule, wanted).rejections.filter_map(rejection => {
    :too_near(_, it) = rejection.reason else return none
    (rejection.line, it.obstacle, it.distance, it.need)
  })
}

const root_gap = Clearances { root_gap: 2 }

// The root reaches 51 mm into the web, and from y 116.25 to 183.75 on a flange.
test "a distance to the root is rounded once, halves up" {
  (enough, short) = each(
    ("v 100o 63.995", "v 100o 63.994999"),
    ("h 100o 336.005", "h 100o 336.005001"),
    ("o 100s 103.255", "o 100s 103.255001"),
    ("u 100s 196.745", "u 100s 196.744999"),
  )
  expect shortfalls("BO | {enough} 22 | {short} 22", root_gap) == [(28, :root, 12.99, 13)]
  expect shortfalls("BO | o 100s 103.255 22", root_gap, header_with(14, "13.500001"))
    == [(27, :root, 12.99, 13)]
}

test "the need of a root gap is rounded once, halves up" {
  expect shortfalls("BO | v 100o 64 22.009999 | v 100o 64 22.01", root_gap)
    == [(28, :root, 13, 13.01)]
}

test "a channel's root is along y 0 of its flanges" {
  blocks = "BO | o 100s 31 18 | o 100s 30.99 18 | u 100s 10 18 | u 100s 66 18 | v 100o 167 18"
  expect shortfalls(blocks, root_gap, channel_fields)
    == [(28, :root, 10.99, 11), (29, :root, 0, 11), (31, :root, 10, 11)]
}

test "the root counts even where it's cut away" {
  web = "AK | v 200o 0 | 2000 0 | 2000 400 | 200 400 | 200 0"
  flange = "AK | u 0s 0 | 2000 0 | 2000 300 | 0 300 | 0 0"
  expect shortfalls("BO | u 100s 150 22 | {web} | {flange}", root_gap) == [(27, :root, 0, 13)]
}

test "center marks, and holes that are off their face or in doubt, need no clearance" {
  blocks = "BO | o 900s 150m 22 | o 1995s 150 22 | o 100s 150 22 | o 900u 150 22"
  expect shortfalls(blocks, root_gap, header_with_angles("45 0 0 0")) == [(30, :root, 0, 13)]
}

test "the countersink of a hole on the same plate needs no clearance, whichever comes first" {
  (sink, hole) = ("v 100o 64s 36 8", "{each("v", "h")} 100o 64{each("", "g", "l")} 22")
  expect shortfalls(each("BO | {sink} | {hole}", "BO | {hole} | BO | {sink}"), root_gap) == []
}

test "a countersink with no hole at just its place needs its clearances" {
  other = each("v 100.01o 64 22", "v 100o 64.01 22", "o 100s 64 22", "v 100o 64m 0", "v 100o 64s 9")
  expect shortfalls("BO | v 100o 64s 36 8 | {other}", root_gap) == [(27, :root, 13, 20)]
}

test "a countersink of a slot is let off if it's round, or the same slot" {
  sink = "v 100o 64s 36 8{each("", "l 30 5 10", "l 30.00 5.0 10.000")}"
  slot = "v 100o 64 22 0l 30 5 10"
  expect shortfalls(each("BO | {sink} | {slot}", "BO | {slot} | {sink}"), root_gap) == []
  expect shortfalls("BO | v 100o 64 22 | {slot} | {sink}", root_gap) == []
}

test "a countersink that's a slot needs its clearances, if its hole isn't the same slot" {
  (sink, hole) = each(
    ("30 5 10", ""),
    ("0 0 0", ""),
    ("30 5 10", "l 30.000001 5 10"),
    ("30 5 10", "l 30 4 10"),
    ("30 5 10", "l 30 5 11"),
    ("30 5 10", "l 30 5 370"),
  )
  expect shortfalls("BO | v 100o 64s 36 8l {sink} | v 100o 64 22 0{hole}", root_gap)
    == [(27, :root, 13, 20)]
}

const spacing = Clearances { spacing: 2.5 }

// Floating point puts many of these halves just below where they are.
test "a distance between holes is rounded halves up, wherever they are" (shift: Shift) {
  x = shift.millimeters() + 100
  first = "BO | v {x}o 200 22"
  for other in ["{x + 54.995}o 200", "{x}o 254.995", "{x - 32.997}o 243.996"] {
    expect shortfalls("{first} | v {other} 22", spacing) == []
  }

  expect shortfalls("{first} | v {x + 54.994999}o 200 22", spacing) == [(28, :hole(27), 54.99, 55)]
}

test "the need of spacing is rounded once, halves up, and goes by the larger hole" {
  expect shortfalls("BO | v 100o 200 10 | v 155o 200 22.001999", spacing) == []
  (first, second) = each(("10", "22.002"), ("22.002", "10"))
  expect shortfalls("BO | v 100o 200 {first} | v 155o 200 {second}", spacing)
    == [(28, :hole(27), 55, 55.01)]
}

test "a slot's rectangle is filled, and slots may cross far from their ends" {
  (slot, other) = each(
    ("v 100o 50 22 0l 300 300 0", "v 250o 200 22"),
    ("v 100o 50 22 0l 300 300 0", "v 240o 200 22 0l 20 10 30"),
    ("v 100o 200 22 0l 300 0 0", "v 250o 50 22 0l 300 0 90"),
  )
  expect shortfalls(each("BO | {slot} | {other}", "BO | {other} | {slot}"), spacing)
    == [(28, :hole(27), 0, 55)]
}

test "each neighbor is named in line order, even if it's farther, or too near another itself" {
  blocks = "BO | v 100o 200 22 | v 150o 200 22 | v 200o 200 22 | v 199o 200 22"
  expect shortfalls(blocks, spacing) == [
    (28, :hole(27), 50, 55),
    (29, :hole(28), 50, 55),
    (30, :hole(28), 49, 55),
    (30, :hole(29), 1, 55),
  ]
}

test "a hole that takes no part in clearances isn't a neighbor" {
  other = each("v 420o 340m 22", "v 420o 370 22", "v 405o 350 22", "v 420o 350s 36")
  expect shortfalls("BO | {other} | v 420o 350 22", spacing, header_with_angles("45 0 0 0")) == []
}

const edge_distance = Clearances { edge_distance: 2 }

test "a distance to each of the beam's edges is rounded halves up" {
  (enough, short, obstacle) = each(
    ("v 43.995o 200", "v 43.994999o 200", Obstacle.beam_end(:start)),
    ("u 1956.005s 75", "u 1956.005001s 75", Obstacle.beam_end(:end)),
    ("h 100o 43.995", "h 100o 43.994999", Obstacle.bottom_edge),
    ("v 100o 356.005", "v 100o 356.005001", Obstacle.top_edge),
    ("o 100s 256.005", "o 100s 256.005001", Obstacle.top_edge),
  )
  expect shortfalls("BO | {enough} 22 | {short} 22", edge_distance) == [(28, obstacle, 43.99, 44)]
}

test "edges that are equally near once they're rounded go by the order start, end, bottom, top" {
  (hole, obstacle) = each(
    ("o 20.004s 20 22 0l 1959.996 260 0", Obstacle.beam_end(:start)),
    ("o 20.005s 20 22 0l 1959.995 260 0", Obstacle.beam_end(:end)),
    ("o 100s 20.004 22 0l 0 260 0", Obstacle.bottom_edge),
    ("o 100s 20.005 22 0l 0 259.995 0", Obstacle.top_edge),
  )
  expect shortfalls("BO | {hole}", edge_distance) == [(27, obstacle, 20, 44)]
}

test "an angled end that no contour draws is as near as its stretch" {
  blocks = "BO | v 443o 200 22 | v 444o 200 22 | o 1656s 75 22 | o 1657s 75 22"
  expect shortfalls(blocks, edge_distance, header_with_angles("-45 0 0 45"))
    == [(27, :angled_cut(:start), 43, 44), (30, :angled_cut(:end), 43, 44)]
  expect shortfalls(blocks, edge_distance, header_with_angles(each("90 0 0 0", "0 0 0 89.999999")))
    == []
}

test "an angled end that a contour draws has no stretch" {
  web = "AK | v 0o 0 | 2000 0 | 2000 400 | 0 400 | 0 0"
  blocks = "BO | v 43o 200 22 | u 43s 75 22 | v 1657o 200 22 | u 1657s 75 22 | {web}"
  expect shortfalls(blocks, edge_distance, header_with_angles("90 0 0 45")) == [
    (27, :beam_end(:start), 43, 44),
    (28, :beam_end(:start), 43, 44),
    (30, :angled_cut(:end), 43, 44),
  ]
}

// The web's start rises at 45 degrees, so it meets the middles of the flanges at x 12 and 388.
const sawn_web = "AK | v 0o 0 | 2000 0 | 2000 400 | 400 400 | 0 0"

test "a flange's hole is measured to the web's outline along x, and not square to it" {
  blocks = "BO | o 431.995s 75 22 | o 431.994999s 75 22 | u 85s 75 22 0l 30 0 180 | {sawn_web}"
  expect shortfalls(blocks, edge_distance)
    == [(28, :outer_contour(30), 43.99, 44), (29, :outer_contour(30), 43, 44)]
}

test "a flange with a closed outline of its own isn't measured to the web's" {
  flange = "AK | o 0s 0 | 2000 0 | 2000 300 | 0 300"
  expect shortfalls("BO | o 400s 75 22 | {sawn_web} | {flange} | 0 0", edge_distance) == []
  expect shortfalls("BO | o 400s 75 22 | {sawn_web} | {flange}", edge_distance)
    == [(27, :outer_contour(28), 12, 44)]
}

test "a flange ends where half of its thickness is gone, and not at the web's cut-outs" {
  y = each("393.36", "393.35", "393.34")
  web = "AK | v 0o 0 | 2000 0 | 2000 400 | 200 400 | 200 {y} | 0 {y} | 0 0"
  opening = "IK | v 250o 300 | 300 300 | 250 400 | 250 300"
  found =
    shortfalls("BO | o 230s 75 22 | {web} | {opening}", edge_distance, header_with(13, "13.3"))
  expect found == if y == "393.36" { [] } else { [(27, Obstacle.outer_contour(28), 30, 44)] }
}

test "of contours that are equally near, the first is named, in whichever reading" {
  notched = "IK | v 100o 100 | 200 100 | 270 200t 5 | 200 300 | 100 300 | 100 100"
  round = "IK | h 380o 150 50 | 380 250 50 | 380 150"
  blocks = each("{notched} | {round}", "{round} | {notched}")
  expect shortfalls("BO | v 300o 200 22 | {blocks}", edge_distance)
    == [(27, :inner_contour(28), 30, 44)]
}

test "a contour is an edge without its notches, as well as with them" {
  dented = "IK | v 100o 100 | 200 100 | 150 200w 5 | 200 300 | 100 300 | 100 100"
  expect shortfalls("BO | v 240o 200 22 | {dented}", edge_distance)
    == [(27, :inner_contour(28), 40, 44)]
}

test "an open contour isn't an edge" {
  expect shortfalls("BO | v 220o 200 22 | IK | v 100o 100 | 200 100 | 200 300", edge_distance) == []
}

// A small grid, in steps of 50 mm, makes holes at one place common.
type Place = Int where 1 <= it <= 3
type Degrees = Int where 0 <= it <= 90

type Block =
  | hole(face: Face, x: Place, y: Place, kind: Kind, slot: Degrees?)
  | contour(face: Face, drawing: Drawing)

fn Block.written(self) -> Text {
  match self {
    :hole(
      face, x, y, kind, slot,
    ) => "BO | {face.letter} {x * 50} {y * 50}{kind.letter else ""} {if kind == :plain { 22 } else { 30 }}"
      + if slot is some(angle) { " 0l 40 10 {angle}" } else { "" }
    :contour(face, drawing) => "{drawing.code()} | "
      + drawing.vertices().map(it => "{face.letter} {it.x} {it.y} {it.radius}").join(" | ")
  }
}

fn file_of(blocks: [Block]) -> Text { blocks.map(block => block.written()).join(" | ") }

// In hundredths.
type Small = Int where 0 <= it <= 400

test "whether a file lacks a clearance doesn't depend on the order of its blocks" (
  blocks: [Block; 4],
  small: Small,
) {
  it = Hundredths.units(small)
  for wanted in [
    Clearances { edge_distance: it },
    Clearances { root_gap: it },
    Clearances { spacing: it },
  ] {
    is_clear = shortfalls(file_of(blocks), wanted).is_empty()
    for at in 0..4 {
      turned = blocks[at..] + blocks[..at]
      expect shortfalls(file_of(turned), wanted).is_empty() == is_clear
      expect shortfalls(file_of(turned.reversed()), wanted).is_empty() == is_clear
    }
  }
}

test "clearances add rejections and change no other, unless the header lacks a root" (
  blocks: List<Block>,
  wanted: Clearances,
  root: (i8, i8)?,
) {
  (thickness, radius) = root else (13, 27)
  var fields = header_with(14, "{thickness}")
  fields[13] = "{radius}"
  text = beam(unfolded(file_of(blocks)), fields)
  (without, given) = (inspect(text, shop_rule), inspect(text, shop_rule, wanted))
  if wanted.root_gap is not none and (thickness <= 0 or radius < 0) {
    expect given.rejections.map(it => it.line) == [if thickness <= 0 { 14 } else { 15 }]
  } else {
    expect given.rejections.filter(it => it.reason is not :too_near(_, _)) == without.rejections
    expect given.unchecked == without.unchecked
  }
}
