import ./numbers { Exact }

fn parsed(lines: [Str]) -> Contour {
  body = lines.map(line => "  {line}\n").join("")
  parse(blocks.split("IK\n{body}".lines()).blocks[0], :inner)
}

test "points have radii and bevels, and a notch isn't one of them" {
  contour = parsed(["o 1s 2", "3 4 -10 0 0 0 0", "", "5 6{each("t", "w")} -10", "o 7 8 0 0 0 30 5"])
  expect contour.face == :top_flange
  expect contour.points().map(it => (it.at.line, it.radius.units, it.has_bevel))
    == [(2, 0, false), (3, -10_000_000, false), (6, 0, true)]
  expect contour.nodes.filter(it => it.is_notch()).map(it => it.at.line) == [5]
}

test "a contour needs three points on one face" {
  expect parsed([]) fails Rejection { line: 1, .. }
  expect parsed(["v 1o 2", "1 2"]) fails Rejection { line: 1, .. }
  expect parsed(["v 1o 2", "3 4", "u 5 6", "1 2"]) fails Rejection { line: 4, .. }
}

test "a contour's line that can't be read is named" {
  expect parsed(["v 1o 2", each("3", "3 4 x", "3 4 0 0 0 0 0 0"), "1 2"]) fails Rejection {
    line: 3,
    ..,
  }
}

test "an arc has to be able to reach the next point" {
  expect parsed(["v 0o 0 -49.99", "60 80 50", "0 0"]).points().size == 3
  expect parsed(["v 0o 0 50", "60 80 {each("49.9", "-49.9")}", "0 0"]) fails Rejection {
    line: 3,
    ..,
  }
}

test "a radius may be 0.02 mm too small, on the first side as on any other" {
  sign = each("", "-")
  expect parsed(["v 0o 0 {sign}49.9801", "60 80", "0 0"]).points().size == 3
  expect parsed(["v 0o 0 {sign}49.9799", "60 80", "0 0"]) fails Rejection { line: 2, .. }

  // In floating point, 12.04 + 0.02 is less than 12.06.
  expect parsed(["v 0o 0 {sign}12.04", "0 24.12", "0 0"]).points().size == 3
}

test "any of a bevel's four numbers shows that there is one" {
  bevel = each("-30", "0 -5", "0 0 -30", "0 0 0 0.01")
  expect parsed(["v 0o 0 0 {bevel}", "60 80", "0 0"]).points()[0].has_bevel
}

// Distances from a contour's first point, on both sides of 0.01 mm.
const offsets: List<Exact> = [0, 0.01, -0.01, 0.010001, -0.010001]

test "a contour is rejected just if all of its points are within 0.01 mm of its first" {
  (right, up) = (offsets[each(0..5)], offsets[each(0..5)])
  var lines: List<Text> = ["v 100o 200 50", "100.01 199.99 50", "500 500t 5", "100 200"]
  lines.insert(each(1..=4), "{100 + right} {200 + up} 50")
  if right.abs() <= 0.01 and up.abs() <= 0.01 {
    why = "the contour has all of its points at one place"
    expect parsed(lines.map(line => line[..])) fails Rejection { line: 1, reason: :malformed(text) }
      and text == why
  } else {
    expect parsed(lines.map(line => line[..])).points().size == 4
  }
}
