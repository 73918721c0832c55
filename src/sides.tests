import ./faces { Face }
import ./inspection { inspect }
import ./report { render }
import ./samples { Shift, beam, last_line_of, placed, shop_rule, unfolded }

// On a small grid, sides often touch, overlap or have no length, and whole numbers say so exactly.
type Grid = Int where 0 <= it <= 4
data Peg { x: Grid, y: Grid }

// A point's line, with a notch's line before it, if there is one.
data Stop { peg: Peg, notch: Peg? }

data Segment { line: Int, from: Peg, to: Peg }

// Positive if the peg is to the left, and 0 if it's in line.
fn Segment.side_of(self, peg: Peg) -> Int {
  (@to.x - @from.x) * (peg.y - @from.y) - (@to.y - @from.y) * (peg.x - @from.x)
}

fn Segment.holds(self, peg: Peg) -> Bool {
  @side_of(peg) == 0
    and min(@from.x, @to.x) <= peg.x <= max(@from.x, @to.x)
    and min(@from.y, @to.y) <= peg.y <= max(@from.y, @to.y)
}

fn Segment.parts(self, other: Segment) -> Bool { @side_of(other.from) * @side_of(other.to) < 0 }

fn share_a_spot(a: Segment, b: Segment) -> Bool {
  (a.parts(b) and b.parts(a))
    or [b.from, b.to].any(peg => a.holds(peg))
    or [a.from, a.to].any(peg => b.holds(peg))
}

fn expected_rejection(segments: [Segment]) -> Text? {
  for index, later in segments {
    for at, earlier in segments[..index] {
      if 1 < index - at < segments.size - 1 and share_a_spot(later, earlier) {
        return "  line {later.line}: the contour meets itself: "
          + "the side from here crosses or touches the side from line {earlier.line}"
      }
    }
  }

  none
}

fn expect_judged(code: Str, face: Face, stops: [Stop]) {
  var lines: List<Text> = [code], segments = List<Segment>()
  for index, Stop { peg, notch } in stops + [stops[0]] {
    if notch is some(it) {
      lines.push(placed(face.letter, it.x * 50, it.y * 50) + "t 5")
    }

    lines.push(placed(face.letter, peg.x * 50, peg.y * 50))
    if index < stops.size {
      to = stops[(index + 1) % stops.size].peg
      if to != peg {
        segments.push(Segment { line: last_line_of(lines), from: peg, to })
      }
    }
  }

  found = inspect(beam(lines.join("\n")), shop_rule)
  if segments.is_empty() {
    expect found.rejections.map(it => it.line) == [26]  // Its points are all at one place.
  } else if expected_rejection(segments) is some(text) {
    expect found.rejections.size == 1 and render(found).lines().has(text)
  } else {
    expect found.is_accepted()
  }
}

// Most long contours meet themselves early, so each is tried at every length.
test "a contour of straight sides is rejected just if it meets itself, where it first does" (
  stops: [Stop; 9],
  face: Face,
  is_outer: Bool,
) {
  for size in 2..=9 {
    expect_judged(if is_outer { "AK" } else { "IK" }, face, stops[..size])
  }
}

// The line of each side that's rejected, and of the one that it meets. The IK is on line 26.
fn meetings(points: Str) -> List<(Int, Int)> {
  inspect(beam(unfolded("IK | {points}")), shop_rule).rejections.filter_map(it => {
    :meets_itself(earlier_line) = it.reason else return none
    (it.line, earlier_line)
  })
}

test "sides meet if they're 0.001 mm apart, and no more, wherever they are" (shift: Shift) {
  y = shift.millimeters()
  (start, end) = ("v 0o {y} | 100 {y} | 100 1100", "0 1100 | 0 {y}")
  expect meetings("{start} | 50 {y + 0.001} | {end}") == [(29, 27)]
  expect meetings("{start} | 50 {y + 0.001001} | {end}") == []
}

test "a side is left out if its ends are within 0.01 mm in both x and y" {
  expect meetings("v 0o 0 | 100 0 | 99.99 -0.01 | 100 100 | 0 100 | 0 0") == []
  expect meetings("v 0o 0 | 100 0 | {each("99.989999 -0.01", "99.99 -0.010001")} | 100 100 | 0 0")
    == [(29, 27)]

  // The last side overshoots the first, and a short one comes back.
  expect meetings("v 0o 0 | 0 0 | 100 0 | 100 100 | 0 100 | 0.01 -0.01 | 0 0") == []
}

test "an arc meets a side by its bulge, even with a notch's line before its end" {
  notch = each("", "| 100 20t 5")
  expect meetings("v 0o 0 | 100 0 | 100 50 -50 {notch} | 0 50 | 0 0") == [(29, 27)]
  expect meetings("v 0o 0 | 100 0 | 100 50 {each("50", "-50.1")} {notch} | 0 50 | 0 0") == []
  expect meetings("v 0o 0 -50 | 100 0 | 100 100 -50 | 0 100 | 0 0") == [(29, 27)]
}

test "an open contour isn't rejected for meeting itself too" {
  expect meetings("v 0o 0 | 100 100 | 100 0 | 0 100 | 0 50") == []
}
