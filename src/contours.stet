// Reads an AK or an IK block, which is one contour. Each line is
// `[face] x [mark] y [notch] [radius] [up to two bevels, each an angle and a depth]`.
import ./blocks { Block, Line }
import ./coverage { has_all_points, has_line, has_point }
import ./faces { Face, Position }
import ./fields { Carried, Fields }
import ./findings { Rejection, malformed }
import ./numbers { Number }
import ./outline { radius_rounding }
import ./soundness { leaves_start, returns_to_start }

// An outer contour is the face's outline, and an inner one is a cut-out.
pub table ContourKind | title: Str {
  outer               | "outer contour"
  inner               | "inner contour"
}

// A radius other than 0 makes the way to the next point an arc of at most half a circle, which runs
// counterclockwise if the radius is positive. Only a notch's line is drilled, if it's marked w, and
// that cuts a circle of its radius about it.
pub data Point { at: Position, radius: Number, has_bevel: Bool, is_drilled: Bool }

// Two arcs make a circle, so three points are the fewest that can enclose anything.
pub type Points = List<Point> where it.size >= 3

pub data Contour {
  line: Int,
  kind: ContourKind,
  face: Face,
  points: Points,
  // A line marked t or w describes the notch that the points around it cut. Some files give a
  // corner by that line alone, so the cut may or may not pass through it.
  notches: List<Point>,
}

pub fn Contour.first(self) -> Position { @points[0].at }
pub fn Contour.last(self) -> Position { @points[@points.size - 1].at }

pub fn Contour.is_closed(self) -> Bool {
  claim result == returns_to_start(self)

  @last().is_same_place(@first())
}

// A contour as its points draw it, or with each notch's line as a sharp corner too.
pub type Reading = drawn | sharp

// Where the cut goes, in turn. The last corner is joined to the first.
pub fn Contour.corners(self, reading: Reading) -> List<Point> {
  if reading == :drawn { return @points }

  // The way to a notch is straight, and so is the way on from it.
  var corners = @points.map(point => (point, false)) + @notches.map(notch => (notch, true))
  corners.sort_by(((point, _)) => point.at.line)
  List.filled_by(corners.size, index => {
    (point, is_notch) = corners[index]
    if is_notch or corners[(index + 1) % corners.size].1 {
      Point { ..point, radius: 0 }
    } else {
      point
    }
  })
}

// Fails with the first fault, since a contour that lacks a point has a different shape.
pub fn parse(block: Block, kind: ContourKind) -> Contour fails Rejection {
  claim if succeeds { result.kind == kind and has_all_points(result, block) }
  claim if succeeds { leaves_start(result) }
  claim if fails rejection {
    has_line(block, rejection.line) and rejection.reason is :malformed(_)
  }

  var carried = Carried(), points = List<Point>(), notches = List<Point>()
  var block_face: Face? = none
  lines = block.data_lines()
  for index, line in lines {
    invariant every done in lines[..index] {
      has_point(points, done.number) or has_point(notches, done.number)
    }

    (point, is_notch) = parse_line(line, edit carried) catch e {
      fail malformed(line.number, e.why)
    }

    if block_face is some(face) and face != point.at.face {
      fail malformed(line.number, "the contour moves to another face")
    }

    block_face = point.at.face
    if is_notch { notches.push(point) } else { points.push(point) }
  }

  if points.size < 3 {
    fail malformed(block.line, "a closed contour needs at least 3 points")
  }

  // With a radius, it may mean a circle, but it doesn't say where that lies.
  if points.all(point => point.at.is_same_place(points[0].at)) {
    fail malformed(block.line, "the contour has all of its points at one place")
  }

  for index in 1..points.size {
    if not arc_reaches(points[index - 1], points[index].at) {
      fail malformed(points[index - 1].at.line, "the radius is too small to reach the next point")
    }
  }

  Contour { line: block.line, kind: kind, face: points[0].at.face, points, notches }
}

fn arc_reaches(point: Point, next: Position) -> Bool {
  chord = F64(next.x - point.at.x).hypot(F64(next.y - point.at.y))
  point.radius == 0 or F64(point.radius).abs() + radius_rounding >= chord / 2
}

fn parse_line(line: Line, edit carried: Carried) -> (Point, Bool) {
  claim if succeeds { result.0.at.line == line.number }

  var fields = Fields(line)
  at = fields.position(edit carried)
  is_drilled = fields.accept("w")
  is_notch = is_drilled or fields.accept("t")
  radius: Number = if fields.is_finished() { 0 } else { fields.number("the radius") }

  var has_bevel = false
  for _ in 0..4 {
    if not fields.is_finished() and fields.number("the bevel") != 0 { has_bevel = true }
  }

  fields.finish()
  (Point { at, radius, has_bevel, is_drilled }, is_notch)
}
