// Reads an AK or an IK block, which is one contour. Each line is
// `[face] x [mark] y [notch] [radius] [up to two bevels, each an angle and a depth]`.
import ./blocks { Block, Line }
import ./coverage { has_all_nodes, has_line, has_node }
import ./faces { Face, Position }
import ./fields { Carried, Fields }
import ./findings { Rejection, malformed }
import ./numbers { Number }
import ./outline { Corner, radius_rounding, spot_of }
import ./soundness { first_point, last_point, leaves_start, points_of, returns_to_start }

// An outer contour is the face's outline, and an inner one is a cut-out.
pub table ContourKind | title: Str {
  outer               | "outer contour"
  inner               | "inner contour"
}

// A line marked t or w isn't a point, but describes the notch that the points around it cut. Some
// files give a corner by that line alone, so the cut may or may not pass through it. A w line also
// drills a circle of its radius.
pub type Role = point | notch | drilled_notch

// One line of a contour. A point's radius, if it isn't 0, makes the way to the next point an arc of
// at most half a circle, which runs counterclockwise if the radius is positive.
pub data Node { at: Position, role: Role, radius: Number, has_bevel: Bool }

pub fn Node.is_point(self) -> Bool { @role == :point }
pub fn Node.is_notch(self) -> Bool { @role != :point }

pub fn Node.corner(self) -> Corner { Corner { spot: spot_of(@at.x, @at.y), radius: F64(@radius) } }

// In the file's order. Two arcs make a circle, so three points are the fewest that can enclose
// anything.
pub type Nodes = List<Node> where it.count(node => node.is_point()) >= 3

pub data Contour { line: Int, kind: ContourKind, face: Face, nodes: Nodes }

pub fn Contour.points(self) -> List<Node> {
  claim identical(result, points_of(self))

  @nodes.filter(node => node.is_point())
}

pub fn Contour.first(self) -> Position {
  claim result == first_point(self)

  @nodes.first_where(node => node.is_point())?.at else panic("a contour has points")
}

pub fn Contour.last(self) -> Position {
  claim result == last_point(self)

  @nodes.last_where(node => node.is_point())?.at else panic("a contour has points")
}

pub fn Contour.has_notch(self) -> Bool { @nodes.any(node => node.is_notch()) }

pub fn Contour.is_closed(self) -> Bool {
  claim result == returns_to_start(self)

  @last().is_same_place(@first())
}

// A contour as its points draw it, or with each notch's line as a sharp corner too.
pub type Reading = drawn | sharp

// Where the cut goes, in turn. The last corner is joined to the first.
pub fn Contour.corners(self, reading: Reading) -> List<Corner> {
  if reading == :drawn { return @points().map(point => point.corner()) }

  // The way to a notch is straight, and so is the way on from it.
  List.filled_by(@nodes.size, index => {
    (node, next) = (@nodes[index], @nodes[(index + 1) % @nodes.size])
    corner = node.corner()
    if node.is_notch() or next.is_notch() { Corner { ..corner, radius: 0 } } else { corner }
  })
}

// Fails with the first fault, since a contour that lacks a point has a different shape.
pub fn parse(block: Block, kind: ContourKind) -> Contour fails Rejection {
  claim if succeeds { result.kind == kind and has_all_nodes(result, block) }
  claim if succeeds { leaves_start(result) }
  claim if fails rejection {
    has_line(block, rejection.line) and rejection.reason is :malformed(_)
  }

  var carried = Carried(), nodes = List<Node>()
  lines = block.data_lines()
  for index, line in lines {
    invariant every done in lines[..index] { has_node(nodes, done.number) }

    node = parse_line(line, edit carried) catch e { fail malformed(line.number, e.why) }
    if nodes.first() is some(first) and first.at.face != node.at.face {
      fail malformed(line.number, "the contour moves to another face")
    }

    nodes.push(node)
  }

  points = nodes.filter(node => node.is_point())
  if points.size < 3 {
    fail malformed(block.line, "a closed contour needs at least 3 points")
  }

  // With a radius, it may mean a circle, but it doesn't say where that lies.
  if points.all(point => point.at.is_same_place(points[0].at)) {
    fail malformed(block.line, "the contour has all of its points at one place")
  }

  for index in 1..points.size {
    if not arc_reaches(points[index - 1], points[index].at) {
      fail malformed(points[index - 1].at.line, "the radius is too small to reach the next point")
    }
  }

  Contour { line: block.line, kind: kind, face: points[0].at.face, nodes }
}

fn arc_reaches(point: Node, next: Position) -> Bool {
  chord = F64(next.x - point.at.x).hypot(F64(next.y - point.at.y))
  point.radius == 0 or F64(point.radius).abs() + radius_rounding >= chord / 2
}

fn parse_line(line: Line, edit carried: Carried) -> Node {
  claim if succeeds { result.at.line == line.number }

  var fields = Fields(line)
  at = fields.position(edit carried)
  role = parse_role(edit fields)
  radius: Number = if fields.is_finished() { 0 } else { fields.number("the radius") }

  var has_bevel = false
  for _ in 0..4 {
    if not fields.is_finished() and fields.number("the bevel") != 0 { has_bevel = true }
  }

  fields.finish()
  Node { at, role, radius, has_bevel }
}

fn parse_role(edit fields: Fields) -> Role {
  if fields.accept("w") { return :drilled_notch }
  if fields.accept("t") { :notch } else { :point }
}
