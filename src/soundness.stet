// What the claims mean by a sound part. These are written apart from the rules that they judge, and
// share no helper or constant with them, but for `Part.positions`, `Hole.centers`, `written_sides`,
// `EndCut.stretch` and the floating-point geometry. A number's `units` are millionths of a
// millimeter.
import ./contours { Contour, Node, Reading }
import ./cuts { Cut, DrilledCorner }
import ./faces { Edge, End, Face, Position, ShopRule }
import ./findings { Boundary, Doubt, Rejection }
import ./header { Dimensions, Header }
import ./holes { Center, Hole }
import ./part { Part }
import ./sides { WrittenSide, are_touching, written_sides }
import ./tracks { Track }

pub spec fn points_of(contour: Contour) -> [Node] {
  claim result.size >= 3

  contour.nodes.filter(node => node.role is :point)
}

pub spec fn first_point(contour: Contour) -> Position { points_of(contour)[0].at }

pub spec fn last_point(contour: Contour) -> Position {
  points_of(contour)[points_of(contour).size - 1].at
}

pub spec fn returns_to_start(contour: Contour) -> Bool {
  first = first_point(contour)
  last = last_point(contour)
  -10_000 <= last.x.units - first.x.units <= 10_000
    and -10_000 <= last.y.units - first.y.units <= 10_000
}

// The rejection is of this open contour, at its last point.
pub spec fn blames_open_end(rejection: Rejection, contour: Contour) -> Bool {
  not returns_to_start(contour)
    and rejection.line == last_point(contour).line
    and rejection.reason is :open_contour(first, last)
    and first == first_point(contour)
    and last == last_point(contour)
}

pub spec fn reports_open_contours(rejections: [Rejection], contours: [Contour]) -> Bool {
  every contour in contours {
    returns_to_start(contour) or any it in rejections {
      it.line == last_point(contour).line and it.reason is :open_contour(_, _)
    }
  }
}

pub spec fn leaves_start(contour: Contour) -> Bool {
  first = first_point(contour)
  any point in points_of(contour) {
    (point.at.x.units - first.x.units).abs() > 10_000
      or (point.at.y.units - first.y.units).abs() > 10_000
  }
}

pub spec fn long_sides(contour: Contour) -> [WrittenSide] {
  written_sides(contour).filter(side => {
    (side.to.x.units - side.from.at.x.units).abs() > 10_000
      or (side.to.y.units - side.from.at.y.units).abs() > 10_000
  })
}

// This rests on the code. The geometry is in floating point, and is only tested.
fn touch(a: WrittenSide, b: WrittenSide) -> Bool { are_touching(a.shape(), b.shape()) }

// The sides at these indexes touch, and aren't neighbors either way around.
pub spec fn meet(sides: [WrittenSide], earlier: Int, later: Int) -> Bool {
  0 <= earlier < later < sides.size
    and 1 < later - earlier < sides.size - 1
    and touch(sides[earlier], sides[later])
}

spec fn none_meet_before(sides: [WrittenSide], end: Int) -> Bool {
  every later in 0..end {
    every earlier in 0..later { not meet(sides, earlier, later) }
  }
}

pub spec fn is_simple(contour: Contour) -> Bool {
  opaque
  none_meet_before(long_sides(contour), long_sides(contour).size)
}

// The side from `line` is the first that meets an earlier one, and the other is the first it meets.
pub spec fn is_first_meeting(contour: Contour, line: Int, earlier_line: Int) -> Bool {
  opaque
  sides = long_sides(contour)
  any later, side in sides {
    side.from.at.line == line and none_meet_before(sides, later) and any earlier, other in sides {
      other.from.at.line == earlier_line
        and meet(sides, earlier, later)
        and every before in 0..earlier { not meet(sides, before, later) }
    }
  }
}

// The rejection is of this closed contour, where it first meets itself.
pub spec fn blames_meeting(rejection: Rejection, contour: Contour) -> Bool {
  returns_to_start(contour)
    and rejection.reason is :meets_itself(earlier_line)
    and is_first_meeting(contour, rejection.line, earlier_line)
}

pub spec fn reports_meetings(rejections: [Rejection], contours: [Contour]) -> Bool {
  every contour in contours {
    if returns_to_start(contour) {
      is_simple(contour) or any it in rejections { blames_meeting(it, contour) }
    }
  }
}

spec fn shop_edge(rule: ShopRule, face: Face) -> Edge {
  match face {
    :web_front | :web_back => rule.web
    :top_flange => rule.top_flange
    :bottom_flange => rule.bottom_flange
  }
}

pub spec fn has_wrong_mark(at: Position, rule: ShopRule) -> Bool {
  at.mark is :written(edge) and edge != shop_edge(rule, at.face)
}

// The rejection is of this position's wrong mark, and names the right one.
pub spec fn blames_mark(rejection: Rejection, at: Position, rule: ShopRule) -> Bool {
  has_wrong_mark(at, rule)
    and rejection.line == at.line
    and rejection.reason is :wrong_edge(face, marked, expected)
    and face == at.face
    and at.mark == :written(marked)
    and expected == shop_edge(rule, face)
}

pub spec fn reports_wrong_marks(
  rejections: [Rejection],
  positions: [Position],
  rule: ShopRule,
) -> Bool {
  every at in positions {
    if has_wrong_mark(at, rule) {
      any it in rejections { it.line == at.line and it.reason is :wrong_edge(_, _, _) }
    }
  }
}

// Whether the drill, at this center, is wholly on the face of the uncut beam.
pub spec fn drill_fits(center: Center, hole: Hole, size: Dimensions) -> Bool {
  is_web = hole.at.face is :web_front | :web_back
  low = if is_web { size.flange_thickness.units } else { 0 }
  high = if is_web {
    size.height.units - size.flange_thickness.units
  } else {
    size.flange_width.units
  }

  spans_within(center.x.units, hole.diameter.units, 0, size.length.units)
    and spans_within(center.y.units, hole.diameter.units, low, high)
}

spec fn spans_within(middle: Int, width: Int, low: Int, high: Int) -> Bool {
  2 * low <= 2 * middle - width and 2 * middle + width <= 2 * high
}

// Whether the drill, at this center, passes that edge of the uncut beam, and the edge lies where
// the boundary says.
pub spec fn drill_passes(center: Center, hole: Hole, size: Dimensions, edge: Boundary) -> Bool {
  is_web = hole.at.face is :web_front | :web_back
  left = 2 * center.x.units - hole.diameter.units
  right = 2 * center.x.units + hole.diameter.units
  low = 2 * center.y.units - hole.diameter.units
  high = 2 * center.y.units + hole.diameter.units
  match edge {
    :start => left < 0
    :end(x) => x == size.length and right > 2 * x.units
    :bottom_edge => not is_web and low < 0
    :top_edge(y) => not is_web and y == size.flange_width and high > 2 * y.units
    :bottom_flange(y) => is_web and y == size.flange_thickness and low < 2 * y.units
    :top_flange(y) =>
      is_web and y.units == size.height.units - size.flange_thickness.units and high > 2 * y.units
    :outer_contour(_) | :inner_contour(_) => false
  }
}

// Whether the place is within 1 mm of its face of the uncut beam, in both x and y.
spec fn is_near_beam(at: Position, size: Dimensions) -> Bool {
  top = if at.face is :web_front | :web_back { size.height } else { size.flange_width }
  -1_000_000 <= at.x.units <= size.length.units + 1_000_000
    and -1_000_000 <= at.y.units <= top.units + 1_000_000
}

// Only a closed outer contour has to stay on the beam.
pub spec fn stays_on_beam(contour: Contour, size: Dimensions) -> Bool {
  if contour.kind is :outer and returns_to_start(contour) {
    every point in points_of(contour) { is_near_beam(point.at, size) }
  }
}

// The rejection is of this closed outer contour, at its first point that's beyond the beam.
pub spec fn blames_outline(rejection: Rejection, contour: Contour, size: Dimensions) -> Bool {
  opaque
  contour.kind is :outer and returns_to_start(contour) and any index, point in points_of(contour) {
    rejection.line == point.at.line
      and rejection.reason is :beyond_beam(at)
      and at == point.at
      and not is_near_beam(at, size)
      and every earlier in points_of(contour)[..index] { is_near_beam(earlier.at, size) }
  }
}

pub spec fn reports_outlines(rejections: [Rejection], part: Part) -> Bool {
  header = part.header else return true
  every contour in part.contours {
    stays_on_beam(contour, header.dimensions)
      or any it in rejections { blames_outline(it, contour, header.dimensions) }
  }
}

pub spec fn shares_plate(a: Face, b: Face) -> Bool {
  a == b or (a is :web_front | :web_back and b is :web_front | :web_back)
}

// These do rest on the code. The geometry is in floating point, and is only tested.
spec fn cuts_into(contour: Contour, hole: Hole, reading: Reading) -> Bool {
  Cut(contour, reading).removes_part_of(Track(hole))
}

spec fn lie_apart(a: Contour, b: Contour, reading: Reading) -> Bool {
  Cut(a, reading).is_apart_from(Cut(b, reading))
}

spec fn lacks_flange(contour: Contour, hole: Hole, size: Dimensions, reading: Reading) -> Bool {
  Cut(contour, reading).lacks_flange_at(hole, size)
}

fn is_in_circle(hole: Hole, notch: Node) -> Bool {
  DrilledCorner(notch).removes_part_of(Track(hole))
}

// The hole is wholly inside one piece of its flange, and this contour goes around another.
pub spec fn is_other_piece(contour: Contour, hole: Hole, all: [Contour], reading: Reading) -> Bool {
  hole.at.face is :top_flange | :bottom_flange and contour.kind is :outer and any home in all {
    home.kind is :outer
      and home.face == hole.at.face
      and returns_to_start(home)
      and not cuts_into(home, hole, reading)
      and lie_apart(home, contour, reading)
  }
}

pub spec fn cuts_away(contour: Contour, hole: Hole, all: [Contour], reading: Reading) -> Bool {
  returns_to_start(contour)
    and shares_plate(contour.face, hole.at.face)
    and cuts_into(contour, hole, reading)
    and not is_other_piece(contour, hole, all, reading)
}

pub spec fn clears_contours(hole: Hole, contours: [Contour], reading: Reading) -> Bool {
  opaque
  every contour in contours { not cuts_away(contour, hole, contours, reading) }
}

pub spec fn names_contour(boundary: Boundary, contour: Contour) -> Bool {
  match contour.kind {
    :outer => boundary is :outer_contour(line) and line == contour.line
    :inner => boundary is :inner_contour(line) and line == contour.line
  }
}

pub spec fn reaches_past(hole: Hole, boundary: Boundary, size: Dimensions, all: [Contour]) -> Bool {
  opaque
  any contour in all {
    names_contour(boundary, contour)
      and shares_plate(contour.face, hole.at.face)
      and cuts_away(contour, hole, all, :drawn)
  } or any center in hole.centers() { drill_passes(center, hole, size, boundary) }
}

spec fn outlines(contour: Contour, face: Face) -> Bool {
  contour.kind is :outer and returns_to_start(contour) and shares_plate(contour.face, face)
}

pub spec fn has_outline(face: Face, contours: [Contour]) -> Bool {
  any contour in contours { outlines(contour, face) }
}

// The contour is the web's outline, and lacks the hole's flange, which has no outline of its own.
pub spec fn leaves_flange_out(
  contour: Contour,
  hole: Hole,
  size: Dimensions,
  all: [Contour],
  reading: Reading,
) -> Bool {
  outlines(contour, :web_front)
    and not has_outline(hole.at.face, all)
    and lacks_flange(contour, hole, size, reading)
}

pub spec fn keeps_flange(
  hole: Hole,
  size: Dimensions,
  contours: [Contour],
  reading: Reading,
) -> Bool {
  every contour in contours {
    not leaves_flange_out(contour, hole, size, contours, reading)
  }
}

// The end is angled, and the drill goes more than 0.001 mm into what its cut may take.
spec fn reaches_angled_cut(hole: Hole, end: End, header: Header) -> Bool {
  cut = if end is :start { header.start_cut } else { header.end_cut }
  if cut.web.units == 0 and cut.flanges.units == 0 { return false }
  stretch = cut.stretch(header.dimensions) else return true
  any center in hole.centers() {
    left = 2 * center.x.units - hole.diameter.units
    right = 2 * center.x.units + hole.diameter.units
    match end {
      :start => left < 2 * (stretch.units - 1000)
      :end => right > 2 * (header.dimensions.length.units - stretch.units + 1000)
    }
  }
}

pub spec fn clears_end(hole: Hole, end: End, header: Header, contours: [Contour]) -> Bool {
  flanges = if end is :start { header.start_cut.flanges } else { header.end_cut.flanges }
  has_outline(hole.at.face, contours)
    or (has_outline(:web_front, contours) and flanges.units == 0)
    or not reaches_angled_cut(hole, end, header)
}

pub spec fn fails_contour(
  line: Int,
  hole: Hole,
  size: Dimensions,
  all: [Contour],
  reading: Reading,
) -> Bool {
  any contour in all {
    contour.line == line
      and (cuts_away(contour, hole, all, reading)
        or leaves_flange_out(contour, hole, size, all, reading))
  }
}

pub spec fn has_notches(contours: [Contour]) -> Bool {
  any contour in contours {
    returns_to_start(contour) and any node in contour.nodes { node.role is not :point }
  }
}

pub spec fn closed_contours(contours: [Contour]) -> [Contour] {
  contours.filter(contour => returns_to_start(contour))
}

pub spec fn drilled_notches(contour: Contour) -> [Node] {
  contour.nodes.filter(node => node.role is :drilled_notch)
}

// One of the contour's drilled corners takes some of the hole's steel.
pub spec fn drills_away(contour: Contour, hole: Hole) -> Bool {
  opaque
  shares_plate(contour.face, hole.at.face)
    and any notch in drilled_notches(contour) { is_in_circle(hole, notch) }
}

// The drilled corner on this line is the contour's first that takes some of the hole's steel.
pub spec fn first_drills_away(line: Int, contour: Contour, hole: Hole) -> Bool {
  opaque
  notches = drilled_notches(contour)
  shares_plate(contour.face, hole.at.face) and any index, notch in notches {
    notch.at.line == line
      and is_in_circle(hole, notch)
      and every earlier in 0..index { not is_in_circle(hole, notches[earlier]) }
  }
}

pub spec fn clears_drilled_corners(hole: Hole, contours: [Contour]) -> Bool {
  opaque
  every contour in closed_contours(contours) { not drills_away(contour, hole) }
}

pub proof fn only_notches_drill(hole: Hole, contours: [Contour]) {
  claim has_notches(contours) or clears_drilled_corners(hole, contours)
}

pub spec fn is_first_drilled_corner(line: Int, hole: Hole, contours: [Contour]) -> Bool {
  opaque
  closed = closed_contours(contours)
  any index, contour in closed {
    first_drills_away(line, contour, hole)
      and every earlier in 0..index { not drills_away(closed[earlier], hole) }
  }
}

// Nothing in the file leaves it open whether the hole is on the steel.
pub spec fn is_beyond_doubt(hole: Hole, header: Header, contours: [Contour]) -> Bool {
  opaque
  keeps_flange(hole, header.dimensions, contours, :drawn)
    and clears_end(hole, :start, header, contours)
    and clears_end(hole, :end, header, contours)
    and if has_notches(contours) {
      clears_contours(hole, contours, :sharp)
        and keeps_flange(hole, header.dimensions, contours, :sharp)
    }
    and clears_drilled_corners(hole, contours)
}

// The hole has this doubt, and none that comes before it.
pub spec fn is_first_doubt(doubt: Doubt, hole: Hole, header: Header, all: [Contour]) -> Bool {
  opaque
  size = header.dimensions
  match doubt {
    :missing_flange(line) => any contour in all {
      contour.line == line and leaves_flange_out(contour, hole, size, all, :drawn)
    }
    :angled_cut(which) => keeps_flange(hole, size, all, :drawn)
      and (which is :start or clears_end(hole, :start, header, all))
      and not clears_end(hole, which, header, all)
    :notches(line) => keeps_flange(hole, size, all, :drawn)
      and clears_end(hole, :start, header, all)
      and clears_end(hole, :end, header, all)
      and has_notches(all)
      and fails_contour(line, hole, size, all, :sharp)
    :drilled_corner(line) => keeps_flange(hole, size, all, :drawn)
      and clears_end(hole, :start, header, all)
      and clears_end(hole, :end, header, all)
      and clears_contours(hole, all, :sharp)
      and keeps_flange(hole, size, all, :sharp)
      and is_first_drilled_corner(line, hole, all)
  }
}

// The hole isn't surely off its face, and this is the first doubt about it.
pub spec fn is_in_doubt(hole: Hole, doubt: Doubt, header: Header, all: [Contour]) -> Bool {
  opaque
  every center in hole.centers() { drill_fits(center, hole, header.dimensions) }
    and clears_contours(hole, all, :drawn)
    and is_first_doubt(doubt, hole, header, all)
}

// The hole on the rejection's line is off its face, or in doubt, for the reason that it gives.
pub spec fn blames_hole(rejection: Rejection, part: Part) -> Bool {
  opaque
  header = part.header else return false
  any hole in part.holes {
    rejection.line == hole.at.line and match rejection.reason {
      :off_face(at, boundary) =>
        at == hole.at and reaches_past(hole, boundary, header.dimensions, part.contours)
      :maybe_off_face(at, doubt) =>
        at == hole.at and is_in_doubt(hole, doubt, header, part.contours)
      else => false
    }
  }
}

// Whether the part has the fault that the rejection names, at the line that it names.
pub spec fn is_deserved(rejection: Rejection, part: Part, rule: ShopRule) -> Bool {
  opaque
  match rejection.reason {
    :open_contour(_, _) => any contour in part.contours { blames_open_end(rejection, contour) }
    :meets_itself(_) => any contour in part.contours { blames_meeting(rejection, contour) }
    :beyond_beam(_) => part.header is some(header)
      and any contour in part.contours { blames_outline(rejection, contour, header.dimensions) }
    :wrong_edge(_, _, _) => any at in part.positions() { blames_mark(rejection, at, rule) }
    :off_face(_, _) | :maybe_off_face(_, _) => blames_hole(rejection, part)
    :malformed(_) | :unsupported_shape(_) | :too_near(_, _) => false
  }
}

pub spec fn is_unreadable(rejection: Rejection) -> Bool {
  rejection.reason is :malformed(_) | :unsupported_shape(_)
}

// Every line was read, every contour is closed and doesn't meet itself, no outline is beyond the
// beam, no mark is wrong, and every hole is on the steel.
pub spec fn is_sound(part: Part, rule: ShopRule) -> Bool {
  opaque
  header = part.header else return false
  part.unreadable.is_empty()
    and every contour in part.contours {
      returns_to_start(contour) and is_simple(contour) and stays_on_beam(contour, header.dimensions)
    }
    and every at in part.positions() { not has_wrong_mark(at, rule) }
    and every hole in part.holes {
      every center in hole.centers() { drill_fits(center, hole, header.dimensions) }
        and clears_contours(hole, part.contours, :drawn)
        and is_beyond_doubt(hole, header, part.contours)
    }
}

// The harm to rule out, worded without the rules: the drill is sent to a spot where there's no
// beam.
pub proof fn sound_holes_are_over_the_beam(part: Part, rule: ShopRule) {
  require is_sound(part, rule)

  claim part.header is some(Header { dimensions: size, .. }) and every hole in part.holes {
    if hole.centers() returns _ {
      0 <= hole.at.x <= size.length and 0 <= hole.at.y <= max(size.height, size.flange_width)
    }
  }
}

pub spec fn reports_hole(rejections: [Rejection], hole: Hole) -> Bool {
  any it in rejections { it.line == hole.at.line and it.reason is :off_face(_, _) }
}

pub spec fn reports_doubt(rejections: [Rejection], hole: Hole) -> Bool {
  any it in rejections {
    it.line == hole.at.line and it.reason is :maybe_off_face(_, _)
  }
}

// Each hole that reaches past the uncut beam, or that a closed contour cuts into, is rejected as
// off its face. Any other that's in doubt is rejected too.
pub spec fn reports_holes_off_faces(rejections: [Rejection], part: Part) -> Bool {
  header = part.header else return true
  every hole in part.holes {
    reports_hole(rejections, hole)
      or (every center in hole.centers() { drill_fits(center, hole, header.dimensions) }
        and clears_contours(hole, part.contours, :drawn)
        and (reports_doubt(rejections, hole) or is_beyond_doubt(hole, header, part.contours)))
  }
}
