// Closed shapes of straight lines and arcs. Arcs are worked out as arcs, and not as chords, since a
// hole in the rounded corner of a cope lies between the two.
import math { pi, tau }
import vectors { Vec2, vec2 }
import ./numbers { Exact }

pub type Spot = Vec2<F64>

pub fn spot_of(x: Exact, y: Exact) -> Spot { vec2(F64(x), F64(y)) }

// The radius belongs to the side that leaves this corner. It's 0 for a straight one, positive for a
// counterclockwise arc and negative for a clockwise one. No arc is more than half a circle.
pub data Corner { spot: Spot, radius: F64 = 0 }

// Rounding a half circle's ends and radius to two decimals can leave the radius 0.02 mm from half
// its chord, either way. The last digit keeps floating point from putting just 0.02 over that.
pub const radius_rounding = 0.020_000_001

// Arcs are worked out in floating point, so shapes count as touching within this many millimeters.
// A hole may touch a contour or a drilled corner, and so may overlap it by this much. Two sides
// that come this near meet, and two pieces of a flange that come nearer aren't apart.
pub const slack = 0.001

// More than floating point gets wrong, and far less than a file's last decimal.
pub const float_noise = 0.000_000_001

// `turn` is 1 for counterclockwise, and -1 for clockwise.
data Arc { center: Spot, radius: F64, turn: F64 }

// A straight line or an arc, from one corner to the next.
data Side { start: Spot, end: Spot, arc: Arc? = none }

pub data Circle { center: Spot, radius: F64 }

pub type Outline { sides: List<Side> }

// The last corner is joined to the first.
pub fn Outline.new(corners: [Corner]) -> Outline {
  sides = List.filled_by(corners.size, index => {
    side_from(corners[index], corners[(index + 1) % corners.size].spot)
  })

  Outline { sides }
}

fn side_from(corner: Corner, end: Spot) -> Side {
  start = corner.spot
  chord = end - start
  half = chord.length() / 2
  if corner.radius == 0 or half == 0 { return Side { start, end } }

  // Taken as written, a radius that's 0.01 mm too large can flatten a half circle by millimeters.
  radius = if corner.radius.abs() <= half + radius_rounding { half } else { corner.radius.abs() }
  turn = if corner.radius > 0 { 1.0 } else { -1.0 }
  left = vec2(-chord.y, chord.x) / chord.length()
  center = start + chord / 2 + left * (turn * ((radius - half) * (radius + half)).sqrt())
  Side { start, end, arc: Arc { center, radius, turn } }
}

// A spot is inside if the outline winds around it. One on the outline may go either way.
pub fn Outline.encloses(self, spot: Spot) -> Bool {
  var total = 0.0
  for side in @sides { total += side.angle_seen_from(spot) }
  total.abs() > pi
}

fn Side.angle_seen_from(self, spot: Spot) -> F64 {
  to_start = @start - spot
  to_end = @end - spot
  angle = to_start.cross(to_end).atan2(to_start.dot(to_end))

  // From inside its circle, an arc is always seen to run the way that it turns.
  if @arc is some(arc) and (spot - arc.center).length() < arc.radius and angle * arc.turn < 0 {
    return angle + arc.turn * tau
  }

  angle
}

// Whether the outline passes less than `reach` from the straight path between two spots.
pub fn Outline.comes_within(self, reach: F64, start: Spot, end: Spot) -> Bool {
  path = Side { start, end }
  @sides.any(side => side.distance_to_path(path) < reach)
}

// Whether the two outlines pass less than `reach` from each other.
pub fn Outline.comes_near(self, reach: F64, other: Outline) -> Bool {
  other.sides.any(facing => @sides.any(side => side.distance_to_side(facing) < reach))
}

// How near the two lines come, even if one outline is inside the other.
pub fn Outline.distance_to(self, other: Outline) -> F64 {
  var least = F64.infinity()
  for facing in other.sides {
    for side in @sides { least = min(least, side.distance_to_side(facing)) }
  }

  least
}

// From the circle's rim to the outline or anything inside it. It's negative if they overlap.
pub fn Outline.gap_to(self, circle: Circle) -> F64 {
  if @encloses(circle.center) { return -circle.radius }
  var least = F64.infinity()
  for side in @sides { least = min(least, side.distance_to(circle.center)) }
  least - circle.radius
}

// Each x at which the outline crosses or touches the level line at `y`. A side that runs along the
// line gives just its ends.
pub fn Outline.crossings(self, y: F64) -> List<F64> {
  var found = List<F64>()
  for side in @sides {
    (start, chord) = (side.start, side.end - side.start)
    if (start.y - y).abs() <= float_noise { found.push(start.x) }
    if side.arc is some(arc) {
      found += arc.circle_crossings(y).filter(x => chord.cross(vec2(x, y) - start) * arc.turn < 0)
    } else if (start.y < y) != (side.end.y < y) {
      found.push(start.x + chord.x * (y - start.y) / chord.y)
    }
  }

  found
}

fn Arc.circle_crossings(self, y: F64) -> List<F64> {
  depth = @radius - (y - @center.y).abs()
  if depth < -float_noise { return [] }
  if depth <= float_noise { return [@center.x] }
  aside = (depth * (2 * @radius - depth)).sqrt()
  [@center.x - aside, @center.x + aside]
}

// A side that's to be compared with many others, and the corners of a box that holds it.
pub type BoxedSide { side: Side, low: Spot, high: Spot }

pub fn BoxedSide.new(corner: Corner, end: Spot) -> BoxedSide {
  (start, side) = (corner.spot, side_from(corner, end))

  // No arc is more than half a circle, so none strays farther from its chord than at its middle.
  bulge = side.arc.map(arc => arc.radius - ((start + end) / 2 - arc.center).length()) else 0
  BoxedSide {
    side,
    low: vec2(min(start.x, end.x) - bulge, min(start.y, end.y) - bulge),
    high: vec2(max(start.x, end.x) + bulge, max(start.y, end.y) + bulge),
  }
}

// Whether the two cross, or pass no more than `reach` from each other.
pub fn BoxedSide.is_within(self, reach: F64, other: BoxedSide) -> Bool {
  limit = reach + float_noise

  // Nearly all pairs are settled by their boxes.
  @low.x - other.high.x <= limit
    and other.low.x - @high.x <= limit
    and @low.y - other.high.y <= limit
    and other.low.y - @high.y <= limit
    and @side.distance_to_side(other.side) <= limit
}

inline fn Side.distance_to_side(self, other: Side) -> F64 {
  facing = other.arc else return @distance_to_path(other)
  arc = @arc else return other.distance_to_path(self)
  @distance_to_arc(arc, other, facing)
}

// Two arcs are closest at an end of either, where they cross, or in line with both centers.
fn Side.distance_to_arc(self, arc: Arc, other: Side, facing: Arc) -> F64 {
  var spots: List<Spot> = [@start, @end, other.start, other.end]
  between = facing.center - arc.center
  span = between.length()
  if span > 0 {
    // The circles cross this far along the way between their centers, and this far to each side.
    along = (span * span + arc.radius * arc.radius - facing.radius * facing.radius) / (2 * span)
    aside = max(arc.radius * arc.radius - along * along, 0).sqrt()
    for (ahead, left) in [(along, aside), (along, -aside), (arc.radius, 0.0), (-arc.radius, 0.0)] {
      spots.push(arc.center + (between * ahead + vec2(-between.y, between.x) * left) / span)
    }
  }

  var least = F64.infinity()
  for spot in spots {
    least = min(least, @distance_to(spot) + other.distance_to(spot))
  }

  least
}

// The two are closest at an end of either, where they cross, or where the path is nearest to an
// arc's center.
fn Side.distance_to_path(self, path: Side) -> F64 {
  if path.start == path.end { return @distance_to(path.start) }

  var least = min(
    min(@distance_to(path.start), @distance_to(path.end)),
    min(path.distance_to(@start), path.distance_to(@end)),
  )
  direction = path.end - path.start
  if @arc is some(arc) {
    nearest = path.fraction_nearest(arc.center)
    offset = (path.start + direction * nearest - arc.center).length_squared()
    to_circle = (max(arc.radius * arc.radius - offset, 0) / direction.length_squared()).sqrt()
    for fraction in [nearest - to_circle, nearest, nearest + to_circle] {
      least = min(least, @distance_to(path.spot_at(fraction)))
    }
  } else {
    chord = @end - @start
    if direction.cross(chord) != 0 {
      crossing = (@start - path.start).cross(chord) / direction.cross(chord)
      least = min(least, @distance_to(path.spot_at(crossing)))
    }
  }

  least
}

fn Side.distance_to(self, spot: Spot) -> F64 {
  arc = @arc else return (spot - @spot_at(@fraction_nearest(spot))).length()

  // The nearest spot of the whole circle is on the arc if it's on the side that the arc bulges to.
  outward = spot - arc.center
  on_circle = arc.center + outward.normalize_or_zero() * arc.radius
  if (@end - @start).cross(on_circle - @start) * arc.turn < 0 {
    return (outward.length() - arc.radius).abs()
  }

  min((spot - @start).length(), (spot - @end).length())
}

// How far along the line through a straight side the spot is, from 0 at its start to 1 at its end.
fn Side.fraction_nearest(self, spot: Spot) -> F64 {
  if @start == @end { return 0 }
  (spot - @start).dot(@end - @start) / (@end - @start).length_squared()
}

// A fraction beyond either end of a straight side gives that end.
fn Side.spot_at(self, fraction: F64) -> Spot { @start + (@end - @start) * fraction.clamp(0, 1) }
