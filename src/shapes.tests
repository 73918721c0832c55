// Holes and contours for the generated tests, and a plain model of whether they overlap. Each is a
// rounded rectangle, so the model needs arcs, sides and winding only at a notch, and shares nothing
// with the code.
import vectors { Vec2, vec2 }
import ./samples { header_with }

// Sizes are in steps of 25 mm, so that shapes often touch exactly.
const step = 25
type Steps = Int where 0 <= it <= 4
type Place = Int where 0 <= it <= 14

// A rectangle, which may be just a line or a point, and all that's within `radius` of it.
data Pad { start: Vec2<F64>, along: Vec2<F64>, length: F64, width: Int, radius: Int }

fn level_pad(x: Int, y: Int, length: Int, width: Int, radius: Int) -> Pad {
  Pad { start: vec2(F64(x), F64(y)), along: vec2(1.0, 0.0), length: F64(length), width, radius }
}

fn line_pad(from: Vec2<F64>, to: Vec2<F64>) -> Pad {
  length = (to - from).length()
  along = if length == 0 { vec2(1.0, 0.0) } else { (to - from) / length }
  Pad { start: from, along, length, width: 0, radius: 0 }
}

fn Pad.across(self) -> Vec2<F64> { vec2(-@along.y, @along.x) }

// Counterclockwise from the start.
fn Pad.corners(self) -> [Vec2<F64>; 4] {
  (ahead, aside) = (@along * @length, @across() * F64(@width))
  [@start, @start + ahead, @start + ahead + aside, @start + aside]
}

// The way that the side from each corner faces.
fn Pad.normals(self) -> [Vec2<F64>; 4] { [-@across(), @along, @across(), -@along] }

fn Pad.reach(self, direction: Vec2<F64>) -> F64 {
  var farthest = -F64.infinity()
  for corner in @corners() { farthest = max(farthest, corner.dot(direction)) }
  farthest + F64(@radius)
}

// The widest empty strip between the two, which is negative if they overlap. It faces along a
// side's normal, or from one corner to another.
fn Pad.gap_to(self, other: Pad) -> F64 {
  var directions = List<Vec2<F64>>()
  directions.extend(@normals())
  directions.extend(other.normals())
  for from in @corners() {
    for to in other.corners() {
      if to != from { directions.push((to - from) / (to - from).length()) }
    }
  }

  var widest = -F64.infinity()
  for direction in directions {
    widest = max(widest, -other.reach(-direction) - @reach(direction))
  }

  widest
}

// How far the other is inside this one, which is negative if it sticks out.
fn Pad.margin_around(self, other: Pad) -> F64 {
  var least = F64.infinity()
  for corner in other.corners() {
    depth = -@gap_to(Pad { ..other, start: corner, length: 0, width: 0, radius: 0 })
    least = min(least, depth - F64(other.radius))
  }

  least
}

// A contour's point, with the radius of the way to the next.
pub data Vertex { x: Int, y: Int, radius: Int = 0 }

fn whole(value: F64) -> Int { value.round().to_int() else panic("the shapes are small") }

fn vertex(spot: Vec2<F64>, radius: Int) -> Vertex {
  Vertex { x: whole(spot.x), y: whole(spot.y), radius }
}

// Counterclockwise. An end with no width is one half circle.
fn Pad.vertices(self) -> List<Vertex> {
  var all = List<Vertex>()
  for side, normal in @normals() {
    if @width == 0 and side % 2 == 1 { continue }
    out = normal * F64(@radius)
    all.push(vertex(@corners()[side] + out, 0))
    if @radius > 0 { all.push(vertex(@corners()[(side + 1) % 4] + out, @radius)) }
  }

  all
}

type Fifteenths = Int where -24 <= it <= 24
pub data Sweep { length: Steps, width: Steps, turn: Fifteenths }

pub table Bit | diameter: Int {
  bolt        | 22
  pipe        | 50
  duct        | 150
  mark        | 0
}

// A round hole, or a slot if it has a sweep.
pub data Drill { bit: Bit, sweep: Sweep? }

// The slot's length, width and angle.
pub fn Drill.slot(self) -> (Int, Int, Int)? {
  @sweep.map(sweep => (sweep.length * step, sweep.width * step, sweep.turn * 15))
}

// What follows the y on a hole's line.
pub fn Drill.fields(self) -> Text {
  size = if @bit == :mark { "m 0" } else { " {@bit.diameter}" }
  (length, width, angle) = @slot() else return size
  "{size} 0l {length} {width} {angle}"
}

fn Drill.pad(self, x: Int, y: Int) -> Pad {
  (length, width, angle) = @slot() else (0, 0, 0)
  along = vec2(F64(angle).to_radians().cos(), F64(angle).to_radians().sin())
  Pad { ..level_pad(x, y, length, width, @bit.diameter / 2), along }
}

// The least and the greatest x of the hole.
pub fn Drill.extent(self, x: Int) -> (F64, F64) {
  pad = @pad(x, 0)
  (-pad.reach(vec2(-1.0, 0.0)), pad.reach(vec2(1.0, 0.0)))
}

// A hole may overlap a contour by 0.001 mm, but a center mark has to stay that far from it.
pub fn Drill.clearance(self) -> F64 {
  if @bit == :mark { 0.001 } else { -0.001 }
}

// The shapes are drawn on a short beam, so that they're often near both of its ends.
pub const beam_length = 500
pub const short_beam_fields = header_with(10, "{beam_length}")

// How the report names each edge of the uncut beam that the hole passes.
pub fn Drill.passed_edges(self, x: Int, y: Int, is_web: Bool) -> List<Text> {
  limits: List<(Vec2<F64>, Int, Text)> = [
    (vec2(-1.0, 0.0), 0, "past the beam's start at x 0.00"),
    (vec2(1.0, 0.0), beam_length, "past the beam's end at x 500.00"),
  ]
    + if is_web {
      [
        (vec2(0.0, -1.0), -24, "below y 24.00, where the bottom flange begins"),
        (vec2(0.0, 1.0), 376, "above y 376.00, where the top flange begins"),
      ]
    } else {
      [
        (vec2(0.0, -1.0), 0, "past the bottom edge at y 0.00"),
        (vec2(0.0, 1.0), 300, "past the top edge at y 300.00"),
      ]
    }

  pad = @pad(x, y)
  limits.filter(it => pad.reach(it.0) > F64(it.1) + 0.0000005).map(it => it.2)
}

// The index of the first of an outer contour's points that's more than 1 mm outside the beam.
pub fn first_beyond_beam(vertices: [Vertex], is_web: Bool) -> Int? {
  top = if is_web { 400 } else { 300 }
  vertices.find_where(it => max(max(-it.x, it.x - beam_length), max(-it.y, it.y - top)) > 1)
}

// The angles of one end, in steps of 5 degrees.
type Fives = Int where -20 <= it <= 20
pub data Saw { web: Fives = 0, flanges: Fives = 0 }

// The beam's two ends, which are square unless they're given.
pub data Saws { start: Saw = Saw {}, end: Saw = Saw {} }

// In the header's order.
pub fn Saws.angles(self) -> List<Int> {
  [@start.web, @end.web, @start.flanges, @end.flanges].map(fives => fives * 5)
}

fn slope(fives: Fives) -> F64 { F64(fives.abs() * 5).to_radians().tan() }

pub fn Saw.stretch(self) -> F64 { 400 * slope(@web) + 300 * slope(@flanges) }

// Whether the cut, leaning one way or another, takes steel that's this far from its end.
pub fn Saw.may_reach(self, distance: F64) -> Bool {
  max(@web.abs(), @flanges.abs()) * 5 >= 90 or @stretch() > distance + 0.001
}

// A cut-out is a rectangle, a circle or anything between, and a tilted one rises by 3 in 4.
pub data CutOut { x: Place, y: Place, length: Steps, width: Steps, radius: Steps, is_tilted: Bool }

fn CutOut.pad(self) -> Pad {
  least = if @radius == 0 { 1 } else { 0 }
  (length, width) = (max(@length, least) * step, max(@width, least) * step)
  level = level_pad(@x * step, @y * step, length, width, @radius * step)
  if @is_tilted { Pad { ..level, along: vec2(0.8, 0.6) } } else { level }
}

// An outline with rounded corners, whose top left one may be coped. The cope's own corner is
// `cope_radius` round, and hollow.
pub data Sheet { left: Steps, bottom: Steps, radius: Steps, cope_radius: Steps? }

const sheet_right = 450
const sheet_top = 350
const cope_right = 225
const cope_bottom = 225

fn Sheet.pad(self) -> Pad {
  (left, bottom, radius) = (@left * step, @bottom * step, @radius * step)
  (length, width) = (sheet_right - left - 2 * radius, sheet_top - bottom - 2 * radius)
  level_pad(left + radius, bottom + radius, length, width, radius)
}

fn Sheet.cope(self) -> Pad? {
  radius = try @cope_radius * step
  level_pad(cope_right - radius - 1000, cope_bottom + radius, 1000, 1000, radius)
}

fn Sheet.vertices(self) -> List<Vertex> {
  all = @pad().vertices()
  cope = @cope() else return all
  (before, after) = if @radius == 0 { (3, 4) } else { (5, 7) }
  var coped = copy all[..before]
  coped.extend([
    Vertex { x: cope_right, y: sheet_top },
    Vertex { x: cope_right, y: cope_bottom + cope.radius, radius: -cope.radius },
    Vertex { x: cope_right - cope.radius, y: cope_bottom },
    Vertex { x: @left * step, y: cope_bottom },
  ])
  coped + all[after..]
}

pub type Shape = outer(Sheet) | inner(CutOut)

// The same shape can be drawn from any of its points, and either way around.
pub data Drawing { shape: Shape, first: u8, is_clockwise: Bool }

pub fn Drawing.code(self) -> Str {
  if @shape is :outer(_) { "AK" } else { "IK" }
}

// The last one is the first again.
pub fn Drawing.vertices(self) -> List<Vertex> {
  all = match @shape {
    :outer(sheet) => sheet.vertices()
    :inner(cut_out) => cut_out.pad().vertices()
  }

  List.filled_by(all.size + 1, count => {
    index = (Int(@first) + if @is_clockwise { -count } else { count }).floor_mod(all.size)
    backward = -all[(index - 1).floor_mod(all.size)].radius
    Vertex { ..all[index], radius: if @is_clockwise { backward } else { all[index].radius } }
  })
}

pub fn Drawing.cuts_into(self, drill: Drill, x: Int, y: Int) -> Bool {
  hole = drill.pad(x, y)
  needed = drill.clearance()
  match @shape {
    :outer(sheet) => sheet.pad().margin_around(hole) < needed
      or (sheet.cope() is some(cope) and cope.gap_to(hole) < needed)
    :inner(cut_out) => cut_out.pad().gap_to(hole) < needed
  }
}

// Whether this, as the web's outline, lacks the middle of the flange anywhere that the hole is. A
// sheet never reaches the top flange, and has no dent along the bottom one.
pub fn Drawing.lacks_flange(self, drill: Drill, x: Int, is_top: Bool) -> Bool {
  :outer(sheet) = @shape else return false
  (left, right) = drill.extent(x)
  is_top or [left, right].any(end => {
    spot = Pad { ..level_pad(0, 0, 0, 0, 0), start: vec2(end, 12.0) }
    sheet.pad().margin_around(spot) < drill.clearance()
  })
}

fn Vertex.spot(self) -> Vec2<F64> { vec2(F64(@x), F64(@y)) }

// A notch line, which is marked w if it's drilled, and otherwise t.
pub data Notch { x: Int, y: Int, is_drilled: Bool, radius: Int }

fn Notch.spot(self) -> Vec2<F64> { vec2(F64(@x), F64(@y)) }

// What follows the y on its line.
pub fn Notch.fields(self) -> Text { "{if @is_drilled { "w" } else { "t" }} {@radius}" }

// From the drill's center to the circle that this notch cuts, if it cuts one.
pub fn Notch.distance_to(self, drill: Drill, x: Int, y: Int) -> F64? {
  if not @is_drilled { return none }
  max(level_pad(@x, @y, 0, 0, 0).gap_to(drill.track(x, y)), 0) - F64(@radius.abs())
}

pub fn Notch.cuts_into(self, drill: Drill, x: Int, y: Int) -> Bool {
  @distance_to(drill, x, y) is some(distance) and F64(drill.bit.diameter) / 2 - distance > 0.001
}

// A place on the short beam, in steps of 25 mm.
pub type Station = Int where 0 <= it <= 19
type SignedSteps = Int where -8 <= it <= 8

// What a test generates to get a Notch.
pub data AnyNotch { x: Station, y: Station, is_drilled: Bool, radius: SignedSteps }

pub fn AnyNotch.on_grid(self) -> Notch {
  Notch { x: @x * step, y: @y * step, is_drilled: @is_drilled, radius: @radius * step }
}

// The model of a Drawing can only take a notch as a corner here, and after the second point.
pub fn AnyNotch.near_origin(self) -> Notch { Notch { ..@on_grid(), x: 7, y: 9 } }

// 1 inside a counterclockwise triangle, -1 inside a clockwise one, and 0 outside.
fn triangle_winding(corners: [Vec2<F64>; 3], spot: Vec2<F64>) -> Int {
  lefts = [0, 1, 2].count(at => (corners[(at + 1) % 3] - corners[at]).cross(spot - corners[at]) > 0)
  if lefts == 3 { 1 } else if lefts == 0 { -1 } else { 0 }
}

// The same, for what lies between an arc and its chord.
fn bulge_winding(from: Vertex, to: Vertex, spot: Vec2<F64>) -> Int {
  if from.radius == 0 { return 0 }
  (chord, radius) = (line_pad(from.spot(), to.spot()), F64(from.radius))
  inward = chord.across() * F64(from.radius.sign())
  depth = max(radius * radius - chord.length * chord.length / 4, 0).sqrt()
  center = (from.spot() + to.spot()) / 2 + inward * depth
  is_inside = (spot - center).length() < radius.abs() and (spot - from.spot()).dot(inward) < 0
  if is_inside { from.radius.sign() } else { 0 }
}

// Whether a pad that's on the steel as it's drawn is off it once the cut detours through the notch.
fn Drawing.detour_cuts(self, notch: Notch, pad: Pad, clearance: F64) -> Bool {
  (from, to) = (@vertices()[1], @vertices()[2])
  if [from, to].any(end => line_pad(end.spot(), notch.spot()).gap_to(pad) < clearance) {
    return true
  }

  // This is nudged off the chord, where the triangle and the bulge meet.
  spot = pad.start + vec2(0.00001, 0.000017)
  drawn = if @shape is :inner(_) { 0 } else if @is_clockwise { -1 } else { 1 }
  sharp = drawn
    - bulge_winding(from, to, spot)
    + triangle_winding([from.spot(), notch.spot(), to.spot()], spot)
  (sharp == 0) != (drawn == 0)
}

pub fn Drawing.notch_cuts_into(self, notch: Notch, drill: Drill, x: Int, y: Int) -> Bool {
  @detour_cuts(notch, drill.pad(x, y), drill.clearance())
}

// The same, for a hole in the bottom flange, which is a level line as the web's outline sees it.
pub fn Drawing.notch_takes_flange(self, notch: Notch, drill: Drill, x: Int) -> Bool {
  (left, right) = drill.extent(x)
  short = 0.001 - drill.clearance()
  @shape is :outer(_)
    and @detour_cuts(notch, line_pad(vec2(left + short, 12.0), vec2(right - short, 12.0)), 0.001)
}

// What the drill's center covers.
fn Drill.track(self, x: Int, y: Int) -> Pad { Pad { ..@pad(x, y), radius: 0 } }

// The least and the greatest x, and then y, of the drill's center.
pub fn Drill.bounds(self, x: Int, y: Int) -> (F64, F64, F64, F64) {
  (track, right, up) = (@track(x, y), vec2(1.0, 0.0), vec2(0.0, 1.0))
  (-track.reach(-right), track.reach(right), -track.reach(-up), track.reach(up))
}

pub fn Drill.distance_to(self, x: Int, y: Int, other: Drill, other_x: Int, other_y: Int) -> F64 {
  max(@track(x, y).gap_to(other.track(other_x, other_y)), 0)
}

// From a hole that's on the steel. A notch only adds the two lines that join it to its neighbors.
pub fn Drawing.distance_to(self, drill: Drill, x: Int, y: Int, notch: Notch?) -> F64 {
  track = drill.track(x, y)
  var least = match @shape {
    :outer(sheet) =>
      min(sheet.pad().margin_around(track), sheet.cope()?.gap_to(track) else F64.infinity())
    :inner(cut_out) => cut_out.pad().gap_to(track)
  }

  if notch is some(it) {
    for end in @vertices()[1..3] {
      least = min(least, line_pad(end.spot(), it.spot()).gap_to(track))
    }
  }

  least
}

// Where this, as the web's outline, cuts the middle of the bottom flange, which it has to reach.
pub fn Drawing.flange_ends(self, notch: Notch?) -> List<F64> {
  :outer(sheet) = @shape else return []
  radius = F64(sheet.radius * step)
  inset = if radius == 0 { 0.0 } else { radius * (1 - (1 - 12 / radius).asin().cos()) }
  var ends: List<F64> = [F64(sheet.left * step) + inset, F64(sheet_right) - inset]
  for end in @vertices()[1..3] {
    if notch is some(it) and end.y > 12 {
      ends.push(it.spot().mix(end.spot(), F64(12 - it.y) / F64(end.y - it.y)).x)
    }
  }

  ends
}

// An outer contour of any size and place, which has the shape that a cut-out would have.
pub data Piece { shape: CutOut, first: u8, is_clockwise: Bool }

pub fn Piece.vertices(self) -> List<Vertex> {
  Drawing { shape: :inner(@shape), first: @first, is_clockwise: @is_clockwise }.vertices()
}

pub fn Piece.middle(self) -> (Int, Int) {
  corners = @shape.pad().corners()
  spot = (corners[0] + corners[2]) / 2
  (whole(spot.x), whole(spot.y))
}

pub fn Piece.holds(self, drill: Drill, x: Int, y: Int) -> Bool {
  @shape.pad().margin_around(drill.pad(x, y)) >= drill.clearance()
}

// Pieces that touch aren't apart.
pub fn Piece.is_apart_from(self, other: Piece) -> Bool {
  @shape.pad().gap_to(other.shape.pad()) >= 0.001
}
