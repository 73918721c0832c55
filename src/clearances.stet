// The room that a hole needs around it, once it's known to be on the steel.
import ./cuts { Cuts }
import ./faces { End, Face, Plate }
import ./findings { Obstacle, Rejection, Shortfall }
import ./header { Dimensions, Header }
import ./holes { Hole }
import ./numbers { Exact, Hundredths, NotNegative }
import ./shortfalls {
  blames_edge, blames_root, blames_spacing, has_root, is_at_beam_edge, is_at_contour, is_at_edge,
  is_bolt_over_web, is_mouth_of_another, is_true_shortfall, is_undrawn, keeps_from_beam,
  keeps_from_edges, lacks_edge_distance, reports_bolts_over_web, reports_edge, reports_root,
  reports_shortfalls, reports_spacing, root_need, spacing_need, taking_part, times_diameter,
  to_contour, to_hundredths, to_root,
}
import ./soundness { reports_doubt, reports_hole }
import ./steel { Steel }
import ./tracks { BoxedTrack, Track }

pub type Clearance = Hundredths where 0 <= it <= 100, "has to be from 0 to 100"

// Only those that are given are checked. The root gap is in millimeters, and the rest in diameters.
pub data Clearances {
  edge_distance: Clearance? = none,
  root_gap: Clearance? = none,
  spacing: Clearance? = none,
}

// `earlier` has the rejections of the holes that are off their faces or in doubt.
pub fn rejections(steel: Steel, wanted: Clearances, earlier: [Rejection]) -> List<Rejection> {
  spec part = steel.part
  claim reports_shortfalls(result, taking_part(part.holes, earlier), part, wanted)
  claim every it in result {
    is_true_shortfall(it, taking_part(part.holes, earlier), part, wanted)
  }

  claim every it in result { it.reason is :too_near(_, _) }
  claim if earlier.is_empty() { reports_bolts_over_web(result, part, wanted) }

  if wanted == Clearances {} { return [] }
  holes = measured_holes(steel.part.holes, earlier)

  var found = List<Rejection>()
  if wanted.edge_distance is some(factor) { found += near_edges(holes, factor, steel) }

  if wanted.root_gap is some(gap) { found += near_root(holes, gap, steel.header) }
  if wanted.spacing is some(factor) { found += near_others(holes, factor) }
  found
}

// The others take no part in any clearance, even as neighbors.
fn measured_holes(holes: [Hole], earlier: [Rejection]) -> List<Hole> {
  claim identical(result, taking_part(holes, earlier))

  off_face = earlier.filter(it => it.reason is :off_face(_, _) | :maybe_off_face(_, _))
  lines = Set.of(off_face.map(it => it.line))
  prove every hole in holes {
    lines.has(hole.at.line) == (reports_hole(earlier, hole) or reports_doubt(earlier, hole))
  }

  holes.filter(hole => {
    hole.kind != :center_mark and not lines.has(hole.at.line) and not countersinks_one(hole, holes)
  })
}

// Such a countersink is the mouth of that hole, and not a hole of its own.
fn countersinks_one(hole: Hole, holes: [Hole]) -> Bool {
  claim result == is_mouth_of_another(hole, holes)

  hole.kind == :countersink and holes.any(other => {
    other.at.x == hole.at.x
      and other.at.y == hole.at.y
      and other.at.face.plate == hole.at.face.plate
      and other.kind is :plain | :thread | :left_thread
      and (hole.slot is none or hole.slot == other.slot)
  })
}

fn too_near(hole: Hole, shortfall: Shortfall) -> Rejection {
  Rejection { line: hole.at.line, reason: :too_near(hole.at, shortfall) }
}

fn rounded(value: Exact) -> Hundredths {
  claim result.units == to_hundredths(value.units)

  Hundredths.from_decimal(value, :half_up) else panic("it has fewer digits")
}

// Halving first would round twice.
fn rounded_half(doubled: Exact) -> Hundredths {
  Hundredths.from_ratio(doubled.units, 2_000_000, :half_up) else panic("it has fewer digits")
}

fn diameters(factor: Clearance, diameter: NotNegative) -> Hundredths {
  claim result.units == times_diameter(factor, diameter.units)

  Hundredths.from_ratio(factor.units * diameter.units, 100_000_000, :half_up)
    else panic("it has fewer digits")
}

data Measure { obstacle: Obstacle, distance: Hundredths }

fn near_edges(holes: [Hole], factor: Clearance, steel: Steel) -> List<Rejection> {
  claim every hole in holes {
    reports_edge(result, hole)
      or keeps_from_edges(
        hole,
        times_diameter(factor, hole.diameter.units),
        steel.header,
        steel.part.contours,
      )
  }

  claim every it in result {
    blames_edge(it, holes, factor, steel.header, steel.part.contours)
  }

  holes.filter_map(hole => too_near(hole, try edge_shortfall(hole, factor, steel)))
}

fn edge_shortfall(hole: Hole, factor: Clearance, steel: Steel) -> Shortfall? {
  claim match result {
    none => keeps_from_edges(
      hole,
      times_diameter(factor, hole.diameter.units),
      steel.header,
      steel.part.contours,
    )
    some(it) => it.obstacle is not :root | :hole(_)
      and lacks_edge_distance(hole, it, factor, steel.header, steel.part.contours)
  }

  Measure { obstacle, distance } = nearest_edge(hole, steel)
  need = diameters(factor, hole.diameter)
  if distance >= need { return none }
  Shortfall { obstacle, distance, need }
}

// On a tie, the beam's edges come first, and then the contours in the file's order.
fn nearest_edge(hole: Hole, steel: Steel) -> Measure {
  claim is_at_edge(hole, result.obstacle, result.distance, steel.header, steel.part.contours)
  claim keeps_from_edges(hole, result.distance.units, steel.header, steel.part.contours)

  var all = beam_edges(hole, steel.header, steel.drawn)
    + contour_edges(hole, steel.header.dimensions, steel.drawn)
  if steel.sharp is some(cuts) { all += contour_edges(hole, steel.header.dimensions, cuts) }
  all.min_by(it => (it.distance, contour_line(it.obstacle) else 0)) else panic("a beam has edges")
}

fn contour_line(obstacle: Obstacle) -> Int? {
  if obstacle is :outer_contour(line) | :inner_contour(line) { line } else { none }
}

fn contour_edges(hole: Hole, size: Dimensions, cuts: Cuts) -> List<Measure> {
  claim every it in result {
    is_at_contour(hole, it.obstacle, it.distance, size, cuts.contours, cuts.reading)
  }

  claim every contour in cuts.contours {
    if to_contour(hole, contour, size, cuts.contours, cuts.reading) is some(distance) {
      any it in result { it.distance == distance }
    }
  }

  (plate, track, has_outline) = (hole.at.face.plate, Track(hole), cuts.outlines(hole.at.face))
  cuts.all.filter_map(cut => {
    if cut.plate != plate and has_outline { return none }
    distance = if cut.plate == plate {
      cut.distance_to(track)
    } else {
      try cut.distance_along(hole, size)
    }

    match cut.kind {
      :outer => Measure { obstacle: :outer_contour(cut.line), distance }
      :inner => Measure { obstacle: :inner_contour(cut.line), distance }
    }
  })
}

fn beam_edges(hole: Hole, header: Header, cuts: Cuts) -> List<Measure> {
  claim every it in result {
    is_at_beam_edge(hole, it.obstacle, it.distance.units, header, cuts.contours)
  }

  claim any it in result {
    keeps_from_beam(hole, it.distance.units, header, cuts.contours)
  }

  (size, extent, face) = (header.dimensions, hole.extent(), hole.at.face)
  [
    to_end(:start, extent.left, face, header, cuts),
    to_end(:end, size.length - extent.right, face, header, cuts),
    Measure { obstacle: :bottom_edge, distance: rounded(extent.bottom) },
    Measure { obstacle: :top_edge, distance: rounded(size.top_of(face.plate) - extent.top) },
  ]
}

// `uncut` is how far the hole is from that end of the uncut beam.
fn to_end(end: End, uncut: Exact, face: Face, header: Header, cuts: Cuts) -> Measure {
  claim if is_undrawn(end, face, header, cuts.contours) {
    result.obstacle == :angled_cut(end)
  } else {
    result.obstacle == :beam_end(end)
  }

  if not cuts.leaves_undrawn(end, face, header) {
    return Measure { obstacle: :beam_end(end), distance: rounded(uncut) }
  }

  stretch = header.cut_at(end).stretch(header.dimensions)
    else panic("a cut that may take the whole beam leaves this hole in doubt")
  Measure { obstacle: :angled_cut(end), distance: rounded(uncut - stretch) }
}

fn near_root(holes: [Hole], gap: Clearance, header: Header) -> List<Rejection> {
  claim every hole in holes {
    reports_root(result, hole) or to_root(hole, header) >= root_need(hole, gap)
  }

  claim every it in result { blames_root(it, holes, gap, header) }
  claim if has_root(header) {
    every hole in holes {
      reports_root(result, hole) or not is_bolt_over_web(hole, header)
    }
  }

  holes.filter_map(hole => {
    distance = root_distance(hole, header)
    need = rounded_half(hole.diameter) + gap
    if distance >= need { return none }
    too_near(hole, Shortfall { obstacle: :root, distance, need })
  })
}

// The root runs the beam's whole length, so only y matters.
fn root_distance(hole: Hole, header: Header) -> Hundredths {
  claim result.units == to_root(hole, header)
  claim if has_root(header) and is_bolt_over_web(hole, header) { result.units < root_need(hole, 0) }

  (size, extent) = (header.dimensions, hole.extent())
  doubled = if hole.at.face.plate == :web {
    (min(extent.bottom, size.height - extent.top) - size.flange_thickness) * 2
  } else {
    match header.shape {
      :i_section => max(extent.bottom * 2 - size.flange_width, size.flange_width - extent.top * 2)
        - header.web_thickness
      :channel => (extent.bottom - header.web_thickness) * 2
    }
  }

  rounded_half(max(doubled - header.root_radius * 2, 0))
}

// What spacing asks of a hole, worked out once, since each is compared with all the others.
data Room { plate: Plate, need: Hundredths, boxed: BoxedTrack }

type Spacing { holes: [Hole], factor: Clearance, rooms: List<Room> }
  claim @rooms.size == @holes.size
  claim every index, room in @rooms {
    room.plate == @holes[index].at.face.plate
      and room.need.units == times_diameter(@factor, @holes[index].diameter.units)
      and BoxedTrack(@holes[index]) returns _
      and identical(room.boxed, BoxedTrack(@holes[index]))
  }

fn Spacing.new(holes: [Hole], factor: Clearance) -> Spacing {
  claim result.holes == holes and result.factor == factor

  rooms = holes.map(hole => Room {
    plate: hole.at.face.plate,
    need: diameters(factor, hole.diameter),
    boxed: BoxedTrack(hole),
  })

  Spacing { holes, factor, rooms }
}

fn near_others(holes: [Hole], factor: Clearance) -> List<Rejection> {
  claim every index, hole in holes { reports_spacing(result, hole, holes[..index], factor) }

  claim every it in result { blames_spacing(it, holes, factor) }

  spacing = Spacing(holes, factor)
  var found = List<Rejection>()
  for at in 0..holes.size { found += spacing.rejections_at(at) }
  found
}

// The hole at this index gets one for each hole before it that's too near, in their order.
fn Spacing.rejections_at(self, at: Size) -> List<Rejection> {
  require at < @holes.size

  claim reports_spacing(result, @holes[at], @holes[..at], @factor)
  claim every it in result { blames_spacing(it, @holes, @factor) }

  (hole, room) = (@holes[at], @rooms[at])
  var found = List<Rejection>()
  for index, other in @rooms[..at] {
    invariant reports_spacing(found, hole, @holes[..index], @factor)
    invariant every it in found { blames_spacing(it, @holes, @factor) }

    need = max(room.need, other.need)
    prove need.units == spacing_need(@holes[at], @holes[index], @factor)
    if other.plate == room.plate
        and room.boxed.distance_under(need, other.boxed) is some(distance) {
      obstacle = Obstacle.hole(@holes[index].at.line)
      found.push(too_near(hole, Shortfall { obstacle, distance, need }))
    }
  }

  found
}
