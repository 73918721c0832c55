// The room that a hole needs around it, once it's known to be on the steel.
import ./contours { Contour }
import ./faces { End, Face, Plate }
import ./findings { Obstacle, Rejection, Shortfall }
import ./header { Dimensions, Header }
import ./holes { Hole }
import ./numbers { Exact, Hundredths, NotNegative }
import ./part { Part }
import ./rules { Cuts, sharp_cuts }
import ./tracks { Track }

pub type Clearance = Hundredths where 0 <= it <= 100, "has to be from 0 to 100"

// Only those that are given are checked. The root gap is in millimeters, and the rest in diameters.
pub data Clearances {
  edge_distance: Clearance? = none,
  root_gap: Clearance? = none,
  spacing: Clearance? = none,
}

// `earlier` has the rejections of the holes that are off their faces or in doubt.
pub fn rejections(part: Part, wanted: Clearances, earlier: [Rejection]) -> List<Rejection> {
  if wanted == Clearances {} { return [] }
  header = part.header else return []
  holes = measured_holes(part.holes, earlier)

  var found = List<Rejection>()
  if wanted.edge_distance is some(factor) {
    found += near_edges(holes, factor, header, part.contours)
  }

  if wanted.root_gap is some(gap) { found += near_root(holes, gap, header) }
  if wanted.spacing is some(factor) { found += near_others(holes, factor) }
  found
}

// The others take no part in any clearance, even as neighbors.
fn measured_holes(holes: [Hole], earlier: [Rejection]) -> List<Hole> {
  misplaced = earlier.filter(it => it.reason is :off_face(_, _) | :maybe_off_face(_, _))
  lines = Set.of(misplaced.map(it => it.line))
  holes.filter(hole => {
    hole.kind != :center_mark and not lines.has(hole.at.line) and not countersinks_one(hole, holes)
  })
}

// Such a countersink is the mouth of that hole, and not a hole of its own.
fn countersinks_one(hole: Hole, holes: [Hole]) -> Bool {
  hole.kind == :countersink and holes.any(other => {
    other.at.x == hole.at.x
      and other.at.y == hole.at.y
      and other.at.face.plate == hole.at.face.plate
      and other.kind is :plain | :thread | :left_thread
  })
}

fn too_near(hole: Hole, shortfall: Shortfall) -> Rejection {
  Rejection { line: hole.at.line, reason: :too_near(hole.at, shortfall) }
}

fn rounded(value: Exact) -> Hundredths {
  Hundredths.from_decimal(value, :half_up) else panic("it has fewer digits")
}

// Halving first would round twice.
fn rounded_half(doubled: Exact) -> Hundredths {
  Hundredths.from_ratio(doubled.units, 2_000_000, :half_up) else panic("it has fewer digits")
}

fn diameters(factor: Clearance, diameter: NotNegative) -> Hundredths {
  Hundredths.from_ratio(factor.units * diameter.units, 100_000_000, :half_up)
    else panic("it has fewer digits")
}

data Measure { obstacle: Obstacle, distance: Hundredths }

fn near_edges(
  holes: [Hole],
  factor: Clearance,
  header: Header,
  contours: [Contour],
) -> List<Rejection> {
  (drawn, sharp) = (Cuts(contours, :drawn), sharp_cuts(contours))
  holes.filter_map(hole => {
    Measure { obstacle, distance } = nearest_edge(hole, header, drawn, sharp)
    need = diameters(factor, hole.diameter)
    if distance >= need { return none }
    too_near(hole, Shortfall { obstacle, distance, need })
  })
}

// On a tie, the beam's edges come first, and then the contours in the file's order.
fn nearest_edge(hole: Hole, header: Header, drawn: Cuts, sharp: Cuts?) -> Measure {
  var all = beam_edges(hole, header, drawn) + contour_edges(hole, header.dimensions, drawn)
  if sharp is some(cuts) { all += contour_edges(hole, header.dimensions, cuts) }
  all.min_by(it => (it.distance, contour_line(it.obstacle) else 0)) else panic("a beam has edges")
}

fn contour_line(obstacle: Obstacle) -> Int? {
  if obstacle is :outer_contour(line) | :inner_contour(line) { line } else { none }
}

fn contour_edges(hole: Hole, size: Dimensions, cuts: Cuts) -> List<Measure> {
  (plate, track, has_outline) = (hole.at.face.plate, Track(hole), cuts.outlines(hole.at.face))
  cuts.all.filter_map(cut => {
    if cut.plate != plate and has_outline { return none }
    distance = if cut.plate == plate {
      cut.distance_to(track)
    } else {
      try cut.distance_along(plate, track, size)
    }

    match cut.side {
      :outer => Measure { obstacle: :outer_contour(cut.line), distance }
      :inner => Measure { obstacle: :inner_contour(cut.line), distance }
    }
  })
}

fn beam_edges(hole: Hole, header: Header, cuts: Cuts) -> List<Measure> {
  (size, extent, face) = (header.dimensions, hole.extent(), hole.at.face)
  top = if face.plate == :web { size.height } else { size.flange_width }
  [
    to_end(:start, extent.left, face, header, cuts),
    to_end(:end, size.length - extent.right, face, header, cuts),
    Measure { obstacle: :bottom_edge, distance: rounded(extent.bottom) },
    Measure { obstacle: :top_edge, distance: rounded(top - extent.top) },
  ]
}

// `uncut` is how far the hole is from that end of the uncut beam.
fn to_end(end: End, uncut: Exact, face: Face, header: Header, cuts: Cuts) -> Measure {
  if not cuts.leaves_undrawn(end, face, header) {
    return Measure { obstacle: :beam_end(end), distance: rounded(uncut) }
  }

  stretch = header.cut_at(end).stretch(header.dimensions)
    else panic("a cut that may take the whole beam leaves this hole in doubt")
  Measure { obstacle: :angled_cut(end), distance: rounded(uncut - stretch) }
}

fn near_root(holes: [Hole], gap: Clearance, header: Header) -> List<Rejection> {
  holes.filter_map(hole => {
    distance = root_distance(hole, header)
    need = rounded_half(hole.diameter) + gap
    if distance >= need { return none }
    too_near(hole, Shortfall { obstacle: :root, distance, need })
  })
}

// The root runs the beam's whole length, so only y matters.
fn root_distance(hole: Hole, header: Header) -> Hundredths {
  (size, extent) = (header.dimensions, hole.extent())
  doubled = if hole.at.face.plate == :web {
    (min(extent.bottom, size.height - extent.top) - size.flange_thickness) * 2
  } else {
    match header.shape {
      :i_section => max(extent.bottom * 2 - size.flange_width, size.flange_width - extent.top * 2)
        - header.web_thickness
      :channel => (extent.bottom - header.web_thickness) * 2
    }
  }

  rounded_half(max(doubled - header.root_radius * 2, 0))
}

// What spacing asks of a hole, worked out once, since each is compared with all the others.
data Spaced { line: Int, plate: Plate, need: Hundredths, track: Track }

fn near_others(holes: [Hole], factor: Clearance) -> List<Rejection> {
  all = holes.map(hole => Spaced {
    line: hole.at.line,
    plate: hole.at.face.plate,
    need: diameters(factor, hole.diameter),
    track: Track(hole),
  })

  var found = List<Rejection>()
  for index, hole in holes {
    if first_too_near(all[index], all[..index]) is some(it) { found.push(too_near(hole, it)) }
  }

  found
}

fn first_too_near(hole: Spaced, earlier: [Spaced]) -> Shortfall? {
  for other in earlier {
    need = max(hole.need, other.need)
    if other.plate == hole.plate
        and hole.track.distance_under(need, other.track) is some(distance) {
      return Shortfall { obstacle: :hole(other.line), distance, need }
    }
  }

  none
}
