// What the claims mean by a hole that lacks a clearance. These are written apart from the checks
// that they judge, and share only `Hole.extent`, `EndCut.stretch` and the geometry of a `Cut` and a
// `Track`. Distances and needs are in hundredths of a millimeter.
import ./clearances { Clearance, Clearances }
import ./contours { Contour, Reading }
import ./cuts { Cut }
import ./faces { End, Face }
import ./findings { Obstacle, Rejection, Shortfall }
import ./header { Dimensions, Header }
import ./holes { Center, Hole }
import ./numbers { Hundredths }
import ./part { Part }
import ./soundness {
  has_notches, has_outline, reports_doubt, reports_hole, returns_to_start, shares_plate,
}
import ./tracks { BoxedTrack, Track }
import ./waivers { Waivers }

// A round countersink suits any hole, but one that's a slot only suits the same slot.
spec fn suits(sink: Hole, hole: Hole) -> Bool {
  outer = sink.slot else return true
  inner = hole.slot else return false
  outer.length.units == inner.length.units
    and outer.width.units == inner.width.units
    and outer.angle.units == inner.angle.units
}

pub spec fn is_mouth_of_another(hole: Hole, all: [Hole]) -> Bool {
  hole.kind is :countersink and any other in all {
    other.kind is :plain | :thread | :left_thread
      and shares_plate(other.at.face, hole.at.face)
      and other.at.x == hole.at.x
      and other.at.y == hole.at.y
      and suits(hole, other)
  }
}

pub spec fn takes_part(hole: Hole, all: [Hole], rejections: [Rejection]) -> Bool {
  hole.kind is not :center_mark
    and not is_mouth_of_another(hole, all)
    and not reports_hole(rejections, hole)
    and not reports_doubt(rejections, hole)
}

// The holes that clearances apply to, in the order that they were read.
pub spec fn taking_part(all: [Hole], rejections: [Rejection]) -> [Hole] {
  all.filter(hole => takes_part(hole, all, rejections))
}

// A number's `units` are millionths of a millimeter, and a clearance's are hundredths.
pub spec fn to_hundredths(millionths: Int) -> Int {
  if millionths >= 0 { (millionths + 5000) / 10_000 } else { (millionths - 5000) / 10_000 }
}

pub spec fn times_diameter(factor: Clearance, diameter: Int) -> Int {
  (factor.units * diameter + 500_000) / 1_000_000
}

spec fn names(rejection: Rejection, hole: Hole) -> Bool {
  rejection.line == hole.at.line and rejection.reason is :too_near(at, _) and at == hole.at
}

pub spec fn has_root(header: Header) -> Bool {
  header.web_thickness > 0 and header.root_radius >= 0
}

// A drill that comes through the flange here goes more than 0.01 mm into the web behind it.
spec fn hits_web(center: Center, hole: Hole, header: Header) -> Bool {
  left = if header.shape is :channel {
    0
  } else {
    header.dimensions.flange_width.units - header.web_thickness.units
  }

  right = left + 2 * header.web_thickness.units
  hole.at.face is :top_flange | :bottom_flange
    and 2 * center.y.units + hole.diameter.units > left + 20_000
    and 2 * center.y.units - hole.diameter.units < right - 20_000
}

// A hole that's under 0.01 mm across may need a gap that rounds to 0.
pub spec fn is_bolt_over_web(hole: Hole, header: Header) -> Bool {
  opaque
  hole.kind is :plain | :thread | :left_thread
    and hole.diameter >= 0.01
    and any center in hole.centers() { hits_web(center, hole, header) }
}

pub spec fn root_need(hole: Hole, gap: Clearance) -> Int {
  (hole.diameter.units + gap.units * 20_000 + 10_000) / 20_000
}

// Everything is doubled, so that halves stay exact.
pub spec fn to_root(hole: Hole, header: Header) -> Int {
  (size, radius) = (header.dimensions, header.root_radius.units)
  (low, high) = (2 * hole.extent().bottom.units, 2 * hole.extent().top.units)
  gap = if hole.at.face is :web_front | :web_back {
    depth = 2 * (size.flange_thickness.units + radius)
    min(low - depth, 2 * size.height.units - depth - high)
  } else if header.shape is :channel {
    low - 2 * (header.web_thickness.units + radius)
  } else {
    (middle, aside) = (size.flange_width.units, header.web_thickness.units + 2 * radius)
    max((middle - aside) - high, low - (middle + aside))
  }

  if gap > 0 { (gap + 10_000) / 20_000 } else { 0 }
}

pub spec fn lacks_root_gap(hole: Hole, it: Shortfall, gap: Clearance, header: Header) -> Bool {
  it.obstacle is :root
    and it.distance.units == to_root(hole, header)
    and it.need.units == root_need(hole, gap)
    and it.distance < it.need
}

pub spec fn is_undrawn(end: End, face: Face, header: Header, contours: [Contour]) -> Bool {
  cut = if end is :start { header.start_cut } else { header.end_cut }
  (cut.web.units != 0 or cut.flanges.units != 0)
    and not has_outline(face, contours)
    and not (cut.flanges.units == 0 and has_outline(:web_front, contours))
}

// It's none if an angled cut may take the whole beam.
pub spec fn to_beam_end(hole: Hole, end: End, header: Header, contours: [Contour]) -> Int? {
  cut = if end is :start { header.start_cut } else { header.end_cut }
  taken = if is_undrawn(end, hole.at.face, header, contours) {
    (try cut.stretch(header.dimensions)).units
  } else {
    0
  }

  match end {
    :start => to_hundredths(hole.extent().left.units - taken)
    :end => to_hundredths(header.dimensions.length.units - taken - hole.extent().right.units)
  }
}

spec fn to_bottom(hole: Hole) -> Int { to_hundredths(hole.extent().bottom.units) }

spec fn to_top(hole: Hole, size: Dimensions) -> Int {
  top = if hole.at.face is :web_front | :web_back { size.height } else { size.flange_width }
  to_hundredths(top.units - hole.extent().top.units)
}

pub spec fn is_at_beam_edge(
  hole: Hole,
  obstacle: Obstacle,
  distance: Int,
  header: Header,
  contours: [Contour],
) -> Bool {
  match obstacle {
    :beam_end(which) => not is_undrawn(which, hole.at.face, header, contours)
      and to_beam_end(hole, which, header, contours) == distance
    :angled_cut(which) => is_undrawn(which, hole.at.face, header, contours)
      and to_beam_end(hole, which, header, contours) == distance
    :bottom_edge => to_bottom(hole) == distance
    :top_edge => to_top(hole, header.dimensions) == distance
    else => false
  }
}

pub spec fn keeps_from_beam(hole: Hole, least: Int, header: Header, contours: [Contour]) -> Bool {
  to_beam_end(hole, :start, header, contours) is some(to_start)
    and to_beam_end(hole, :end, header, contours) is some(to_end)
    and min(min(to_start, to_end), min(to_bottom(hole), to_top(hole, header.dimensions))) >= least
}

// These three do rest on the code. The geometry is in floating point, and is only tested. They're
// ordinary functions, so that a proof needn't show that they return.
fn across(contour: Contour, reading: Reading, hole: Hole) -> Hundredths? {
  Cut(contour, reading).distance_to(Track(hole))
}

fn along(contour: Contour, reading: Reading, hole: Hole, size: Dimensions) -> Hundredths? {
  Cut(contour, reading).distance_along(hole, size)
}

fn between(later: Hole, earlier: Hole, limit: Hundredths) -> Hundredths? {
  BoxedTrack(later).distance_under(limit, BoxedTrack(earlier))
}

// It's none if the contour doesn't count for the hole.
pub spec fn to_contour(
  hole: Hole,
  contour: Contour,
  size: Dimensions,
  all: [Contour],
  reading: Reading,
) -> Hundredths? {
  if not returns_to_start(contour) { return none }
  if shares_plate(contour.face, hole.at.face) { return across(contour, reading, hole) }

  if has_outline(hole.at.face, all) { return none }
  if contour.kind is :inner or not shares_plate(contour.face, :web_front) { return none }
  along(contour, reading, hole, size)
}

pub spec fn is_at_contour(
  hole: Hole,
  obstacle: Obstacle,
  distance: Hundredths,
  size: Dimensions,
  all: [Contour],
  reading: Reading,
) -> Bool {
  opaque
  any contour in all {
    to_contour(hole, contour, size, all, reading) == distance and match contour.kind {
      :outer => obstacle is :outer_contour(line) and line == contour.line
      :inner => obstacle is :inner_contour(line) and line == contour.line
    }
  }
}

pub spec fn keeps_from_contours(
  hole: Hole,
  least: Int,
  size: Dimensions,
  all: [Contour],
  reading: Reading,
) -> Bool {
  every contour in all {
    if to_contour(hole, contour, size, all, reading) is some(distance) { distance.units >= least }
  }
}

// The obstacle is one of the edges that count for the hole, and is that far from it.
pub spec fn is_at_edge(
  hole: Hole,
  obstacle: Obstacle,
  distance: Hundredths,
  header: Header,
  all: [Contour],
) -> Bool {
  is_at_beam_edge(hole, obstacle, distance.units, header, all)
    or is_at_contour(hole, obstacle, distance, header.dimensions, all, :drawn)
    or (has_notches(all)
      and is_at_contour(hole, obstacle, distance, header.dimensions, all, :sharp))
}

pub spec fn keeps_from_edges(hole: Hole, least: Int, header: Header, all: [Contour]) -> Bool {
  opaque
  keeps_from_beam(hole, least, header, all)
    and keeps_from_contours(hole, least, header.dimensions, all, :drawn)
    and if has_notches(all) {
      keeps_from_contours(hole, least, header.dimensions, all, :sharp)
    }
}

// No edge is nearer than the one that's named.
pub spec fn lacks_edge_distance(
  hole: Hole,
  it: Shortfall,
  factor: Clearance,
  header: Header,
  contours: [Contour],
) -> Bool {
  opaque
  it.obstacle is not :root | :hole(_)
    and is_at_edge(hole, it.obstacle, it.distance, header, contours)
    and keeps_from_edges(hole, it.distance.units, header, contours)
    and it.need.units == times_diameter(factor, hole.diameter.units)
    and it.distance < it.need
}

pub spec fn spacing_need(a: Hole, b: Hole, factor: Clearance) -> Int {
  times_diameter(factor, max(a.diameter.units, b.diameter.units))
}

// How far apart the two are, if that's too near.
spec fn crowding(later: Hole, earlier: Hole, factor: Clearance) -> Hundredths? {
  if not shares_plate(later.at.face, earlier.at.face) { return none }
  need = Hundredths.units(spacing_need(later, earlier, factor))
  between(later, earlier, need)
}

spec fn keeps_spacing(hole: Hole, earlier: [Hole], factor: Clearance) -> Bool {
  every other in earlier { crowding(hole, other, factor) is none }
}

// The hole that's named is an earlier one that's too near.
spec fn lacks_spacing(hole: Hole, it: Shortfall, factor: Clearance, earlier: [Hole]) -> Bool {
  opaque
  it.distance < it.need and any other in earlier {
    it.obstacle is :hole(line)
      and line == other.at.line
      and crowding(hole, other, factor) == it.distance
      and it.need.units == spacing_need(hole, other, factor)
  }
}

pub spec fn reports_edge(rejections: [Rejection], hole: Hole) -> Bool {
  any it in rejections {
    it.line == hole.at.line
      and it.reason is :too_near(_, lack)
      and lack.obstacle is not :root | :hole(_)
  }
}

pub spec fn reports_root(rejections: [Rejection], hole: Hole) -> Bool {
  any it in rejections {
    it.line == hole.at.line and it.reason is :too_near(_, lack) and lack.obstacle is :root
  }
}

// With any root gap, each bolt's hole that's drilled through a flange into the web is rejected.
pub spec fn reports_bolts_over_web(
  rejections: [Rejection],
  part: Part,
  wanted: Clearances,
) -> Bool {
  if wanted.root_gap is not none and part.header is some(header) and has_root(header) {
    every hole in part.holes {
      reports_root(rejections, hole) or not is_bolt_over_web(hole, header)
    }
  }
}

spec fn reports_pair(rejections: [Rejection], later: Hole, earlier: Hole) -> Bool {
  any it in rejections {
    it.line == later.at.line
      and it.reason is :too_near(_, lack)
      and lack.obstacle is :hole(line)
      and line == earlier.at.line
  }
}

// Each earlier hole that's too near is named in a rejection of this one.
pub spec fn reports_spacing(
  rejections: [Rejection],
  hole: Hole,
  earlier: [Hole],
  factor: Clearance,
) -> Bool {
  every other in earlier {
    crowding(hole, other, factor) is none or reports_pair(rejections, hole, other)
  }
}

// Each of these holes has each clearance that's wanted, or is rejected for that clearance.
pub spec fn reports_shortfalls(
  rejections: [Rejection],
  holes: [Hole],
  part: Part,
  wanted: Clearances,
) -> Bool {
  opaque
  header = part.header else return true
  every index, hole in holes {
    (if wanted.edge_distance is some(factor) {
      reports_edge(rejections, hole)
        or keeps_from_edges(
          hole,
          times_diameter(factor, hole.diameter.units),
          header,
          part.contours,
        )
    })
      and (if wanted.root_gap is some(gap) {
        reports_root(rejections, hole) or to_root(hole, header) >= root_need(hole, gap)
      })
      and (if wanted.spacing is some(factor) {
        reports_spacing(rejections, hole, holes[..index], factor)
      })
  }
}

// Each of these holes has each clearance that's wanted, unless its line is waived.
pub spec fn are_clear_or_waived(
  holes: [Hole],
  part: Part,
  wanted: Clearances,
  waivers: Waivers,
) -> Bool {
  opaque
  header = part.header else return false
  every index, hole in holes {
    if not waivers.lines.has(hole.at.line) {
      (if wanted.edge_distance is some(factor) {
        keeps_from_edges(hole, times_diameter(factor, hole.diameter.units), header, part.contours)
      })
        and (if wanted.root_gap is some(gap) { to_root(hole, header) >= root_need(hole, gap) })
        and (if wanted.spacing is some(factor) { keeps_spacing(hole, holes[..index], factor) })
    }
  }
}

pub spec fn blames_edge(
  rejection: Rejection,
  holes: [Hole],
  factor: Clearance,
  header: Header,
  contours: [Contour],
) -> Bool {
  opaque
  rejection.reason is :too_near(_, it) and any hole in holes {
    names(rejection, hole) and lacks_edge_distance(hole, it, factor, header, contours)
  }
}

pub spec fn blames_root(
  rejection: Rejection,
  holes: [Hole],
  gap: Clearance,
  header: Header,
) -> Bool {
  opaque
  rejection.reason is :too_near(_, it) and any hole in holes {
    names(rejection, hole) and lacks_root_gap(hole, it, gap, header)
  }
}

pub spec fn blames_spacing(rejection: Rejection, holes: [Hole], factor: Clearance) -> Bool {
  opaque
  rejection.reason is :too_near(_, it) and any index, hole in holes {
    names(rejection, hole) and lacks_spacing(hole, it, factor, holes[..index])
  }
}

// One of these holes lacks a clearance that's wanted, just as the rejection says.
pub spec fn is_true_shortfall(
  rejection: Rejection,
  holes: [Hole],
  part: Part,
  wanted: Clearances,
) -> Bool {
  opaque
  header = part.header else return false
  (wanted.edge_distance is some(factor)
      and blames_edge(rejection, holes, factor, header, part.contours))
    or (wanted.root_gap is some(gap) and blames_root(rejection, holes, gap, header))
    or (wanted.spacing is some(factor) and blames_spacing(rejection, holes, factor))
}

pub spec fn is_signed_off(rejection: Rejection, waivers: Waivers) -> Bool {
  rejection.reason is :too_near(_, _) and waivers.lines.has(rejection.line)
}
