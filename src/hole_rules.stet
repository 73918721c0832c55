// The rules for where a hole is: all of it is on its face, and nothing leaves that in doubt.
import ./cuts { Cuts }
import ./faces { End, Plate }
import ./findings { Boundary, Doubt, Reason, Rejection }
import ./header { Dimensions, Header }
import ./holes { Center, Hole }
import ./numbers { Exact, Number }
import ./soundness {
  blames_hole, clears_contours, clears_end, drill_fits, drill_passes, is_beyond_doubt,
  is_first_doubt, is_in_doubt, only_notches_drill, reaches_past, reports_doubt, reports_hole,
  reports_holes_off_faces,
}
import ./steel { Steel }

// A hole may reach this far into the stretch that an angled cut leaves in doubt.
const stretch_tolerance: Exact = 0.001

pub fn holes_off_faces(steel: Steel) -> List<Rejection> {
  claim reports_holes_off_faces(result, steel.part)
  claim every it in result {
    it.reason is :off_face(_, _) | :maybe_off_face(_, _) and blames_hole(it, steel.part)
  }

  var found = List<Rejection>()
  for index, hole in steel.part.holes {
    invariant every it in found {
      it.reason is :off_face(_, _) | :maybe_off_face(_, _) and blames_hole(it, steel.part)
    }

    invariant every done in steel.part.holes[..index] {
      reports_hole(found, done)
        or reports_doubt(found, done)
        or is_beyond_doubt(done, steel.header, steel.part.contours)
    }

    if why_off_face(hole, steel) is some(reason) {
      found.push(Rejection { line: hole.at.line, reason })
    }
  }

  found
}

// A hole gets at most one rejection for where it is.
fn why_off_face(hole: Hole, steel: Steel) -> Reason? {
  claim match result {
    some(:off_face(at, boundary)) =>
      at == hole.at and reaches_past(hole, boundary, steel.header.dimensions, steel.part.contours)
    some(:maybe_off_face(at, doubt)) =>
      at == hole.at and is_in_doubt(hole, doubt, steel.header, steel.part.contours)
    some(_) => false
    none => is_beyond_doubt(hole, steel.header, steel.part.contours)
  }

  claim if result is not some(:off_face(_, _)) {
    clears_contours(hole, steel.part.contours, :drawn)
      and every center in hole.centers() { drill_fits(center, hole, steel.header.dimensions) }
  }

  if crossed_beam_edge(hole, steel.header.dimensions) is some(edge) {
    return :off_face(hole.at, edge)
  }

  if steel.drawn.crossed_by(hole) is some(contour) { return :off_face(hole.at, contour) }
  :maybe_off_face(hole.at, try first_doubt(hole, steel))
}

// The face of the uncut beam is a rectangle, so a slot is on it if the drill is at each corner.
fn crossed_beam_edge(hole: Hole, size: Dimensions) -> Boundary? {
  claim (result is none) == every center in hole.centers() { drill_fits(center, hole, size) }
  claim if result is some(edge) {
    any center in hole.centers() { drill_passes(center, hole, size, edge) }
  }

  for center in hole.centers() {
    if crossed_by_drill(center, hole.diameter, hole.at.face.plate, size) is some(crossed) {
      return crossed
    }
  }

  none
}

// Distances are doubled, since halving the diameter could round.
fn crossed_by_drill(center: Center, diameter: Number, plate: Plate, size: Dimensions) -> Boundary? {
  if center.x * 2 < diameter { return :start }
  if (size.length - center.x) * 2 < diameter { return :end(size.length) }

  if plate == :web {
    bottom = size.flange_thickness
    top = size.height - size.flange_thickness
    if (center.y - bottom) * 2 < diameter { return :bottom_flange(bottom) }
    if (top - center.y) * 2 < diameter { return :top_flange(top) }
  } else {
    if center.y * 2 < diameter { return :bottom_edge }
    if (size.flange_width - center.y) * 2 < diameter { return :top_edge(size.flange_width) }
  }

  none
}

fn first_doubt(hole: Hole, steel: Steel) -> Doubt? {
  claim if result is none { is_beyond_doubt(hole, steel.header, steel.part.contours) }
  claim if result is some(doubt) {
    is_first_doubt(doubt, hole, steel.header, steel.part.contours)
  }

  if steel.drawn.lacking_flange(hole, steel.header.dimensions) is some(line) {
    return :missing_flange(line)
  }

  if is_in_undrawn_cut(hole, :start, steel.header, steel.drawn) { return :angled_cut(:start) }
  if is_in_undrawn_cut(hole, :end, steel.header, steel.drawn) { return :angled_cut(:end) }

  // The last two doubts both come from notch lines, and a part with no sharp reading has none.
  proof only_notches_drill(hole, steel.part.contours)
  sharp = try steel.sharp
  if sharp.first_failed(hole, steel.header.dimensions) is some(line) { return :notches(line) }
  :drilled_corner(try steel.drawn.first_drilled_corner(hole))
}

fn is_in_undrawn_cut(hole: Hole, end: End, header: Header, cuts: Cuts) -> Bool {
  claim result != clears_end(hole, end, header, cuts.contours)

  if not cuts.leaves_undrawn(end, hole.at.face, header) { return false }
  stretch = header.cut_at(end).stretch(header.dimensions) else return true
  hole.centers().any(center => {
    distance = if end == :start { center.x } else { header.dimensions.length - center.x }
    (distance - stretch + stretch_tolerance) * 2 < hole.diameter
  })
}
