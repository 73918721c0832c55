// The rules that a part has to keep, once it has been read.
import ./contours { Contour }
import ./cuts { Cut }
import ./faces { End, Plate, Position, ShopRule }
import ./findings { Boundary, Doubt, Rejection }
import ./header { Dimensions, Header }
import ./holes { Center, Hole }
import ./numbers { Exact, Number }
import ./part { Part }
import ./soundness {
  clears_contours, drill_fits, drill_passes, has_wrong_mark, is_beyond_doubt, is_deserved,
  is_in_doubt, is_over_beam, reports_doubt, reaches_past, reports_hole, reports_mark, reports_open,
  returns_to_start,
}

// A hole may reach this far into the stretch that an angled cut leaves in doubt.
const stretch_tolerance: Exact = 0.001

pub fn rejections(part: Part, rule: ShopRule) -> List<Rejection> {
  claim every contour in part.contours {
    returns_to_start(contour) or reports_open(result, contour)
  }

  claim every at in part.positions() {
    if has_wrong_mark(at, rule) { reports_mark(result, at) }
  }

  claim every it in result { is_deserved(it, part, rule) }

  open_contours(part.contours) + wrong_marks(part.positions(), rule) + holes_off_faces(part)
}

pub fn is_closed(contour: Contour) -> Bool {
  claim result == returns_to_start(contour)

  contour.last().is_same_place(contour.first())
}

fn open_contours(contours: [Contour]) -> List<Rejection> {
  claim every contour in contours { returns_to_start(contour) or reports_open(result, contour) }
  claim result.size == contours.count(contour => not returns_to_start(contour))

  contours.filter(contour => not is_closed(contour)).map(contour => Rejection {
    line: contour.last().line,
    reason: :open_contour(contour.first(), contour.last()),
  })
}

// A wrong mark is rejected where it's written, and not again on each line that inherits it.
fn wrong_marks(positions: [Position], rule: ShopRule) -> List<Rejection> {
  claim every at in positions {
    if has_wrong_mark(at, rule) { reports_mark(result, at) }
  }

  claim result.size == positions.count(at => has_wrong_mark(at, rule))

  positions.filter_map(at => {
    :written(marked) = at.mark else return none
    expected = rule.edge(at.face)
    if marked == expected { return none }
    Rejection { line: at.line, reason: :wrong_edge(at.face, marked, expected) }
  })
}

fn holes_off_faces(part: Part) -> List<Rejection> {
  claim if part.header is some(header) {
    every hole in part.holes {
      reports_hole(result, hole)
        or every center in hole.centers() { drill_fits(center, hole, header.dimensions) }
    }
  }

  claim if part.header is not none {
    every hole in part.holes {
      reports_hole(result, hole) or clears_contours(hole, part.contours, :drawn)
    }
  }

  claim if part.header is some(header) {
    every hole in part.holes {
      reports_hole(result, hole)
        or reports_doubt(result, hole)
        or is_beyond_doubt(hole, header, part.contours)
    }
  }

  claim if part.header is some(header) and result.is_empty() {
    every hole in part.holes { is_over_beam(hole.at, header.dimensions) }
  }

  claim every it in result {
    any hole in part.holes {
      it.line == hole.at.line and match it.reason {
        :off_face(at, boundary) => at == hole.at and reaches_past(hole, boundary, part)
        :maybe_off_face(at, doubt) => at == hole.at and is_in_doubt(hole, doubt, part)
        else => false
      }
    }
  }

  header = part.header else return []

  // An open contour has no inside, and is rejected already.
  closed = part.contours.filter(is_closed)
  cuts = closed.map(contour => Cut(contour, :drawn))

  // Without a notch, the second reading would only repeat the first.
  has_notch = closed.any(contour => not contour.notches.is_empty())
  sharp_cuts = if has_notch { closed.map(contour => Cut(contour, :sharp)) } else { List<Cut>() }
  part.holes.filter_map(hole => {
    if (crossed_beam_edge(hole, header.dimensions) else crossed_contour(hole, cuts))
        is some(crossed) {
      return Rejection { line: hole.at.line, reason: :off_face(hole.at, crossed) }
    }

    doubt = try first_doubt(hole, header, cuts, sharp_cuts)
    Rejection { line: hole.at.line, reason: :maybe_off_face(hole.at, doubt) }
  })
}

// The face of the uncut beam is a rectangle, so a slot is on it if the drill is at each corner.
fn crossed_beam_edge(hole: Hole, size: Dimensions) -> Boundary? {
  claim (result is none) == every center in hole.centers() { drill_fits(center, hole, size) }
  claim if result is none { is_over_beam(hole.at, size) }
  claim if result is some(edge) {
    any center in hole.centers() { drill_passes(center, hole, size, edge) }
  }

  for center in hole.centers() {
    if crossed_by_drill(center, hole.diameter, hole.at.face.plate, size) is some(crossed) {
      return crossed
    }
  }

  none
}

// Distances are doubled, since halving the diameter could round.
fn crossed_by_drill(center: Center, diameter: Number, plate: Plate, size: Dimensions) -> Boundary? {
  if center.x * 2 < diameter { return :start }
  if (size.length - center.x) * 2 < diameter { return :end(size.length) }

  if plate == :web {
    bottom = size.flange_thickness
    top = size.height - size.flange_thickness
    if (center.y - bottom) * 2 < diameter { return :bottom_flange(bottom) }
    if (top - center.y) * 2 < diameter { return :top_flange(top) }
  } else {
    if center.y * 2 < diameter { return :bottom_edge }
    if (size.flange_width - center.y) * 2 < diameter { return :top_edge(size.flange_width) }
  }

  none
}

// A step towards `clears_contours` and `reaches_past`, in terms of Cuts.
spec fn counts_against(cut: Cut, hole: Hole, cuts: [Cut]) -> Bool {
  cut.removes_part_of(hole)
    and not (hole.at.face.plate != :web and cut.side == :outer and any home in cuts {
      home.side == :outer
        and home.plate == hole.at.face.plate
        and not home.removes_part_of(hole)
        and home.is_apart_from(cut)
    })
}

fn crossed_contour(hole: Hole, cuts: [Cut]) -> Boundary? {
  claim if result is none {
    every cut in cuts { not counts_against(cut, hole, cuts) }
  }

  claim if result is some(crossed) {
    any cut in cuts {
      counts_against(cut, hole, cuts)
        and crossed
          == if cut.side == :outer { :outer_contour(cut.line) } else { :inner_contour(cut.line) }
    }
  }

  // A flange may be cut into pieces, each with its own outer contour, and a hole needs only one.
  // The web holds them together, and so can't be in pieces itself.
  plate = hole.at.face.plate
  homes = cuts.filter(cut => {
    plate != :web and cut.plate == plate and cut.side == :outer and not cut.removes_part_of(hole)
  })

  cut = try cuts.first_where(cut => {
    cut.removes_part_of(hole)
      and not (cut.side == :outer and homes.any(home => home.is_apart_from(cut)))
  })

  match cut.side {
    :outer => :outer_contour(cut.line)
    :inner => :inner_contour(cut.line)
  }
}

fn first_doubt(hole: Hole, header: Header, cuts: [Cut], sharp_cuts: [Cut]) -> Doubt? {
  if web_lacking_flange(hole, header.dimensions, cuts) is some(line) {
    return :missing_flange(line)
  }

  if is_in_undrawn_cut(hole, :start, header, cuts) { return :angled_cut(:start) }
  if is_in_undrawn_cut(hole, :end, header, cuts) { return :angled_cut(:end) }
  :notches(try first_failed_contour(hole, header.dimensions, sharp_cuts))
}

// The line of the first contour that cuts into the hole, or lacks its flange.
fn first_failed_contour(hole: Hole, size: Dimensions, cuts: [Cut]) -> Int? {
  lacking = web_lacking_flange(hole, size, cuts)
  some(:outer_contour(line) | :inner_contour(line)) =
    crossed_contour(hole, cuts) else return lacking
  min(line, lacking else line)
}

fn is_outlined(plate: Plate, cuts: [Cut]) -> Bool {
  cuts.any(cut => cut.side == :outer and cut.plate == plate)
}

// The line of the web's first outline that lacks the hole's flange. A flange's own outline says
// where it's cut. Without one, the file doesn't say whether the flange goes with the web or stays.
fn web_lacking_flange(hole: Hole, size: Dimensions, cuts: [Cut]) -> Int? {
  if is_outlined(hole.at.face.plate, cuts) { return none }
  cuts.first_where(cut => cut.lacks_flange_at(hole, size))?.line
}

fn is_in_undrawn_cut(hole: Hole, end: End, header: Header, cuts: [Cut]) -> Bool {
  cut = if end == :start { header.start_cut } else { header.end_cut }
  if cut.web == 0 and cut.flanges == 0 { return false }

  // The web's outline is the beam seen from the side, which doesn't show the flanges' angle.
  if is_outlined(hole.at.face.plate, cuts) or (cut.flanges == 0 and is_outlined(:web, cuts)) {
    return false
  }

  stretch = cut.stretch(header.dimensions) else return true
  hole.centers().any(center => {
    distance = if end == :start { center.x } else { header.dimensions.length - center.x }
    (distance - stretch + stretch_tolerance) * 2 < hole.diameter
  })
}
