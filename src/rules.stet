// The rules that a part has to keep, once it has been read.
import ./contours { Contour, Reading }
import ./cuts { Cut, overlaps_circle }
import ./faces { End, Face, Plate, Position, ShopRule }
import ./findings { Boundary, Doubt, Reason, Rejection }
import ./header { Dimensions, Header }
import ./holes { Center, Hole }
import ./numbers { Exact, Number }
import ./part { Part }
import ./shortfalls { is_undrawn }
import ./sides { first_meeting }
import ./soundness {
  blames_hole, blames_meeting, blames_outline, clears_contours, clears_drilled_corners, clears_end,
  cuts_away, drill_fits, drill_passes, fails_contour, has_notches, has_outline, has_wrong_mark,
  is_beyond_doubt, is_deserved, is_first_doubt, is_first_drilled_corner, is_in_doubt, is_over_beam,
  keeps_flange, leaves_flange_out, names_contour, reaches_past, reports_doubt, reports_hole,
  reports_mark, reports_meetings, reports_open, reports_outlines, returns_to_start, shares_plate,
  stays_on_beam,
}
import ./tracks { Track }

// A hole may reach this far into the stretch that an angled cut leaves in doubt.
const stretch_tolerance: Exact = 0.001

// An outer contour's points may be this far outside the uncut beam.
const outline_tolerance: Exact = 1

pub fn rejections(part: Part, rule: ShopRule) -> List<Rejection> {
  claim every contour in part.contours {
    returns_to_start(contour) or reports_open(result, contour)
  }

  claim reports_meetings(result, part.contours)
  claim reports_outlines(result, part)
  claim every at in part.positions() {
    if has_wrong_mark(at, rule) { reports_mark(result, at) }
  }

  claim if part.header is some(header) {
    every hole in part.holes {
      reports_hole(result, hole)
        or every center in hole.centers() { drill_fits(center, hole, header.dimensions) }
    }
  }

  claim if part.header is not none {
    every hole in part.holes {
      reports_hole(result, hole) or clears_contours(hole, part.contours, :drawn)
    }
  }

  claim if part.header is some(header) {
    every hole in part.holes {
      reports_hole(result, hole)
        or reports_doubt(result, hole)
        or is_beyond_doubt(hole, header, part.contours)
    }
  }

  claim if part.header is some(header) and result.is_empty() {
    every hole in part.holes { is_over_beam(hole.at, header.dimensions) }
  }

  claim every it in result { is_deserved(it, part, rule) }

  open = open_contours(part.contours)
  mismarked = wrong_marks(part.positions(), rule)
  misplaced = holes_off_faces(part)
  misshapen = self_meetings(part.contours) + outlines_beyond_beam(part)
  proof stay_deserved(open, mismarked, misplaced, misshapen, part, rule)
  open + mismarked + misplaced + misshapen
}

// Among all that `rejections` knows, this needs the longer search.
proof fn stay_deserved(
  a: [Rejection],
  b: [Rejection],
  c: [Rejection],
  d: [Rejection],
  part: Part,
  rule: ShopRule,
) {
  require every it in a { is_deserved(it, part, rule) }
  require every it in b { is_deserved(it, part, rule) }
  require every it in c { is_deserved(it, part, rule) }
  require every it in d { is_deserved(it, part, rule) }

  claim every it in a + b + c + d { is_deserved(it, part, rule) }
}

pub fn is_closed(contour: Contour) -> Bool {
  claim result == returns_to_start(contour)

  contour.last().is_same_place(contour.first())
}

fn open_contours(contours: [Contour]) -> List<Rejection> {
  claim every contour in contours { returns_to_start(contour) or reports_open(result, contour) }
  claim result.size == contours.count(contour => not returns_to_start(contour))

  contours.filter(contour => not is_closed(contour)).map(contour => Rejection {
    line: contour.last().line,
    reason: :open_contour(contour.first(), contour.last()),
  })
}

fn self_meetings(contours: [Contour]) -> List<Rejection> {
  claim reports_meetings(result, contours)
  claim every it in result {
    any contour in contours { blames_meeting(it, contour) }
  }

  contours.filter_map(contour => {
    if not is_closed(contour) { return none }
    (line, earlier_line) = try first_meeting(contour)
    Rejection { line, reason: :meets_itself(earlier_line) }
  })
}

// Such an outline was measured from the wrong edge, and the holes may have been too.
fn outlines_beyond_beam(part: Part) -> List<Rejection> {
  claim reports_outlines(result, part)
  claim every it in result {
    part.header is some(header)
      and any contour in part.contours { blames_outline(it, contour, header.dimensions) }
  }

  header = part.header else return []
  part.contours.filter_map(contour => beyond_beam(contour, header.dimensions))
}

fn beyond_beam(contour: Contour, size: Dimensions) -> Rejection? {
  claim match result {
    none => stays_on_beam(contour, size)
    some(it) => blames_outline(it, contour, size)
  }

  if contour.side != :outer or not is_closed(contour) { return none }
  point = try contour.points.first_where(point => {
    top = if point.at.face.plate == :web { size.height } else { size.flange_width }
    max(-point.at.x, point.at.x - size.length) > outline_tolerance
      or max(-point.at.y, point.at.y - top) > outline_tolerance
  })

  Rejection { line: point.at.line, reason: :beyond_beam(point.at) }
}

// A wrong mark is rejected where it's written, and not again on each line that inherits it.
fn wrong_marks(positions: [Position], rule: ShopRule) -> List<Rejection> {
  claim every at in positions {
    if has_wrong_mark(at, rule) { reports_mark(result, at) }
  }

  claim result.size == positions.count(at => has_wrong_mark(at, rule))

  positions.filter_map(at => {
    :written(marked) = at.mark else return none
    expected = rule.edge(at.face)
    if marked == expected { return none }
    Rejection { line: at.line, reason: :wrong_edge(at.face, marked, expected) }
  })
}

fn holes_off_faces(part: Part) -> List<Rejection> {
  claim if part.header is some(header) {
    every hole in part.holes {
      reports_hole(result, hole)
        or every center in hole.centers() { drill_fits(center, hole, header.dimensions) }
    }
  }

  claim if part.header is not none {
    every hole in part.holes {
      reports_hole(result, hole) or clears_contours(hole, part.contours, :drawn)
    }
  }

  claim if part.header is some(header) {
    every hole in part.holes {
      reports_hole(result, hole)
        or reports_doubt(result, hole)
        or is_beyond_doubt(hole, header, part.contours)
    }
  }

  claim if part.header is some(header) and result.is_empty() {
    every hole in part.holes { is_over_beam(hole.at, header.dimensions) }
  }

  claim every it in result {
    it.reason is :off_face(_, _) | :maybe_off_face(_, _) and blames_hole(it, part)
  }

  header = part.header else return []
  drawn = Cuts(part.contours, :drawn)
  sharp = sharp_cuts(part.contours)
  var found = List<Rejection>()
  for index, hole in part.holes {
    invariant every it in found {
      it.reason is :off_face(_, _) | :maybe_off_face(_, _) and blames_hole(it, part)
    }

    invariant every done in part.holes[..index] {
      reports_hole(found, done)
        or reports_doubt(found, done)
        or is_beyond_doubt(done, header, part.contours)
    }

    if misplacement(hole, header, drawn, sharp) is some(reason) {
      found.push(Rejection { line: hole.at.line, reason })
    }
  }

  found
}

// A hole gets at most one rejection for where it is.
fn misplacement(hole: Hole, header: Header, drawn: Cuts, sharp: Cuts?) -> Reason? {
  proved require are_both_readings(drawn, sharp)

  claim match result {
    some(:off_face(at, boundary)) =>
      at == hole.at and reaches_past(hole, boundary, header.dimensions, drawn.contours)
    some(:maybe_off_face(at, doubt)) =>
      at == hole.at and is_in_doubt(hole, doubt, header, drawn.contours)
    some(_) => false
    none =>
      is_beyond_doubt(hole, header, drawn.contours) and is_over_beam(hole.at, header.dimensions)
  }

  claim if result is not some(:off_face(_, _)) {
    clears_contours(hole, drawn.contours, :drawn)
      and every center in hole.centers() { drill_fits(center, hole, header.dimensions) }
  }

  if crossed_beam_edge(hole, header.dimensions) is some(edge) { return :off_face(hole.at, edge) }
  if drawn.crossed_by(hole) is some(contour) { return :off_face(hole.at, contour) }
  :maybe_off_face(hole.at, try first_doubt(hole, header, drawn, sharp))
}

// The face of the uncut beam is a rectangle, so a slot is on it if the drill is at each corner.
fn crossed_beam_edge(hole: Hole, size: Dimensions) -> Boundary? {
  claim (result is none) == every center in hole.centers() { drill_fits(center, hole, size) }
  claim if result is none { is_over_beam(hole.at, size) }
  claim if result is some(edge) {
    any center in hole.centers() { drill_passes(center, hole, size, edge) }
  }

  for center in hole.centers() {
    if crossed_by_drill(center, hole.diameter, hole.at.face.plate, size) is some(crossed) {
      return crossed
    }
  }

  none
}

// Distances are doubled, since halving the diameter could round.
fn crossed_by_drill(center: Center, diameter: Number, plate: Plate, size: Dimensions) -> Boundary? {
  if center.x * 2 < diameter { return :start }
  if (size.length - center.x) * 2 < diameter { return :end(size.length) }

  if plate == :web {
    bottom = size.flange_thickness
    top = size.height - size.flange_thickness
    if (center.y - bottom) * 2 < diameter { return :bottom_flange(bottom) }
    if (top - center.y) * 2 < diameter { return :top_flange(top) }
  } else {
    if center.y * 2 < diameter { return :bottom_edge }
    if (size.flange_width - center.y) * 2 < diameter { return :top_edge(size.flange_width) }
  }

  none
}

// A part's closed contours, in one reading. An open one has no inside, and is rejected already.
pub type Cuts {
  pub readonly contours: [Contour],
  pub readonly reading: Reading,
  pub readonly all: List<Cut>,
}
  claim every contour in @contours {
    if returns_to_start(contour) {
      Cut(contour, @reading) returns _
        and any cut in @all { identical(cut, Cut(contour, @reading)) }
    }
  }
  claim every cut in @all {
    any contour in @contours {
      returns_to_start(contour)
        and Cut(contour, @reading) returns _
        and identical(cut, Cut(contour, @reading))
    }
  }

pub fn Cuts.new(contours: [Contour], reading: Reading) -> Cuts {
  claim result.contours == contours and result.reading == reading

  Cuts { contours, reading, all: contours.filter(is_closed).map(contour => Cut(contour, reading)) }
}

// Without a notch, the second reading would only repeat the first.
pub fn sharp_cuts(contours: [Contour]) -> Cuts? {
  claim (result is not none) == has_notches(contours)
  claim if result is some(it) { it.reading == :sharp and it.contours == contours }

  has_notch = contours.any(contour => is_closed(contour) and contour.notches.size > 0)
  if has_notch { Cuts(contours, :sharp) } else { none }
}

pub spec fn are_both_readings(drawn: Cuts, sharp: Cuts?) -> Bool {
  drawn.reading == :drawn
    and (sharp is not none) == has_notches(drawn.contours)
    and if sharp is some(it) { it.reading == :sharp and it.contours == drawn.contours }
}

fn Cuts.crossed_by(self, hole: Hole) -> Boundary? {
  claim if result is none { clears_contours(hole, @contours, @reading) }
  claim if result is some(crossed) {
    any contour in @contours {
      names_contour(crossed, contour)
        and shares_plate(contour.face, hole.at.face)
        and cuts_away(contour, hole, @contours, @reading)
    }
  }

  // A flange may be cut into pieces, each with its own outer contour, and a hole needs only one.
  // The web holds them together, and so can't be in pieces itself.
  plate = hole.at.face.plate
  homes = @all.filter(cut => {
    plate != :web and cut.plate == plate and cut.side == :outer and not cut.removes_part_of(hole)
  })

  cut = try @all.first_where(cut => {
    cut.removes_part_of(hole)
      and not (cut.side == :outer and homes.any(home => home.is_apart_from(cut)))
  })

  match cut.side {
    :outer => :outer_contour(cut.line)
    :inner => :inner_contour(cut.line)
  }
}

pub fn Cuts.outlines(self, face: Face) -> Bool {
  claim result == has_outline(face, @contours)

  @all.any(cut => cut.side == :outer and cut.plate == face.plate)
}

// The line of the web's first outline that lacks the hole's flange. A flange's own outline says
// where it's cut. Without one, the file doesn't say whether the flange goes with the web or stays.
fn Cuts.lacking_flange(self, hole: Hole, size: Dimensions) -> Int? {
  claim if result is none { keeps_flange(hole, size, @contours, @reading) }
  claim if result is some(line) {
    any contour in @contours {
      contour.line == line and leaves_flange_out(contour, hole, size, @contours, @reading)
    }
  }

  if @outlines(hole.at.face) { return none }
  @all.first_where(cut => cut.lacks_flange_at(hole, size))?.line
}

// The line of the first contour that cuts into the hole, or lacks its flange.
fn Cuts.first_failed(self, hole: Hole, size: Dimensions) -> Int? {
  claim if result is none {
    clears_contours(hole, @contours, @reading) and keeps_flange(hole, size, @contours, @reading)
  }

  claim if result is some(line) { fails_contour(line, hole, size, @contours, @reading) }

  lacking = @lacking_flange(hole, size)
  some(:outer_contour(line) | :inner_contour(line)) = @crossed_by(hole) else return lacking
  min(line, lacking else line)
}

fn first_doubt(hole: Hole, header: Header, drawn: Cuts, sharp: Cuts?) -> Doubt? {
  proved require are_both_readings(drawn, sharp)

  claim if result is none { is_beyond_doubt(hole, header, drawn.contours) }
  claim if result is some(doubt) { is_first_doubt(doubt, hole, header, drawn.contours) }

  if drawn.lacking_flange(hole, header.dimensions) is some(line) { return :missing_flange(line) }
  if is_in_undrawn_cut(hole, :start, header, drawn) { return :angled_cut(:start) }
  if is_in_undrawn_cut(hole, :end, header, drawn) { return :angled_cut(:end) }
  cuts = try sharp
  if cuts.first_failed(hole, header.dimensions) is some(line) { return :notches(line) }
  :drilled_corner(try first_drilled_corner(hole, drawn.contours))
}

// The line of the first notch that drills away some of the hole's steel.
fn first_drilled_corner(hole: Hole, contours: [Contour]) -> Int? {
  claim if result is none { clears_drilled_corners(hole, contours) }
  claim if result is some(line) { is_first_drilled_corner(line, hole, contours) }

  track = Track(hole)
  for index, contour in contours {
    invariant clears_drilled_corners(hole, contours[..index])

    if contour.face.plate != hole.at.face.plate or not is_closed(contour) { continue }
    for notch in contour.notches {
      if notch.is_drilled and overlaps_circle(track, hole.diameter, notch) { return notch.at.line }
    }
  }

  none
}

// Whether that end is angled, and no contour says where it cuts this face.
pub fn Cuts.leaves_undrawn(self, end: End, face: Face, header: Header) -> Bool {
  claim result == is_undrawn(end, face, header, @contours)

  cut = header.cut_at(end)
  if cut.web == 0 and cut.flanges == 0 { return false }

  // The web's outline is the beam seen from the side, which doesn't show the flanges' angle.
  not (@outlines(face) or (cut.flanges == 0 and @outlines(:web_front)))
}

fn is_in_undrawn_cut(hole: Hole, end: End, header: Header, cuts: Cuts) -> Bool {
  claim result != clears_end(hole, end, header, cuts.contours)

  if not cuts.leaves_undrawn(end, hole.at.face, header) { return false }
  stretch = header.cut_at(end).stretch(header.dimensions) else return true
  hole.centers().any(center => {
    distance = if end == :start { center.x } else { header.dimensions.length - center.x }
    (distance - stretch + stretch_tolerance) * 2 < hole.diameter
  })
}
