// Finds holes in steel that a contour cuts away, and measures how near the others come to it.
import vectors { vec2 }
import ./contours { Contour, ContourKind, Node, Reading }
import ./faces { End, Face, Plate }
import ./findings { Boundary }
import ./header { Dimensions, Header }
import ./holes { Hole }
import ./numbers { Hundredths }
import ./outline { Circle, Corner, Outline, Spot, slack }
import ./shortfalls { is_undrawn }
import ./soundness {
  clears_contours, clears_drilled_corners, closed_contours, cuts_away, drilled_notches, drills_away,
  fails_contour, first_drills_away, has_outline, is_first_drilled_corner, is_other_piece,
  keeps_flange, leaves_flange_out, names_contour, returns_to_start, shares_plate,
}
import ./tracks { Track }

// The circle that a w line cuts.
pub type DrilledCorner { line: Int, circle: Circle }

pub fn DrilledCorner.new(notch: Node) -> DrilledCorner {
  Corner { spot, radius } = notch.corner()
  DrilledCorner { line: notch.at.line, circle: Circle { center: spot, radius: radius.abs() } }
}

// Whether the drill, on this track, overlaps the circle by over `slack`.
pub fn DrilledCorner.removes_part_of(self, track: Track) -> Bool {
  track.reaches_into(track.drill_radius - slack, @circle)
}

// A closed contour, in the form that holes are compared with.
pub type Cut {
  pub readonly line: Int,
  pub readonly kind: ContourKind,
  pub readonly plate: Plate,
  start: Spot,
  outline: Outline,
  drilled: List<DrilledCorner>,
}

// The cut has the contour's drilled corners, in their order, and in its plate.
spec fn drills_as(cut: Cut, contour: Contour) -> Bool {
  opaque
  notches = drilled_notches(contour)
  cut.plate == contour.face.plate
    and cut.drilled.size == notches.size
    and every index, notch in notches { identical(cut.drilled[index], DrilledCorner(notch)) }
}

pub fn Cut.new(contour: Contour, reading: Reading) -> Cut {
  claim result.line == contour.line
    and result.kind == contour.kind
    and result.plate == contour.face.plate
  claim drills_as(result, contour)

  corners = contour.corners(reading)
  drilled = contour.nodes.filter(node => node.role == :drilled_notch)
  Cut {
    line: contour.line,
    kind: contour.kind,
    plate: contour.face.plate,
    start: corners[0].spot,
    outline: Outline(corners),
    drilled: drilled.map(notch => DrilledCorner(notch)),
  }
}

// A cut goes right through its plate, so one on either face of the web applies to both.
pub fn Cut.removes_part_of(self, track: Track) -> Bool {
  if track.plate != @plate { return false }

  // Even a center mark with no diameter has to stay off the line of the cut.
  if @outline.comes_near(max(track.drill_radius - slack, slack), track.outline) { return true }

  // The two don't cross, so they're apart, or one is wholly inside the other.
  match @kind {
    :outer => not @outline.encloses(track.start)
    :inner => @outline.encloses(track.start) or track.outline.encloses(@start)
  }
}

fn Cut.first_drilled_corner(self, track: Track) -> Int? {
  if track.plate != @plate { return none }
  @drilled.first_where(corner => corner.removes_part_of(track))?.line
}

proof fn finds_drilled_corner(cut: Cut, contour: Contour, hole: Hole) {
  require drills_as(cut, contour)

  claim if Track(hole) returns track {
    if cut.first_drilled_corner(track) returns found {
      match found {
        none => not drills_away(contour, hole)
        some(line) => first_drills_away(line, contour, hole)
      }
    }
  }
}

// Whether the two neither touch nor lie one inside the other.
pub fn Cut.is_apart_from(self, other: Cut) -> Bool {
  not (@outline.encloses(other.start)
    or other.outline.encloses(@start)
    or @outline.comes_near(slack, other.outline))
}

// The web's outer contour is the beam seen from the side, flanges and all. There, a flange's hole
// is a level line halfway through that flange. No other contour shows another plate.
fn Cut.level_of(self, flange: Plate, size: Dimensions) -> F64? {
  if @plate != :web or @kind != :outer { return none }

  half = F64(size.flange_thickness) / 2
  match flange {
    :web => none
    :top_flange => F64(size.height) - half
    :bottom_flange => half
  }
}

pub fn Cut.lacks_flange_at(self, hole: Hole, size: Dimensions) -> Bool {
  y = @level_of(hole.at.face.plate, size) else return false

  // The line stops short, so that it's `slack` away from a contour that it overlaps by `slack`.
  reach = max(F64(hole.diameter) / 2 - 2 * slack, 0)
  extent = hole.extent()
  (left, right) = (vec2(F64(extent.left) - reach, y), vec2(F64(extent.right) + reach, y))
  @outline.comes_within(slack, left, right) or not @outline.encloses(left)
}

// From a hole of its own plate, to its line or to one of its drilled corners.
pub fn Cut.distance_to(self, track: Track) -> Hundredths {
  track.distance_to(@outline, @drilled.map(corner => corner.circle))
}

// From a flange's hole to where this cuts that flange, if it's the web's outer contour, and does.
pub fn Cut.distance_along(self, hole: Hole, size: Dimensions) -> Hundredths? {
  claim if @plate != :web or @kind != :outer { result is none }

  y = try @level_of(hole.at.face.plate, size)
  tracks.distance_along(hole.extent(), y, @outline)
}

// A part's closed contours, in one reading. An open one has no inside, and is rejected already.
pub type Cuts {
  pub readonly contours: [Contour],
  pub readonly reading: Reading,
  pub readonly all: List<Cut>,
}
  claim every contour in @contours {
    if returns_to_start(contour) {
      Cut(contour, @reading) returns _
        and any cut in @all { identical(cut, Cut(contour, @reading)) }
    }
  }
  claim every cut in @all {
    any contour in @contours {
      returns_to_start(contour)
        and Cut(contour, @reading) returns _
        and identical(cut, Cut(contour, @reading))
    }
  }
  // They're in the file's order.
  claim @all.size == closed_contours(@contours).size
  claim every index, cut in @all { drills_as(cut, closed_contours(@contours)[index]) }

pub fn Cuts.new(contours: [Contour], reading: Reading) -> Cuts {
  claim result.contours == contours and result.reading == reading

  closed = contours.filter(contour => contour.is_closed())
  Cuts { contours, reading, all: closed.map(contour => Cut(contour, reading)) }
}

pub fn Cuts.crossed_by(self, hole: Hole) -> Boundary? {
  claim if result is none { clears_contours(hole, @contours, @reading) }
  claim if result is some(crossed) {
    any contour in @contours {
      names_contour(crossed, contour)
        and shares_plate(contour.face, hole.at.face)
        and cuts_away(contour, hole, @contours, @reading)
    }
  }

  // A track costs too much to build for a plate that has no contour.
  plate = hole.at.face.plate
  if not @all.any(cut => cut.plate == plate) { return none }
  track = Track(hole)

  // A flange may be cut into pieces, each with its own outer contour, and a hole needs only one.
  // The web holds them together, and so can't be in pieces itself.
  homes = @all.filter(cut => {
    plate != :web and cut.plate == plate and cut.kind == :outer and not cut.removes_part_of(track)
  })

  // Without this, the proof needs the longer search.
  prove every contour in @contours {
    if returns_to_start(contour) and contour.kind is :outer {
      is_other_piece(contour, hole, @contours, @reading)
        == any home in homes { home.is_apart_from(Cut(contour, @reading)) }
    }
  }

  cut = try @all.first_where(cut => {
    cut.removes_part_of(track)
      and not (cut.kind == :outer and homes.any(home => home.is_apart_from(cut)))
  })

  match cut.kind {
    :outer => :outer_contour(cut.line)
    :inner => :inner_contour(cut.line)
  }
}

pub fn Cuts.outlines(self, face: Face) -> Bool {
  claim result == has_outline(face, @contours)

  @all.any(cut => cut.kind == :outer and cut.plate == face.plate)
}

// The line of the web's first outline that lacks the hole's flange. A flange's own outline says
// where it's cut. Without one, the file doesn't say whether the flange goes with the web or stays.
pub fn Cuts.lacking_flange(self, hole: Hole, size: Dimensions) -> Int? {
  claim if result is none { keeps_flange(hole, size, @contours, @reading) }
  claim if result is some(line) {
    any contour in @contours {
      contour.line == line and leaves_flange_out(contour, hole, size, @contours, @reading)
    }
  }

  if @outlines(hole.at.face) { return none }
  @all.first_where(cut => cut.lacks_flange_at(hole, size))?.line
}

// The line of the first contour that cuts into the hole, or lacks its flange.
pub fn Cuts.first_failed(self, hole: Hole, size: Dimensions) -> Int? {
  claim if result is none {
    clears_contours(hole, @contours, @reading) and keeps_flange(hole, size, @contours, @reading)
  }

  claim if result is some(line) { fails_contour(line, hole, size, @contours, @reading) }

  lacking = @lacking_flange(hole, size)
  some(:outer_contour(line) | :inner_contour(line)) = @crossed_by(hole) else return lacking
  min(line, lacking else line)
}

// The line of the file's first drilled corner that takes some of the hole's steel.
pub fn Cuts.first_drilled_corner(self, hole: Hole) -> Int? {
  claim if result is none { clears_drilled_corners(hole, @contours) }
  claim if result is some(line) { is_first_drilled_corner(line, hole, @contours) }

  track = Track(hole)
  spec closed = closed_contours(@contours)
  for index, cut in @all {
    proof finds_drilled_corner(cut, closed[index], hole)
    if cut.first_drilled_corner(track) is some(line) { return line }
  }

  none
}

// Whether that end is angled, and no contour says where it cuts this face.
pub fn Cuts.leaves_undrawn(self, end: End, face: Face, header: Header) -> Bool {
  claim result == is_undrawn(end, face, header, @contours)

  cut = header.cut_at(end)
  if cut.web == 0 and cut.flanges == 0 { return false }

  // The web's outline is the beam seen from the side, which doesn't show the flanges' angle.
  not (@outlines(face) or (cut.flanges == 0 and @outlines(:web_front)))
}
