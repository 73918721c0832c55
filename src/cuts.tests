import ./faces { Face }
import ./findings { Rejection }
import ./inspection { Inspection, inspect }
import ./numbers { Exact }
import ./samples { Shift, beam, header_lines, header_with_angles, last_line_of, placed, shop_rule }
import ./shapes {
  AnyNotch, Drawing, Drill, Notch, Piece, Station, Vertex, beam_length, first_beyond_beam,
  short_beam_fields,
}

fn on_short_beam(lines: [Text]) -> Inspection {
  inspect(beam(lines.join("\n"), short_beam_fields), shop_rule)
}

// The text of each rejection's line, among those that follow the header.
fn rejected_lines(found: Inspection, lines: [Text]) -> List<Text> {
  found.rejections.map(it => lines[it.line - header_lines - 1])
}

fn hole_line(face: Str, x: Int, y: Int, drill: Drill) -> Text {
  placed(face, x, y) + drill.fields()
}

fn point_lines(face: Str, vertices: [Vertex]) -> List<Text> {
  vertices.map(it => "{placed(face, it.x, it.y)} {it.radius}")
}

// Tries the hole all over the web, so that every run meets each side and corner of the contour.
test "a hole is rejected just where a plain model has it off the steel" (
  drawing: Drawing,
  drill: Drill,
) {
  var lines: List<Text> = [drawing.code()]
  lines += point_lines("v", drawing.vertices())
  lines.push("BO")

  var rejected = List<Text>()
  for x in 0..=beam_length by 25 {
    for y in 25..=375 by 25 {
      lines.push(hole_line("v", x, y, drill))
      if drill.passed_edges(x, y, true).size > 0 or drawing.cuts_into(drill, x, y) {
        rejected.push(lines[lines.size - 1])
      }
    }
  }

  expect rejected_lines(on_short_beam(lines), lines) == rejected
}

// A stretch of the beam, which may run to either end.
data Stretch { first: Station, last: Station }

fn Stretch.ends(self) -> (Int, Int) { (min(@first, @last) * 25, max(@first, @last) * 25 + 25) }

// The web's outline, with a bite 100 mm deep out of its top or its bottom.
fn bitten_web(face: Str, bite: Stretch, is_top: Bool) -> List<Text> {
  (left, right) = bite.ends()
  (whole, inside, bitten) = if is_top { (0, 300, 400) } else { (400, 100, 0) }
  var points: List<(Int, Int)> = [(0, whole), (beam_length, whole)]
  if right < beam_length { points.extend([(beam_length, bitten), (right, bitten)]) }
  points.extend([(right, inside), (left, inside)])
  if left > 0 { points.extend([(left, bitten), (0, bitten)]) }
  points.push(points[0])

  var lines: List<Text> = ["AK"]
  lines += points.map(((x, y)) => placed(face, x, y))
  lines
}

test "a flange's hole is rejected just where the web's outline lacks that flange" (
  bite: Stretch,
  is_top: Bool,
  drill: Drill,
) {
  var lines = bitten_web(each("v", "h"), bite, is_top)
  lines.push("BO")

  (left, right) = bite.ends()
  var doubtful = List<Text>()
  for face in ["o", "u"] {
    for x in 0..=beam_length by 25 {
      lines.push(hole_line(face, x, 150, drill))
      (low, high) = drill.extent(x)
      is_past_end = min(low, F64(beam_length) - high) < drill.clearance()
      is_over_bite = max(F64(left) - high, low - F64(right)) < drill.clearance()
      is_off_beam = drill.passed_edges(x, 150, false).size > 0
      if is_off_beam or is_past_end or (is_over_bite and is_top == (face == "o")) {
        doubtful.push(lines[lines.size - 1])
      }
    }
  }

  found = on_short_beam(lines)
  expect rejected_lines(found, lines) == doubtful
  expect found.unchecked == []
}

// Outlines that meet disagree about one piece of steel, so there a hole has to be inside both.
fn expect_holes_in_pieces(face: Str, pieces: [Piece], drill: Drill) {
  var lines = List<Text>(), rejected = List<Text>()
  for piece in pieces {
    points = point_lines(face, piece.vertices())
    lines.push("AK")
    lines += points
    if first_beyond_beam(piece.vertices(), face == "v") is some(at) { rejected.push(points[at]) }
  }

  lines.push("BO")
  for (middle, y) in pieces.map(piece => piece.middle()) {
    for x in [middle, middle + 25, middle + 75] {
      lines.push(hole_line(face, x, y, drill))
      homes = pieces.filter(piece => piece.holds(drill, x, y))
      is_on_steel = pieces.all(piece => {
        homes.has(piece) or (face != "v" and homes.any(home => home.is_apart_from(piece)))
      })

      if drill.passed_edges(x, y, face == "v").size > 0 or not is_on_steel {
        rejected.push(lines[lines.size - 1])
      }
    }
  }

  expect rejected_lines(on_short_beam(lines), lines) == rejected
}

// Most generated holes are too big for a piece, so a bolt's is always tried.
test "a flange's hole has to be inside one outline, and every other that isn't apart from it" (
  pieces: [Piece; 3],
  drill: Drill,
) {
  bolt = Drill { bit: :bolt, sweep: none }
  expect_holes_in_pieces("o", pieces[..2], bolt)
  expect_holes_in_pieces("u", pieces, bolt)
  expect_holes_in_pieces("u", pieces[..2], drill)
  expect_holes_in_pieces("v", pieces[..2], bolt)
}

type Degrees = Int where -89 <= it <= 89

// This knows nothing of the stretch in doubt. It saws the beam in each way that the header allows.
test "no hole that's accepted is in what a saw takes off, whichever way it leans" (
  web: Degrees,
  flanges: Degrees,
  is_start: Bool,
) {
  var lines: List<Text> = ["BO"]
  for (face, y) in [("v", 35), ("h", 365), ("o", 11), ("o", 289), ("u", 11), ("u", 289)] {
    for x in 11..=1989 by 23 { lines.push(placed(face, x, y) + " 22") }
  }

  angles = if is_start { "{web} 0 {flanges} 0" } else { "0 {web} 0 {flanges}" }
  found = inspect(beam(lines.join("\n"), header_with_angles(angles)), shop_rule)
  rejected = Set.of(found.rejections.map(it => it.line))
  (rise, run) = (F64(web).to_radians().tan().abs(), F64(flanges).to_radians().tan().abs())
  for hole in found.part.holes.filter(hole => not rejected.has(hole.at.line)) {
    (x, y) = (F64(hole.at.x), F64(hole.at.y))
    (up, across) = match hole.at.face.plate {
      :web => (y, 150.0)
      :top_flange => (400.0, y)
      :bottom_flange => (0.0, y)
    }

    sawn = max(up, 400 - up) * rise + max(across, 300 - across) * run
    expect (if is_start { x } else { 2000 - x }) - 11 >= sawn - 0.001
  }
}

fn notch_line(face: Str, notch: Notch) -> Text { placed(face, notch.x, notch.y) + notch.fields() }

// A notch's line may stand anywhere in its block, even first or last.
fn index_among(lines: [Text], choice: u8) -> Int { Int(choice) % (lines.size + 1) }

// The rejections of holes all over the beam, by a contour with these lines.
fn rejections_by(code: Str, face: Str, contour: [Text], drill: Drill) -> List<Rejection> {
  var lines: List<Text> = ["BO"]
  for x in 25..beam_length by 50 {
    for y in 75..=325 by 50 { lines.push(hole_line(face, x, y, drill)) }
    lines.push(hole_line("u", x, 150, drill))
  }

  lines.push(code)
  lines.extend(contour)

  // Notch lines move the line of a point that's beyond the beam, and aren't judged as points are.
  on_short_beam(lines).rejections.filter(it => it.reason is not :beyond_beam(_))
}

// The other tests check contours that have no notches, so this one can rest on those.
test "a hole has to pass both without a contour's notches, and with a corner at each" (
  drawing: Drawing,
  notches: [(AnyNotch, u8); 3],
  drill: Drill,
  is_web: Bool,
) {
  (code, face) = (drawing.code(), if is_web { "h" } else { "o" })
  var corners = drawing.vertices(), notched = point_lines(face, drawing.vertices())
  drawn = rejections_by(code, face, notched, drill)
  for (generated, choice) in notches {
    notch = Notch { ..generated.on_grid(), is_drilled: false, radius: -10 }
    at = index_among(notched, choice)
    corners[(at - 1).floor_mod(corners.size)].radius = 0
    corners.insert(at, Vertex { x: notch.x, y: notch.y })
    notched.insert(at, notch_line(face, notch))

    // Written as points, the corners may make the contour meet itself. As notches, they don't.
    sharp = rejections_by(code, face, point_lines(face, corners + [corners[0]]), drill)
      .filter(it => it.reason is not :meets_itself(_))

    found = rejections_by(code, face, notched, drill)
    expect Set.of(found.map(it => it.line)) == Set.of((drawn + sharp).map(it => it.line))
    expect found.filter(it => drawn.any(other => other.line == it.line)) == drawn
  }
}

// The notches may be anywhere on the beam, and holes are tried all over every face.
test "no hole that's accepted is in a circle that a w line drills, and no other is blamed for one" (
  drawing: Drawing,
  face: Face,
  notches: [(AnyNotch, u8); 3],
  drill: Drill,
) {
  var contour = point_lines(face.letter, drawing.vertices()), plain = copy contour
  for (it, choice) in notches {
    (notch, at) = (it.on_grid(), index_among(contour, choice))
    contour.insert(at, notch_line(face.letter, notch))
    plain.insert(at, placed(face.letter, notch.x, notch.y) + "t")
  }

  var lines: List<Text> = ["BO"], drilled = Set<Int>()
  for on in Face.all {
    for x in 25..beam_length by 50 {
      for y in 75..=325 by 50 {
        lines.push(hole_line(on.letter, x, y, drill))
        is_in_circle = notches.any(((it, _)) => it.on_grid().cuts_into(drill, x, y))
        if on.plate == face.plate and is_in_circle { drilled.add(last_line_of(lines)) }
      }
    }
  }

  lines.push(drawing.code())
  [with_circles, without] = [contour, plain].map(points => on_short_beam(lines + points).rejections)
    else panic("there are two")

  expect Set.of(with_circles.map(it => it.line))
    == Set.of(without.map(it => it.line)).union(drilled)
  expect without.all(it => with_circles.has(it))
}

// In hundredths of a millimeter.
type Radius = Int where 1200 <= it <= 15_000

fn hundredths(count: Int) -> Exact { Exact.units(count * 10_000) }

// Holes touch the circle where its arcs bulge most, or overlap it there by 0.01 mm.
test "a circle keeps its size with any radius within 0.02 mm of the true one" (
  radius: Radius,
  shift: Shift,
  is_clockwise: Bool,
) {
  (code, room) = each(("IK", 1100), ("AK", -1100))
  x = shift.millimeters() + 500
  written = hundredths((radius + each(-2..=2)) * if is_clockwise { -1 } else { 1 })
  (low, high) = (hundredths(20_000 - radius), hundredths(20_000 + radius))
  var lines: List<Text> = ["BO"]
  for offset in [radius + room, radius + room - room.sign()] {
    for side in [-1, 1] { lines.push("  v {x + hundredths(side * offset)}o 200 22") }
  }

  lines.extend([code, "  v {x}o {low} {written}", "  {x} {high} {written}", "  {x} {low}"])
  expect inspect(beam(lines.join("\n")), shop_rule).rejections.map(it => it.line) == [29, 30]
}
