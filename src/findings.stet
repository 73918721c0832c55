// What an inspection can say about a line of the file.
import ./faces { Edge, End, Face, Position }
import ./numbers { Exact, Hundredths }

// What a hole reaches past, with its x or y. The flanges bound the web.
pub type Boundary =
  | start
  | end(x: Exact)
  | bottom_edge
  | top_edge(y: Exact)
  | bottom_flange(y: Exact)
  | top_flange(y: Exact)
  | outer_contour(line: Int)
  | inner_contour(line: Int)

// Why the file leaves it open whether a hole is on the steel.
pub type Doubt =
  | missing_flange(web_contour_line: Int)
  | angled_cut(End)
  | notches(contour_line: Int)
  | drilled_corner(notch_line: Int)

// What a hole has to keep its distance from.
pub type Obstacle =
  | beam_end(End)
  | angled_cut(End)
  | bottom_edge
  | top_edge
  | outer_contour(line: Int)
  | inner_contour(line: Int)
  | root
  | hole(line: Int)

pub data Shortfall { obstacle: Obstacle, distance: Hundredths, need: Hundredths }

pub type Reason =
  | malformed(Text)
  | unsupported_shape(code: Text)
  | open_contour(first: Position, last: Position)
  | meets_itself(earlier_line: Int)
  | beyond_beam(at: Position)
  | wrong_edge(face: Face, marked: Edge, expected: Edge)
  | off_face(at: Position, crossed: Boundary)
  | maybe_off_face(at: Position, doubt: Doubt)
  | too_near(at: Position, shortfall: Shortfall)

pub data Rejection { line: Int, reason: Reason }

// Something that the file holds and this program can't judge. It doesn't get the file rejected.
pub type Gap = block(code: Text) | bevel | notch | no_mark | skewed_cut | holes_without_header

pub data Unchecked { line: Int, gap: Gap }

pub fn malformed(line: Int, why: Str) -> Rejection { Rejection { line, reason: :malformed(why) } }
