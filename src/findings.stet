// What an inspection can say about a line of the file.
import ./faces { Edge, Face, Position }

pub type Reason =
  | malformed(Text)
  | unsupported_shape(code: Text)
  | open_contour(first: Position, last: Position)
  | wrong_edge(face: Face, marked: Edge, expected: Edge)

pub data Rejection { line: Int, reason: Reason }

// Something that the file holds and this program can't judge. It doesn't get the file rejected.
pub type Gap = block(code: Text) | bevel | notch | no_mark

pub data Unchecked { line: Int, gap: Gap }

pub fn malformed(line: Int, why: Str) -> Rejection { Rejection { line, reason: :malformed(why) } }
