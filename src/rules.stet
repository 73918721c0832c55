// The rules that a part has to keep, once it has been read.
import ./contours { Contour }
import ./faces { Position, ShopRule }
import ./findings { Rejection }
import ./numbers { Exact }
import ./part { Part }

// Files are written to two decimals, so this allows for one step of rounding.
const closing_tolerance: Exact = 0.01

pub fn rejections(part: Part, rule: ShopRule) -> List<Rejection> {
  open_contours(part.contours) + wrong_marks(part.positions(), rule)
}

pub fn is_closed(contour: Contour) -> Bool {
  first = contour.first()
  last = contour.last()
  (last.x - first.x).abs() <= closing_tolerance and (last.y - first.y).abs() <= closing_tolerance
}

fn open_contours(contours: [Contour]) -> List<Rejection> {
  contours.filter(contour => not is_closed(contour)).map(contour => Rejection {
    line: contour.last().line,
    reason: :open_contour(contour.first(), contour.last()),
  })
}

// A wrong mark is rejected where it's written, and not again on each line that inherits it.
fn wrong_marks(positions: [Position], rule: ShopRule) -> List<Rejection> {
  positions.filter_map(at => {
    :written(marked) = at.mark else return none
    expected = rule.edge(at.face)
    if marked == expected { return none }
    Rejection { line: at.line, reason: :wrong_edge(at.face, marked, expected) }
  })
}
