// Finds where a contour meets itself. Such a contour doesn't say which steel is left.
import ./contours { Contour, Node }
import ./faces { Position }
import ./outline { BoxedSide, slack, spot_of }
import ./soundness { is_first_meeting, is_simple, long_sides, meet, points_of }

// A contour's side as the file writes it, from one point to the next.
pub data WrittenSide { from: Node, to: Position }

pub fn WrittenSide.shape(self) -> BoxedSide { BoxedSide(@from.corner(), spot_of(@to.x, @to.y)) }

pub fn are_touching(a: BoxedSide, b: BoxedSide) -> Bool { a.is_within(slack, b) }

pub fn written_sides(contour: Contour) -> List<WrittenSide> {
  claim result.size == points_of(contour).size - 1
  claim every at, side in result {
    side.from == points_of(contour)[at] and side.to == points_of(contour)[at + 1].at
  }

  points = contour.points()
  List.filled_by(points.size - 1, at => WrittenSide { from: points[at], to: points[at + 1].at })
}

// A point that's written twice makes no side, so the sides around it are neighbors.
fn sides_of(contour: Contour) -> List<WrittenSide> {
  claim identical(result, long_sides(contour))

  written_sides(contour).filter(side => not side.from.at.is_same_place(side.to))
}

// The lines of the first side that meets an earlier one, and of the first that it meets.
pub fn first_meeting(contour: Contour) -> (Int, Int)? {
  claim match result {
    none => is_simple(contour)
    some((line, earlier_line)) => is_first_meeting(contour, line, earlier_line)
  }

  sides = sides_of(contour)
  shapes = sides.map(side => side.shape())
  for later, shape in shapes {
    invariant every done in 0..later {
      every earlier in 0..done { not meet(sides, earlier, done) }
    }

    // The last side and the first are neighbors too.
    first = if later == sides.size - 1 { 1 } else { 0 }
    for earlier in first..later - 1 {
      invariant every done in 0..earlier { not meet(sides, done, later) }

      if are_touching(shapes[earlier], shape) {
        return (sides[later].from.at.line, sides[earlier].from.at.line)
      }
    }
  }

  none
}
