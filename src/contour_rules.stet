// The rules for a contour: it closes, it doesn't meet itself, and an outer one stays on the beam.
import ./contours { Contour }
import ./findings { Rejection }
import ./header { Dimensions }
import ./numbers { Exact }
import ./part { Part }
import ./sides { first_meeting }
import ./soundness {
  blames_meeting, blames_open_end, blames_outline, reports_meetings, reports_open_contours,
  reports_outlines, returns_to_start, stays_on_beam,
}

// An outer contour's points may be this far outside the uncut beam.
const outline_tolerance: Exact = 1

pub fn open_contours(contours: [Contour]) -> List<Rejection> {
  claim reports_open_contours(result, contours)
  claim result.size == contours.count(contour => not returns_to_start(contour))
  claim every it in result {
    any contour in contours { blames_open_end(it, contour) }
  }

  contours.filter(contour => not contour.is_closed()).map(contour => Rejection {
    line: contour.last().line,
    reason: :open_contour(contour.first(), contour.last()),
  })
}

pub fn self_meetings(contours: [Contour]) -> List<Rejection> {
  claim reports_meetings(result, contours)
  claim every it in result {
    any contour in contours { blames_meeting(it, contour) }
  }

  contours.filter_map(contour => {
    if not contour.is_closed() { return none }
    (line, earlier_line) = try first_meeting(contour)
    Rejection { line, reason: :meets_itself(earlier_line) }
  })
}

// Such an outline was measured from the wrong edge, and the holes may have been too.
pub fn outlines_beyond_beam(part: Part) -> List<Rejection> {
  claim reports_outlines(result, part)
  claim every it in result {
    part.header is some(header)
      and any contour in part.contours { blames_outline(it, contour, header.dimensions) }
  }

  header = part.header else return []
  part.contours.filter_map(contour => beyond_beam(contour, header.dimensions))
}

fn beyond_beam(contour: Contour, size: Dimensions) -> Rejection? {
  claim match result {
    none => stays_on_beam(contour, size)
    some(it) => blames_outline(it, contour, size)
  }

  if contour.kind != :outer or not contour.is_closed() { return none }
  point = try contour.points().first_where(point => {
    top = size.top_of(point.at.face.plate)
    max(-point.at.x, point.at.x - size.length) > outline_tolerance
      or max(-point.at.y, point.at.y - top) > outline_tolerance
  })

  Rejection { line: point.at.line, reason: :beyond_beam(point.at) }
}
