// Gathers the rules that a part has to keep, whatever clearances are given.
import ./contour_rules { open_contours, outlines_beyond_beam, self_meetings }
import ./faces { ShopRule }
import ./findings { Rejection }
import ./hole_rules { holes_off_faces }
import ./mark_rules { wrong_marks }
import ./soundness {
  is_deserved, reports_holes_off_faces, reports_meetings, reports_open_contours, reports_outlines,
  reports_wrong_marks,
}
import ./steel { Steel }

pub fn rejections(steel: Steel, rule: ShopRule) -> List<Rejection> {
  claim reports_open_contours(result, steel.part.contours)
  claim reports_meetings(result, steel.part.contours)
  claim reports_outlines(result, steel.part)
  claim reports_wrong_marks(result, steel.part.positions(), rule)
  claim reports_holes_off_faces(result, steel.part)
  claim every it in result { is_deserved(it, steel.part, rule) }

  // The rejections of one line are reported in this order.
  part = steel.part
  open_contours(part.contours)
    + wrong_marks(part.positions(), rule)
    + holes_off_faces(steel)
    + self_meetings(part.contours)
    + outlines_beyond_beam(part)
}
