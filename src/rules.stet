// Judges a part, once it has been read, by the rules for contours, marks, holes and clearances.
import ./clearances { Clearances }
import ./contour_rules { open_contours, outlines_beyond_beam, self_meetings }
import ./faces { ShopRule }
import ./findings { Rejection }
import ./hole_rules { holes_off_faces }
import ./mark_rules { wrong_marks }
import ./part { Part }
import ./shortfalls { is_true_shortfall, reports_bolts_over_web, reports_shortfalls, taking_part }
import ./soundness {
  is_deserved, reports_holes_off_faces, reports_meetings, reports_open_contours, reports_outlines,
  reports_wrong_marks,
}
import ./steel { Steel }

pub data Judgment {
  unsound: List<Rejection>,  // Faults, which no waiver can lift.
  cramped: List<Rejection>,  // Holes that lack a clearance.
}

pub fn judge(part: Part, rule: ShopRule, wanted: Clearances) -> Judgment {
  claim reports_open_contours(result.unsound, part.contours)
  claim reports_meetings(result.unsound, part.contours)
  claim reports_outlines(result.unsound, part)
  claim reports_wrong_marks(result.unsound, part.positions(), rule)
  claim reports_holes_off_faces(result.unsound, part)
  claim every it in result.unsound { is_deserved(it, part, rule) }

  claim reports_shortfalls(result.cramped, taking_part(part.holes, result.unsound), part, wanted)
  claim every it in result.cramped { it.reason is :too_near(_, _) }
  claim every it in result.cramped {
    is_true_shortfall(it, taking_part(part.holes, result.unsound), part, wanted)
  }

  claim if result.unsound.is_empty() { reports_bolts_over_web(result.cramped, part, wanted) }

  // Without a usable header, there's nothing to compare a hole with.
  faults = contour_and_mark_faults(part, rule)
  header = part.header else return Judgment { unsound: faults, cramped: [] }
  steel = Steel(part, header)
  unsound = faults + holes_off_faces(steel)
  Judgment { cramped: clearances.rejections(steel, wanted, unsound), unsound }
}

// The rejections of one line are reported in this order.
fn contour_and_mark_faults(part: Part, rule: ShopRule) -> List<Rejection> {
  claim reports_open_contours(result, part.contours)
  claim reports_meetings(result, part.contours)
  claim reports_outlines(result, part)
  claim reports_wrong_marks(result, part.positions(), rule)
  claim every it in result { is_deserved(it, part, rule) }

  open_contours(part.contours)
    + wrong_marks(part.positions(), rule)
    + self_meetings(part.contours)
    + outlines_beyond_beam(part)
}
