// A part, with its closed contours in both readings. It's built once, and holes are then compared
// with it, both for where they are and for their clearances.
import ./cuts { Cuts }
import ./part { Part }
import ./soundness { has_notches }

pub type Steel {
  pub readonly part: read Part,
  pub readonly drawn: Cuts,
  // It's none if there's no notch, since this reading would then only repeat the other.
  pub readonly sharp: Cuts?,
}
  claim @drawn.reading == :drawn and @drawn.contours == @part.contours
  claim if @sharp is some(it) { it.reading == :sharp and it.contours == @part.contours }
  claim (@sharp is not none) == has_notches(@part.contours)

pub fn Steel.new(part: Part) -> Steel {
  claim identical(result.part, part)

  has_notch = part.contours.any(contour => contour.is_closed() and contour.has_notch())
  Steel {
    part,
    drawn: Cuts(part.contours, :drawn),
    sharp: if has_notch { Cuts(part.contours, :sharp) } else { none },
  }
}
