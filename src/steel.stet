// A part that has a usable header, with its closed contours in both readings. It's built once, and
// holes are then compared with it, both for where they are and for their clearances.
import ./cuts { Cuts }
import ./header { Header }
import ./part { Part }
import ./soundness { has_notches }

pub type Steel {
  pub readonly part: read Part,
  pub readonly header: read Header,
  pub readonly drawn: Cuts,
  // It's none if there's no notch, since this reading would then only repeat the other.
  pub readonly sharp: Cuts?,
}
  claim @part.header is some(it) and identical(it, @header)
  claim @drawn.reading == :drawn and @drawn.contours == @part.contours
  claim if @sharp is some(it) { it.reading == :sharp and it.contours == @part.contours }
  claim (@sharp is not none) == has_notches(@part.contours)

pub fn Steel.new(part: Part, header: Header) -> Steel {
  proved require part.header is some(it) and identical(it, header)

  has_notch = part.contours.any(contour => contour.is_closed() and contour.has_notch())
  Steel {
    part,
    header,
    drawn: Cuts(part.contours, :drawn),
    sharp: if has_notch { Cuts(part.contours, :sharp) } else { none },
  }
}
