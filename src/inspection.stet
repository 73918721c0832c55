// Reads a whole file and judges it. A fault never stops the inspection, so that one run finds all
// that it can.
import ./blocks
import ./findings { Rejection, Unchecked }

// Both lists are in the order of the file's lines.
pub data Inspection { rejections: List<Rejection>, unchecked: List<Unchecked> }

pub fn Inspection.is_accepted(self) -> Bool { @rejections.is_empty() }

pub fn inspect(text: Str) -> Inspection {
  layout = blocks.split(text.lines())
  unchecked = layout.blocks
    .filter(block => not blocks.is_supported(block.code))
    .map(block => Unchecked { line: block.line, gap: :block(block.code) })

  Inspection { rejections: layout.rejections.sorted_by(rejection => rejection.line), unchecked }
}
