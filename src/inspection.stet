// Reads a whole file and judges it. A fault never stops the inspection, so that one run finds all
// that it can.
import ./blocks
import ./findings { Rejection, Unchecked }
import ./part { Part }

// Both lists are in the order of the file's lines.
pub data Inspection { part: Part, rejections: List<Rejection>, unchecked: List<Unchecked> }

pub fn Inspection.is_accepted(self) -> Bool { @rejections.is_empty() }

pub fn inspect(text: Str) -> Inspection {
  layout = blocks.split(text.lines())
  part = Part.from_blocks(layout.blocks)
  rejections = layout.rejections + part.unreadable
  unchecked = layout.blocks
    .filter(block => not blocks.is_supported(block.code))
    .map(block => Unchecked { line: block.line, gap: :block(block.code) })

  Inspection { part, rejections: rejections.sorted_by(rejection => rejection.line), unchecked }
}
