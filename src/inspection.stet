// Reads a whole file and judges it. A fault never stops the inspection, so that one run finds all
// that it can.
import ./blocks { Block }
import ./clearances { Clearances }
import ./contours { Contour }
import ./coverage {
  accounts_for, covers_contour_blocks, covers_hole_lines, holds_data, is_in_place, is_split_of,
  is_understood, opens_block, reports_block, reports_details, reports_gaps_of,
}
import ./faces { ShopRule }
import ./findings { Rejection, Unchecked }
import ./holes { Hole }
import ./merging {
  Found, all_are_deserved, clear_unless_waived, only_shortfalls_go, same_holes_take_part,
  shortfalls_stay_reported,
}
import ./part { Part }
import ./rules { Judgment, judge }
import ./shortfalls {
  are_clear_or_waived, is_bolt_over_web, is_signed_off, is_true_shortfall, reports_shortfalls,
  taking_part,
}
import ./soundness {
  is_deserved, is_sound, is_unreadable, leaves_start, reports_holes_off_faces, reports_meetings,
  reports_open_contours, reports_outlines, reports_wrong_marks,
}
import ./waivers { Waivers }

// Both lists are in the order of the file's lines. The rejections include those that are waived.
pub data Inspection {
  part: Part,
  rule: ShopRule,
  clearances: Clearances,
  waivers: Waivers,
  rejections: List<Rejection>,
  unchecked: List<Unchecked>,
}

pub fn Inspection.waived(self) -> List<Rejection> {
  claim identical(result, @rejections.filter(it => is_signed_off(it, @waivers)))

  @rejections.filter(it => @waivers.lifts(it))
}

pub fn Inspection.standing(self) -> List<Rejection> {
  claim identical(result, @rejections.filter(it => not is_signed_off(it, @waivers)))

  @rejections.filter(it => not @waivers.lifts(it))
}

pub fn Inspection.is_accepted(self) -> Bool {
  claim result == every it in @rejections { is_signed_off(it, @waivers) }

  @rejections.all(it => @waivers.lifts(it))
}

// The holes that take part in clearances.
spec fn measured(it: Inspection) -> [Hole] { taking_part(it.part.holes, it.rejections) }

pub fn inspect(
  text: Str,
  rule: ShopRule,
  wanted: Clearances = Clearances {},
  waivers: Waivers = Waivers {},
) -> Inspection {
  claim result.rule == rule and result.clearances == wanted and identical(result.waivers, waivers)

  // An accepted file is sound, whatever is waived.
  claim if result.is_accepted() { is_sound(result.part, rule) }

  // In an accepted file, only the holes on waived lines lack clearances.
  claim if result.is_accepted() {
    are_clear_or_waived(measured(result), result.part, wanted, waivers)
  }

  // In an accepted file, with any root gap, even 0, no bolt's hole is drilled through a flange into
  // the web, unless that hole's line is waived.
  claim if result.is_accepted()
      and wanted.root_gap is not none
      and result.part.header is some(header) {
    every hole in result.part.holes {
      waivers.lines.has(hole.at.line) or not is_bolt_over_web(hole, header)
    }
  }

  // In an accepted file, no text stands outside the blocks, or in a second header, and no block
  // passes for the data of an unsupported one.
  claim if result.is_accepted() {
    every index, line in text.lines() {
      if holds_data(line) and not line.is_blank() { is_in_place(text.lines(), index + 1) }
    }
  }

  // In any file, each fault is rejected at its line, and so is each lack of a clearance.
  claim reports_open_contours(result.rejections, result.part.contours)
  claim reports_meetings(result.rejections, result.part.contours)
  claim reports_outlines(result.rejections, result.part)
  claim reports_wrong_marks(result.rejections, result.part.positions(), rule)
  claim reports_holes_off_faces(result.rejections, result.part)
  claim reports_shortfalls(result.rejections, measured(result), result.part, wanted)

  // Nothing that could be read is rejected unless it has the fault that's named.
  claim every it in result.rejections {
    is_unreadable(it)
      or is_deserved(it, result.part, rule)
      or is_true_shortfall(it, measured(result), result.part, wanted)
  }

  // Nothing is skipped. Each data line of a BO block is read as a hole, and each AK or IK block as
  // a whole contour, or else it's rejected, as one whose points are all at one place is.
  claim covers_hole_lines(result.part.holes, result.rejections, text.lines())
  claim covers_contour_blocks(result.part.contours, result.rejections, text.lines())
  claim every contour in result.part.contours { leaves_start(contour) }

  // What can't be judged is reported as unchecked, whatever else the file holds. That's each
  // coordinate with no mark, each bevel, notch and angled end cut, and each unsupported block.
  claim reports_details(result.unchecked, result.part)
  claim every index, line in text.lines() {
    if opens_block(line) and not is_understood(line.trim_end()) {
      reports_block(result.unchecked, index + 1, line.trim_end())
    }
  }

  layout = blocks.split(text.lines())
  part = Part.from_blocks(layout.blocks, needs_root: wanted.root_gap is not none)
  Judgment { unsound, cramped } = judge(part, rule, wanted)
  found = Found { stray: layout.rejections, unreadable: part.unreadable, unsound, cramped }
  rejections = found.in_line_order()
  proof same_holes_take_part(rejections, found, part.holes)
  spec holes = taking_part(part.holes, unsound)
  proof all_are_deserved(rejections, found, holes, part, rule, wanted)
  proof shortfalls_stay_reported(rejections, found, holes, part, wanted)
  proof clear_unless_waived(rejections, holes, part, wanted, waivers)

  // Without this, the proof of the `covers` claims is slow, and small edits lose it.
  proof no_line_is_lost(text.lines(), layout.blocks, part, rejections)
  proof only_shortfalls_go(rejections, found, part, rule, waivers)
  unchecked = all_unchecked(layout.blocks, part)
  Inspection { part, rule, clearances: wanted, waivers, rejections, unchecked }
}

// Waivers change nothing that's found. They only say which rejections count.
pub proof fn waivers_change_no_finding(
  text: Str,
  rule: ShopRule,
  wanted: Clearances,
  a: Waivers,
  b: Waivers,
) {
  claim if inspect(text, rule, wanted, a) returns first {
    if inspect(text, rule, wanted, b) returns second {
      identical(first.part, second.part)
        and identical(first.rejections, second.rejections)
        and identical(first.unchecked, second.unchecked)
    }
  }
}

// The blocks have all of the text's data, and the part accounts for all of the blocks'.
proof fn no_line_is_lost(lines: [Str], all: [Block], part: Part, rejections: [Rejection]) {
  require is_split_of(all, lines), accounts_for(part, all)
  require every it in part.unreadable { rejections.has(it) }

  claim covers_hole_lines(part.holes, rejections, lines)
  claim covers_contour_blocks(part.contours, rejections, lines)
}

fn all_unchecked(all: [Block], part: Part) -> List<Unchecked> {
  claim every block in all {
    is_understood(block.code) or reports_block(result, block.line, block.code)
  }

  claim reports_details(result, part)

  unsupported = all
    .filter(block => not blocks.is_supported(block.code))
    .map(block => Unchecked { line: block.line, gap: :block(block.code) })
  (unsupported + unchecked_details(part)).sorted_by(it => it.line)
}

// What the supported blocks hold that no rule can judge.
fn unchecked_details(part: Part) -> List<Unchecked> {
  claim reports_details(result, part)

  unmarked = part.positions().filter(at => at.mark is :missing)
  header_gaps(part)
    + unmarked.map(at => Unchecked { line: at.line, gap: :no_mark })
    + part.contours.flat_map(contour_gaps)
}

fn header_gaps(part: Part) -> List<Unchecked> {
  if part.header is some(header) {
    return header.skewed_cut_lines.map(line => Unchecked { line, gap: :skewed_cut })
  }

  hole = part.holes.first() else return []
  [Unchecked { line: hole.at.line, gap: :holes_without_header }]
}

fn contour_gaps(contour: Contour) -> List<Unchecked> {
  claim reports_gaps_of(result, contour)

  notches = contour.nodes.filter(node => node.is_notch())
  beveled = contour.nodes.filter(node => node.has_bevel)
  notches.map(node => Unchecked { line: node.at.line, gap: :notch })
    + beveled.map(node => Unchecked { line: node.at.line, gap: :bevel })
}
