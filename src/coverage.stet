// What the claims mean by skipping nothing: each line of the text is read, rejected or reported as
// unchecked. These are written apart from the readers that they judge. Lines count from 1.
import ./blocks { Block }
import ./contours { Contour, ContourKind, Node }
import ./findings { Gap, Rejection, Unchecked }
import ./holes { Hole }
import ./part { Part }

// A capital, and then a capital or a digit, alone at the start of a line.
pub spec fn opens_block(line: Str) -> Bool {
  code = line.trim_end()
  code.size == 2 and 'A' <= code[0] <= 'Z' and ('A' <= code[1] <= 'Z' or '0' <= code[1] <= '9')
}

pub spec fn is_understood(code: Str) -> Bool {
  code == "ST" or code == "BO" or code == "AK" or code == "IK" or code == "EN"
}

spec fn has_block(blocks: [Block], line: Int, code: Str) -> Bool {
  any block in blocks { block.line == line and block.code == code }
}

pub spec fn reports_block(unchecked: [Unchecked], line: Int, code: Str) -> Bool {
  any it in unchecked {
    it.line == line and it.gap is :block(named) and named == code
  }
}

spec fn reports_gap(unchecked: [Unchecked], line: Int, gap: Gap) -> Bool {
  any it in unchecked { it.line == line and it.gap == gap }
}

pub spec fn reports_gaps_of(unchecked: [Unchecked], contour: Contour) -> Bool {
  every node in contour.nodes {
    (if node.role is not :point { reports_gap(unchecked, node.at.line, :notch) })
      and (if node.has_bevel { reports_gap(unchecked, node.at.line, :bevel) })
  }
}

pub spec fn reports_details(unchecked: [Unchecked], part: Part) -> Bool {
  every contour in part.contours { reports_gaps_of(unchecked, contour) }
    and every at in part.positions() {
      if at.mark is :missing { reports_gap(unchecked, at.line, :no_mark) }
    }
    and if part.header is some(header) {
      every line in header.skewed_cut_lines { reports_gap(unchecked, line, :skewed_cut) }
    }
}

// A line that isn't blank, a comment or a block's code.
pub spec fn holds_data(line: Str) -> Bool {
  not line.trim().is_empty() and not line.trim_start().starts_with("**") and not opens_block(line)
}

// Whether the line with this number belongs to the block that line `start` opens.
pub spec fn is_in_block(lines: [Str], start: Int, number: Int) -> Bool {
  1 <= start <= number <= lines.size
    and opens_block(lines[start - 1])
    and every index in start..number { not opens_block(lines[index]) }
}

pub spec fn is_data_of(lines: [Str], start: Int, number: Int) -> Bool {
  is_in_block(lines, start, number) and holds_data(lines[number - 1])
}

// EN has no data. An unsupported block's is never read, so an indented code there would hide a
// block.
pub spec fn can_hold(code: Str, line: Str) -> Bool {
  code != "EN" and (is_understood(code) or not opens_block(line.trim()))
}

// The line is in a block that can hold it, which isn't an ST after the first block.
pub spec fn is_in_place(lines: [Str], number: Int) -> Bool {
  any start in 1..=lines.size {
    is_in_block(lines, start, number)
      and can_hold(lines[start - 1].trim_end(), lines[number - 1])
      and if lines[start - 1].trim_end() == "ST" {
        every index in 0..start - 1 { not opens_block(lines[index]) }
      }
  }
}

// The block is one that the text opens, and has no line of another block.
pub spec fn comes_from(block: Block, lines: [Str]) -> Bool {
  is_in_block(lines, block.line, block.line)
    and block.code == lines[block.line - 1].trim_end()
    and every line in block.body { is_in_block(lines, block.line, line.number) }
}

pub spec fn has_data(block: Block, number: Int) -> Bool {
  any line in block.body { line.number == number and not line.text.is_empty() }
}

spec fn lists_hole(holes: [Hole], number: Int) -> Bool {
  any hole in holes { hole.at.line == number }
}

spec fn reports_unreadable(rejections: [Rejection], number: Int) -> Bool {
  any it in rejections { it.line == number and it.reason is :malformed(_) }
}

pub spec fn has_node(nodes: [Node], number: Int) -> Bool {
  any node in nodes { node.at.line == number }
}

pub spec fn opens_contour(code: Str, kind: ContourKind) -> Bool {
  (code == "AK" and kind is :outer) or (code == "IK" and kind is :inner)
}

// The contour is the block that line `start` opens, with none of its data lines left out.
spec fn is_whole_block(contour: Contour, lines: [Str], start: Int) -> Bool {
  contour.line == start and every number in 1..=lines.size {
    if is_data_of(lines, start, number) { has_node(contour.nodes, number) }
  }
}

spec fn rejects_block(rejections: [Rejection], lines: [Str], start: Int) -> Bool {
  any it in rejections {
    is_in_block(lines, start, it.line) and it.reason is :malformed(_)
  }
}

pub spec fn has_line(block: Block, number: Int) -> Bool {
  number == block.line or any line in block.body { line.number == number }
}

pub spec fn has_all_nodes(contour: Contour, block: Block) -> Bool {
  contour.line == block.line
    and every line in block.body { line.text.is_empty() or has_node(contour.nodes, line.number) }
}

pub spec fn is_split_of(blocks: [Block], lines: [Str]) -> Bool {
  every index, text in lines {
    if opens_block(text) { has_block(blocks, index + 1, text.trim_end()) }
  }
    and every block in blocks { comes_from(block, lines) }
    and every block in blocks {
      every number in 1..=lines.size {
        if is_data_of(lines, block.line, number) { has_data(block, number) }
      }
    }
}

pub spec fn accounts_for_holes(part: Part, block: Block) -> Bool {
  every line in block.body {
    line.text.is_empty()
      or lists_hole(part.holes, line.number)
      or reports_unreadable(part.unreadable, line.number)
  }
}

pub spec fn accounts_for_contour(part: Part, block: Block, kind: ContourKind) -> Bool {
  any contour in part.contours { contour.kind == kind and has_all_nodes(contour, block) }
    or any it in part.unreadable { has_line(block, it.line) and it.reason is :malformed(_) }
}

pub spec fn accounts_for(part: Part, blocks: [Block]) -> Bool {
  every block in blocks {
    if block.code == "BO" { accounts_for_holes(part, block) }
  }
    and every block in blocks {
      every kind: ContourKind {
        if opens_contour(block.code, kind) { accounts_for_contour(part, block, kind) }
      }
    }
}

pub spec fn covers_hole_lines(holes: [Hole], rejections: [Rejection], lines: [Str]) -> Bool {
  every start in 1..=lines.size {
    every number in 1..=lines.size {
      if is_data_of(lines, start, number) and lines[start - 1].trim_end() == "BO" {
        lists_hole(holes, number) or reports_unreadable(rejections, number)
      }
    }
  }
}

pub spec fn covers_contour_blocks(
  contours: [Contour],
  rejections: [Rejection],
  lines: [Str],
) -> Bool {
  every index, line in lines {
    every kind: ContourKind {
      if opens_contour(line.trim_end(), kind) {
        rejects_block(rejections, lines, index + 1) or any contour in contours {
          contour.kind == kind and is_whole_block(contour, lines, index + 1)
        }
      }
    }
  }
}
