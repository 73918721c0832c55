// Splits an NC1 file into blocks. A block opens with a two-character code in the first column, and
// its data lines are indented.
import ./coverage {
  can_hold, comes_from, has_data, holds_data, is_data_of, is_in_block, is_in_place, is_split_of,
  opens_block,
}
import ./findings { Rejection, malformed }

pub data Line { number: Int, text: Text }

// The body keeps its blank lines, since a blank line in the header is an empty field.
pub data Block { line: Int, code: Text, body: List<Line> = [] }

pub fn Block.data_lines(self) -> List<Line> { @body.filter(line => not line.text.is_empty()) }

pub data Layout { blocks: List<Block>, rejections: List<Rejection> }

pub fn is_supported(code: Str) -> Bool { code is "ST" | "BO" | "AK" | "IK" | "EN" }

fn is_code(text: Str) -> Bool {
  text.size == 2 and text[0] is 'A'..='Z' and text[1] is 'A'..='Z' | '0'..='9'
}

fn is_comment(text: Str) -> Bool { text.trim_start().starts_with("**") }

pub fn split(lines: [Str]) -> Layout {
  claim is_split_of(result.blocks, lines)
  claim every it in result.rejections { it.reason is :malformed(_) }
  claim if result.rejections.is_empty() { result.blocks.size > 0 and result.blocks[0].code == "ST" }

  claim if result.rejections.is_empty() {
    every index, text in lines {
      if holds_data(text) and not text.is_blank() { is_in_place(lines, index + 1) }
    }
  }

  var blocks = List<Block>(), rejections = List<Rejection>()
  for index, text in lines {
    invariant if blocks.last() is some(open) { is_in_block(lines, open.line, index) }
    invariant every at in 0..blocks.size - 1 { blocks[at].line < blocks[blocks.size - 1].line }
    invariant every block in blocks { comes_from(block, lines) }
    invariant every block in blocks {
      every done in 1..=index {
        if is_data_of(lines, block.line, done) { has_data(block, done) }
      }
    }

    invariant every done in 0..index {
      if opens_block(lines[done]) { blocks.size > 0 and blocks[0].line <= done + 1 }
    }

    invariant if rejections.is_empty() {
      every done in 0..index {
        if holds_data(lines[done]) and not lines[done].is_blank() {
          any block in blocks {
            can_hold(block.code, lines[done]) and is_in_block(lines, block.line, done + 1)
          }
        }
      }
    }

    number = index + 1

    // A machine may take this for two lines, and drill a hole that we took for part of a comment.
    if text.trim_end().has('\r') {
      rejections.push(
        malformed(number, "this line is broken by a carriage return with no line feed")
      )
    }

    if is_code(text.trim_end()) {
      blocks.push(Block { line: number, code: text.trim_end() })
    } else if not is_comment(text) {
      if why_stray(text, blocks.last()?.code) is some(why) {
        rejections.push(malformed(number, why))
      }

      if edit blocks.last() is some(block) { block.body.push(Line { number, text: text.trim() }) }
    }
  }

  Layout { rejections: rejections + order_rejections(blocks, max(lines.size, 1)), blocks }
}

// Says why a line that isn't a code or a comment can't stand in the block that it's in.
fn why_stray(text: Str, block_code: Str?) -> Str? {
  if text.is_blank() { return none }
  code = block_code else return "this line comes before the ST that starts the part"
  if code == "EN" { return "this line comes after the EN that ends the part" }
  if not text[0].is_space() { return "expected a block code or an indented data line" }

  // Otherwise this block would pass for the data of the unchecked one above it.
  if not is_supported(code) and is_code(text.trim()) {
    return "a block code has to start in the first column"
  }

  none
}

// A file is one part, from ST to EN. Only the EN shows that it wasn't cut short.
fn order_rejections(blocks: [Block], last_line: Int) -> List<Rejection> {
  claim if result.is_empty() { blocks.size > 0 and blocks[0].code == "ST" }

  claim if result.is_empty() {
    every index in 1..blocks.size { blocks[index].code != "ST" }
  }

  if blocks.is_empty() {
    return [malformed(1, "there's no ST block, so this isn't an NC1 file")]
  }

  var rejections = List<Rejection>(), has_ended = false
  for index, block in blocks {
    invariant if index == 0 { not has_ended } else { blocks[0].code == "ST" or rejections.size > 0 }

    if has_ended {
      rejections.push(malformed(block.line, "this block comes after the EN that ends the part"))
    } else if index == 0 and block.code != "ST" {
      rejections.push(malformed(block.line, "the first block has to be the ST header"))
    } else if index > 0 and block.code == "ST" {
      rejections.push(malformed(block.line, "only the first block can be an ST header"))
    }

    if block.code == "EN" { has_ended = true }
  }

  if not has_ended {
    rejections.push(malformed(last_line, "the file ends without EN, so it may be cut short"))
  }

  rejections
}
