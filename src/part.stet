// Reads the blocks of a file into the part that they describe.
import ./blocks { Block }
import ./findings { Rejection }
import ./header { Header }

// All that could be read, and a rejection for each line that couldn't.
pub data Part { header: Header? = none, unreadable: List<Rejection> = [] }

pub fn Part.from_blocks(blocks: [Block]) -> Part {
  var part = Part {}
  for index, block in blocks {
    if block.code == "ST" and index == 0 { part.read_header(block) }
  }

  part
}

fn Part.read_header(edit self, block: Block) {
  @header = header.parse(block) catch rejection {
    @unreadable.push(rejection)
    return
  }
}
