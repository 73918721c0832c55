// Reads the blocks of a file into the part that they describe.
import ./blocks { Block }
import ./contours { Contour, ContourKind }
import ./coverage { accounts_for, accounts_for_contour, accounts_for_holes, opens_contour }
import ./faces { Position }
import ./fields { Carried }
import ./findings { Rejection, malformed }
import ./header { Header }
import ./holes { Hole }
import ./shortfalls { has_root }
import ./soundness { is_unreadable, leaves_start }

// All that could be read, and a rejection for each line that couldn't.
pub data Part {
  header: Header? = none,
  holes: List<Hole> = [],
  contours: List<Contour> = [],
  unreadable: List<Rejection> = [],
}

// Every coordinate of every hole and contour.
pub fn Part.positions(self) -> List<Position> {
  claim every hole in @holes { result.has(hole.at) }
  claim every contour in @contours {
    every node in contour.nodes { result.has(node.at) }
  }

  claim every at in result {
    any hole in @holes { hole.at == at }
      or any contour in @contours { contour.nodes.any(node => node.at == at) }
  }

  @holes.map(hole => hole.at) + @contours.flat_map(contour => contour.nodes.map(node => node.at))
}

pub fn Part.from_blocks(blocks: [Block], needs_root: Bool) -> Part {
  claim if blocks.size > 0 and blocks[0].code == "ST" {
    result.header is not none or result.unreadable.size > 0
  }

  claim if needs_root and result.header is some(header) { has_root(header) }
  claim accounts_for(result, blocks)
  claim every it in result.unreadable { is_unreadable(it) }
  claim every contour in result.contours { leaves_start(contour) }

  var part = Part {}
  for index, block in blocks {
    match block.code {
      "ST" if index == 0 => part.read_header(block, needs_root)
      "BO" => part.read_holes(block)
      "AK" => part.read_contour(block, :outer)
      "IK" => part.read_contour(block, :inner)
      else => {}
    }
  }

  part
}

// Reading a block never loses what an earlier one gave, rejects only what it can't read, and adds
// no contour that stays at one place.
spec fn builds_on(after: Part, before: Part) -> Bool {
  every hole in before.holes { after.holes.has(hole) }
    and every contour in before.contours { after.contours.has(contour) }
    and every it in before.unreadable { after.unreadable.has(it) }
    and every it in after.unreadable { before.unreadable.has(it) or is_unreadable(it) }
    and every it in after.contours { before.contours.has(it) or leaves_start(it) }
}

fn Part.read_header(edit self, block: Block, needs_root: Bool) {
  claim builds_on(self, old self)

  @header = header.parse(block, needs_root) catch rejection {
    @unreadable.push(rejection)
    return
  }
}

fn Part.read_holes(edit self, block: Block) {
  claim builds_on(self, old self)
  claim accounts_for_holes(self, block)

  var carried = Carried()
  for line in block.data_lines() {
    @holes.push(holes.parse(line, edit carried)) catch e {
      @unreadable.push(malformed(line.number, e.why))
    }
  }
}

fn Part.read_contour(edit self, block: Block, kind: ContourKind) {
  claim builds_on(self, old self)
  claim accounts_for_contour(self, block, kind)

  @contours.push(contours.parse(block, kind)) catch rejection { @unreadable.push(rejection) }
}
