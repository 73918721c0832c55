// Reads the blocks of a file into the part that they describe.
import ./blocks { Block }
import ./contours { Contour, Side }
import ./faces { Position }
import ./fields { Carried }
import ./findings { Rejection, malformed }
import ./header { Header }
import ./holes { Hole }

// All that could be read, and a rejection for each line that couldn't.
pub data Part {
  header: Header? = none,
  holes: List<Hole> = [],
  contours: List<Contour> = [],
  unreadable: List<Rejection> = [],
}

// Every coordinate of every hole and contour.
pub fn Part.positions(self) -> List<Position> {
  claim every hole in @holes { result.has(hole.at) }
  claim every contour in @contours {
    every point in contour.points { result.has(point.at) }
  }

  claim every contour in @contours {
    every notch in contour.notches { result.has(notch.at) }
  }

  @holes.map(hole => hole.at)
    + @contours.flat_map(contour => contour.points.map(point => point.at))
    + @contours.flat_map(contour => contour.notches.map(notch => notch.at))
}

pub fn Part.from_blocks(blocks: [Block]) -> Part {
  claim if blocks.size > 0 and blocks[0].code == "ST" {
    result.header is not none or result.unreadable.size > 0
  }

  var part = Part {}
  for index, block in blocks {
    match block.code {
      "ST" if index == 0 => part.read_header(block)
      "BO" => part.read_holes(block)
      "AK" => part.read_contour(block, :outer)
      "IK" => part.read_contour(block, :inner)
      else => {}
    }
  }

  part
}

fn Part.read_header(edit self, block: Block) {
  @header = header.parse(block) catch rejection {
    @unreadable.push(rejection)
    return
  }
}

fn Part.read_holes(edit self, block: Block) {
  var carried = Carried()
  for line in block.data_lines() {
    @holes.push(holes.parse(line, edit carried)) catch e {
      @unreadable.push(malformed(line.number, e.why))
    }
  }
}

fn Part.read_contour(edit self, block: Block, side: Side) {
  @contours.push(contours.parse(block, side)) catch rejection { @unreadable.push(rejection) }
}
