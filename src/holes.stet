// Reads a line of a BO block: `[face] x [mark] y [kind] diameter [depth [l length width angle]]`.
import ./blocks { Line }
import ./faces { Position }
import ./fields { Carried, Fields }
import ./numbers { Exact, NotNegative, Number, Unreadable }

pub table Kind | letter: Str? | title: Str {
  plain        | none         | "plain"
  thread       | "g"          | "threaded"
  left_thread  | "l"          | "left-threaded"
  countersink  | "s"          | "countersunk"
  center_mark  | "m"          | "mark only"
}

// The drill starts at the hole's position, and its center sweeps a rectangle of this size. That's
// turned counterclockwise about the start by `angle` degrees.
pub data Slot { length: Number, width: Number, angle: Number }

// A depth of 0 goes right through.
pub data Hole { at: Position, kind: Kind, diameter: NotNegative, depth: Number, slot: Slot? }

pub data Center { x: Exact, y: Exact }

// Where the drill's center goes: the hole's position, or the corners of a slot's rectangle in turn.
pub fn Hole.centers(self) -> List<Center> {
  claim result.size == if @slot is none { 1 } else { 4 }
  claim result[0].x == @at.x and result[0].y == @at.y

  start = Center { x: @at.x, y: @at.y }
  slot = @slot else return [start]
  [
    start,
    start.moved(slot.length, 0, slot.angle),
    start.moved(slot.length, slot.width, slot.angle),
    start.moved(0, slot.width, slot.angle),
  ]
}

// The least and the greatest x and y that the drill's center reaches.
pub data Extent { left: Exact, right: Exact, bottom: Exact, top: Exact }

pub fn Hole.extent(self) -> Extent {
  claim every center in @centers() {
    result.left <= center.x <= result.right and result.bottom <= center.y <= result.top
  }

  claim any center in @centers() { center.x == result.left }
  claim any center in @centers() { center.x == result.right }
  claim any center in @centers() { center.y == result.bottom }
  claim any center in @centers() { center.y == result.top }

  var extent = Extent { left: @at.x, right: @at.x, bottom: @at.y, top: @at.y }
  for center in @centers() {
    extent = Extent {
      left: min(extent.left, center.x),
      right: max(extent.right, center.x),
      bottom: min(extent.bottom, center.y),
      top: max(extent.top, center.y),
    }
  }

  extent
}

fn Center.moved(self, along: Number, across: Number, degrees: Number) -> Center {
  angle = F64(degrees).to_radians()
  Center {
    x: @x + nearest(F64(along) * angle.cos() - F64(across) * angle.sin()),
    y: @y + nearest(F64(along) * angle.sin() + F64(across) * angle.cos()),
  }
}

fn nearest(offset: F64) -> Exact {
  Exact.from_float(offset, :half_even)
    else panic("a slot's sides are Numbers, so its diagonal fits")
}

pub fn parse(line: Line, edit carried: Carried) -> Hole {
  claim if succeeds { result.at.line == line.number }

  var fields = Fields(line)
  at = fields.position(edit carried)
  kind = parse_kind(edit fields)
  diameter = fields.size("the diameter")
  if diameter == 0 and kind != :center_mark { fail Unreadable { why: "the diameter is 0" } }

  depth: Number = if fields.is_finished() { 0 } else { fields.size("the depth") }
  var slot: Slot? = none
  if fields.accept("l") {
    slot = Slot {
      length: fields.size("the slot's length"),
      width: fields.size("the slot's width"),
      angle: fields.number("the slot's angle"),
    }
  }

  fields.finish()
  Hole { at, kind, diameter, depth, slot }
}

fn parse_kind(edit fields: Fields) -> Kind {
  for kind in Kind.all {
    if kind.letter is some(letter) and fields.accept(letter) { return kind }
  }

  :plain
}
