// Reads the fields of a hole's or a contour's line. Writers differ in their columns, so the fields
// are told apart by their order. A letter needs no space around it, as in `v 100.00o 50.00`.
import ./blocks { Line }
import ./faces { Edge, Face, Mark, Position }
import ./numbers { NotNegative, Number, Unreadable }

pub type Fields { line: Int, words: List<Text>, next: Size = 0 }

pub fn Fields.new(line: Line) -> Fields {
  var spaced = ""
  for char in line.text.chars {
    if char is 'a'..='z' { spaced += " {char} " } else { spaced.push_char(char) }
  }

  Fields { line: line.number, words: spaced.words().map(word => Text(word)) }
}

pub fn Fields.is_finished(self) -> Bool { @next >= @words.size }

// Steps over the next field if it's this letter.
pub fn Fields.accept(edit self, letter: Str) -> Bool {
  if @is_finished() or @words[@next] != letter { return false }
  @next += 1
  true
}

pub fn Fields.number(edit self, name: Str) -> Number {
  if @is_finished() { fail Unreadable { why: "{name} is missing" } }
  @next += 1
  numbers.parse(@words[@next - 1], name)
}

pub fn Fields.size(edit self, name: Str) -> NotNegative {
  NotNegative.of(@number(name)) else fail Unreadable { why: "{name} can't be negative" }
}

pub fn Fields.finish(self) {
  if not @is_finished() {
    fail Unreadable { why: "unexpected '{@words[@next]}' after the last field" }
  }
}

// What the lines so far in a block hand on to one that leaves out its face or its mark.
pub type Carried { face: Face? = none, has_mark: Bool = false }

pub fn Carried.new() -> Carried { Carried {} }

// Reads `[face] x [mark] y`, with which every line starts.
pub fn Fields.position(edit self, edit carried: Carried) -> Position {
  if @face() is some(face) and carried.face != face { carried = Carried { face } }
  face = carried.face else fail Unreadable { why: "expected the letter of a face: v, o, u or h" }
  x = @number("x")

  var mark: Mark = if carried.has_mark { :inherited } else { :missing }
  if @edge() is some(edge) {
    mark = :written(edge)
    carried.has_mark = true
  }

  Position { line: @line, face, x, y: @number("y"), mark }
}

// Whether a block of holes, or a contour, could begin with this line.
pub fn starts_with_position(line: Line) -> Bool {
  var fields = Fields(line), carried = Carried()
  _ = fields.position(edit carried) catch _ { return false }
  true
}

fn Fields.face(edit self) -> Face? {
  for face in Face.all {
    if @accept(face.letter) { return face }
  }

  none
}

fn Fields.edge(edit self) -> Edge? {
  for edge in Edge.all {
    if @accept(edge.letter) { return edge }
  }

  none
}
