import ./faces { ShopRule }
import ./inspection { inspect }
import ./samples { beam, header_with }
import ./shapes { Drawing, Drill, beam_length }

const shop_rule = ShopRule { web: :top, top_flange: :top, bottom_flange: :top }

// Tries the hole all over the web, so that every run meets each side and corner of the contour.
test "a hole is rejected just where a plain model has it off the steel" (
  drawing: Drawing,
  drill: Drill,
) {
  var lines: List<Text> = [drawing.code()]
  for it in drawing.vertices() { lines.push("  v {it.x}o {it.y} {it.radius}") }
  lines.push("BO")

  var misplaced = List<Text>()
  for x in 0..=beam_length by 25 {
    for y in 25..=375 by 25 {
      lines.push("  v {x}o {y}{drill.fields()}")
      if drill.passed_edges(x, y, true).size > 0 or drawing.cuts_into(drill, x, y) {
        misplaced.push(lines[lines.size - 1])
      }
    }
  }

  found = inspect(beam(lines.join("\n"), header_with(10, "{beam_length}")), shop_rule)
  expect found.rejections.map(it => lines[it.line - 26]) == misplaced
}
