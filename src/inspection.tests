import ./findings { Gap, Reason }
import ./samples { beam }

// Blocks are written on one line here, with " | " between their lines. The first is line 26.
fn inspected(blocks: Str) -> Inspection {
  lines = blocks.split_text(" | ").map(line => if line.size == 2 { "{line}" } else { "  {line}" })
  inspect(beam(lines.join("\n")))
}

fn rejected(blocks: Str) -> List<(Int, Reason)> {
  inspected(blocks).rejections.map(it => (it.line, it.reason))
}

fn unchecked(blocks: Str) -> List<(Int, Gap)> {
  inspected(blocks).unchecked.map(it => (it.line, it.gap))
}

test "a contour has to end within 0.01 mm of its start" {
  start = "{each("AK", "IK")} | v 100o 100 | 200 100 | 200 200"
  expect rejected("{start} | {each("100 100", "100.01 99.99", "99.99 100.01")}") == []
  expect rejected("{start} | {each("100.010001 100", "99.98 100", "100 100.02", "100 99.98")}")
    is [(30, :open_contour(_, _))]
}

test "a contour that passes its start and goes on is open" {
  expect rejected("IK | v 100o 100 | 200 100 | 200 200 | 100 100 | 50 50")
    is [(31, :open_contour(_, _))]
}

test "a notch's line can't close a contour" {
  expect rejected("IK | v 100o 100 | 200 100 | 200 200 | 100 100w 5") is [(29, :open_contour(_, _))]
}

test "bevels and notches are reported as unchecked" {
  expect unchecked("AK | v 0o 0 0 30 5 | 200 0 | 200 50t 5 | 200 200 0 0 0 | 0 0")
    == [(27, :bevel), (29, :notch)]
}
