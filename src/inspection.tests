import ./faces { Edge }
import ./findings { Gap, Reason }
import ./samples { beam }

const shop_rule = ShopRule { web: :top, top_flange: :center, bottom_flange: :bottom }

// Blocks are written on one line here, with " | " between their lines. The first is line 26.
fn inspected(blocks: Str) -> Inspection {
  lines = blocks.split_text(" | ").map(line => if line.size == 2 { "{line}" } else { "  {line}" })
  inspect(beam(lines.join("\n")), shop_rule)
}

fn rejected(blocks: Str) -> List<(Int, Reason)> {
  inspected(blocks).rejections.map(it => (it.line, it.reason))
}

fn unchecked(blocks: Str) -> List<(Int, Gap)> {
  inspected(blocks).unchecked.map(it => (it.line, it.gap))
}

test "a contour has to end within 0.01 mm of its start" {
  start = "{each("AK", "IK")} | v 100o 100 | 200 100 | 200 200"
  expect rejected("{start} | {each("100 100", "100.01 99.99", "99.99 100.01")}") == []
  expect rejected("{start} | {each("100.010001 100", "99.98 100", "100 100.02", "100 99.98")}")
    is [(30, :open_contour(_, _))]
}

test "a contour that passes its start and goes on is open" {
  expect rejected("IK | v 100o 100 | 200 100 | 200 200 | 100 100 | 50 50")
    is [(31, :open_contour(_, _))]
}

test "a notch's line can't close a contour" {
  expect rejected("IK | v 100o 100 | 200 100 | 200 200 | 100 100w 5") is [(29, :open_contour(_, _))]
}

test "bevels and notches are reported as unchecked" {
  expect unchecked("AK | v 0o 0 0 30 5 | 200 0 | 200 50t 5 | 200 200 0 0 0 | 0 0")
    == [(27, :bevel), (29, :notch)]
}

test "each face takes just the mark that the shop's rule gives it" {
  (face, right) = each(("v", "o"), ("h", "o"), ("o", "s"), ("u", "u"))
  mark = each("o", "s", "u")
  (blocks, line) = each(
    ("BO | {face} 100{mark} 100 22", 27),
    ("AK | {face} 0{right} 0 | 100{mark} 0 | 0{right} 100 | 0 0", 28),
    ("IK | {face} 0{right} 0 | 100 0 | 100{mark} 0t 5 | 0{right} 100 | 0 0", 29),
  )
  if mark == right {
    expect rejected(blocks) == []
  } else {
    expect rejected(blocks) is [(at, :wrong_edge(_, marked, expected))]
      and at == line
      and marked.letter == mark
      and expected.letter == right
  }
}

test "a coordinate with no mark to inherit is reported as unchecked" {
  blocks = "BO | v 100o 100 22 | 200 100 22 | o 100 50 22 | 200s 50 22 | BO | o 300 50 22"
  expect rejected(blocks) == []
  expect unchecked(blocks) == [(29, :no_mark), (32, :no_mark)]
}
