fn parsed(lines: [Str]) -> List<Hole> {
  var carried = Carried(), holes = List<Hole>()
  for index, text in lines {
    holes.push(parse(Line { number: index + 1, text }, edit carried))
  }

  holes
}

test "a letter may touch its number or stand apart" {
  expect parsed([each("u 100.00o 50.5 22", "u100o50.5 22.00 0.00", "u\t100 o 50.50 22")]) == [
    Hole {
      at: Position { line: 1, face: :bottom_flange, x: 100, y: 50.5, mark: :written(:top) },
      kind: :plain,
      diameter: 22,
      depth: 0,
      slot: none,
    },
  ]
}

test "a hole's kind, depth and slot are read" {
  holes = parsed(["v 1s 2s 22 5", "v 1 2g 22", "v 1 2l 22", "v 1 2m 0", "v 1 2 22 0.00l 40 10 -90"])
  expect holes.map(hole => hole.kind) == [:countersink, :thread, :left_thread, :center_mark, :plain]
  expect holes[0].depth == 5
  expect holes[4].slot == Slot { length: 40, width: 10, angle: -90 }
}

test "a slot turns counterclockwise about its first center" {
  centers = parsed(["v 100 200 22 0l 40 10 90"])[0].centers()
  expect centers.map(it => "{numbers.show(it.x)} {numbers.show(it.y)}")
    == ["100.00 200.00", "100.00 240.00", "90.00 240.00", "90.00 200.00"]
}

test "a face is handed on, and so is a mark until the face changes" {
  holes = parsed(["v 1 2 3", "1o 2 3", "1 2 3", "v 1 2 3", "o 1 2 3"])
  expect holes.map(hole => hole.at.face.letter).join("") == "vvvvo"
  expect holes.map(hole => hole.at.mark)
    == [:missing, :written(:top), :inherited, :inherited, :missing]
}

test "a hole's line that can't be read says why" {
  (text, why) = each(
    ("1o 2 3", "expected the letter of a face: v, o, u or h"),
    ("v 1x 2 3", "y has to be a number with at most 6 decimals, not 'x'"),
    ("v 1o 2,5 3", "y has to be a number with at most 6 decimals, not '2,5'"),
    ("v 1o 2", "the diameter is missing"),
    ("v 1o 2 0", "the diameter is 0"),
    ("v 1o 2 -3", "the diameter can't be negative"),
    ("v 1o 2 3 -1", "the depth can't be negative"),
    ("v 1o 2 3 0l -40 0 0", "the slot's length can't be negative"),
    ("v 1o 2 3 0l 40 -1 0", "the slot's width can't be negative"),
    ("v 1o 2 3 0l 40 0", "the slot's angle is missing"),
    ("v 1o 2 3 0 40 0 0", "unexpected '40' after the last field"),
  )
  _ = parsed([text]) catch e {
    expect e.why == why
    return
  }

  panic("the line was accepted")
}
