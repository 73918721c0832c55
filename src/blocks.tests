fn rejections(text: Str) -> List<Rejection> { split(text.lines()).rejections }

test "blocks keep the file's line numbers, and comments are left out" {
  expect split("** a\r\nST \r\n  EN\r\n  ** b\r\n\r\nEN\r\n\r\n".lines()) == Layout {
    blocks: [
      Block {
        line: 2,
        code: "ST",
        body: [Line { number: 3, text: "EN" }, Line { number: 5, text: "" }],
      },
      Block { line: 6, code: "EN", body: [Line { number: 7, text: "" }] },
    ],
    rejections: [],
  }
}

test "a file is one part, from ST to EN" {
  expect rejections("") == [malformed(1, "there's no ST block, so this isn't an NC1 file")]
  expect rejections("ST\n  a\n")
    == [malformed(2, "the file ends without EN, so it may be cut short")]
  expect rejections("SI\nEN") == [malformed(1, "the first block has to be the ST header")]
  expect rejections("ST\nST\nEN") == [malformed(2, "only the first block can be an ST header")]
  expect rejections("ST\nEN\nBO")
    == [malformed(3, "this block comes after the EN that ends the part")]
  expect rejections("  a\nST\nEN")
    == [malformed(1, "this line comes before the ST that starts the part")]
  expect rejections("ST\nEN\n  a")
    == [malformed(3, "this line comes after the EN that ends the part")]
}

test "a mistyped code can't hide its data in an unchecked block" {
  expect rejections("ST\nSI\n{each("bo", "BO 1", "B")}\nEN")
    == [malformed(3, "expected a block code or an indented data line")]
  expect rejections("ST\nSI\n  {each("BO", "AK", "IK")}\nEN")
    == [malformed(3, "a block code has to start in the first column")]
}

test "a lone carriage return can't hide a line in a comment or an unchecked block" {
  expect rejections("ST\n{each("BO\n** note", "SI\n  v 1o 2 0 10 B12\rBO")}\r  v 5000u 100 22\nEN")
    == [malformed(3, "this line is broken by a carriage return with no line feed")]
  expect rejections("ST\r\r\nEN\r") == []
}

test "a block code is out of place however it's indented" {
  expect rejections("ST\nSI\n{each(" BO", "\tAK ", "    IK")}\nEN")
    == [malformed(3, "a block code has to start in the first column")]
}

test "an indented code can't hide one unsupported block in another" {
  expect rejections("ST\nSI\n  v 1o 2 0 10 B12\n SC\n  1 2 3 4 5 6\nEN")
    == [malformed(4, "a block code has to start in the first column")]
}
