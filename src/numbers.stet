// Millimeters or degrees, exactly as the file writes them.
pub type Exact = Decimal(6)

// A kilometer is beyond any beam, and keeps every sum of a few numbers in range.
pub type Number = Exact where -1_000_000 <= it <= 1_000_000
pub type NotNegative = Number where it >= 0
pub type Positive = Number where it > 0

// Clearances are given, compared and reported to two decimals.
pub type Hundredths = Decimal(2)

// The failure of every reader of a line. Its caller adds the line's number.
pub data Unreadable { why: Text }

pub fn parse(text: Str, name: Str) -> Number {
  value = Exact.read(text)
    else fail Unreadable { why: "{name} has to be a number with at most 6 decimals, not '{text}'" }
  Number.of(value) else fail Unreadable { why: "{name} is beyond 1,000,000" }
}

// Shows two decimals, or as many as it takes to lose nothing.
pub fn show(value: Exact) -> Text {
  full = value.text()
  short = full.without_trailing_zeros()
  full[..max(short.size, full.size - 4)]
}

expect [show(0), show(-0.5), show(1200)] == ["0.00", "-0.50", "1200.00"]
expect [show(1.234), show(0.000001)] == ["1.234", "0.000001"]
expect parse("-1000000", "x") == -1_000_000
expect parse(each("", "1,5", "nan", "0.0000001", "1000000.01"), "x") fails Unreadable { .. }
