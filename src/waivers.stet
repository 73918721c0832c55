// The lines of a file that have been signed off, and which of their rejections that lifts.
import ./findings { Rejection }

pub data Waivers { lines: Set<Int> = Set() }

const max_line = 999_999_999

pub Waivers is Shown {
  fn text(self) -> Text { @lines.map(line => "{line}").join(",") }
}

pub Waivers is FromText {
  misfit = "has to be line numbers from 1 to 999999999, joined by commas, such as 31,27"

  fn read(text: Str) -> Waivers? {
    var lines = Set<Int>()
    for digits in text.split(',') {
      line = try digits.parse_digits(10)
      if not (1 <= line <= max_line) { return none }
      lines.add(line)
    }

    Waivers { lines }
  }
}

// Only a lack of clearance can be signed off. Waiving any other rejection could get a file accepted
// that has an open contour, a wrong mark, a hole off the steel or lines that weren't checked.
pub fn Waivers.lifts(self, rejection: Rejection) -> Bool {
  rejection.reason is :too_near(_, _) and @lines.has(rejection.line)
}
