// The rule for a coordinate's mark: it names the edge that the shop measures its face from.
import ./faces { Position, ShopRule }
import ./findings { Rejection }
import ./soundness { blames_mark, has_wrong_mark, reports_wrong_marks }

// A wrong mark is rejected where it's written, and not again on each line that inherits it.
pub fn wrong_marks(positions: [Position], rule: ShopRule) -> List<Rejection> {
  claim reports_wrong_marks(result, positions, rule)
  claim result.size == positions.count(at => has_wrong_mark(at, rule))
  claim every it in result {
    any at in positions { blames_mark(it, at, rule) }
  }

  positions.filter_map(at => {
    :written(marked) = at.mark else return none
    expected = rule.edge(at.face)
    if marked == expected { return none }
    Rejection { line: at.line, reason: :wrong_edge(at.face, marked, expected) }
  })
}
