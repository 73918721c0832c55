// Merges the rejections of an inspection's stages, and proves that the merged list says all that
// they did.
import ./clearances { Clearances }
import ./faces { ShopRule }
import ./findings { Rejection }
import ./holes { Hole }
import ./part { Part }
import ./shortfalls {
  are_clear_or_waived, is_signed_off, is_true_shortfall, reports_shortfalls, takes_part,
  taking_part,
}
import ./soundness { is_deserved, is_unreadable }
import ./waivers { Waivers }

pub data Found {
  stray: [Rejection],       // Lines and blocks that are out of place.
  unreadable: [Rejection],  // Headers, holes and contours that couldn't be read.
  unsound: [Rejection],     // Faults in what was read.
  cramped: [Rejection],     // Holes that lack a clearance.
}

// The sort is stable, so the rejections of one line stay in the order of their stages.
pub fn Found.in_line_order(self) -> List<Rejection> {
  claim is_merge_of(result, self)
  claim result.size == @stray.size + @unreadable.size + @unsound.size + @cramped.size

  (@stray + @unreadable + @unsound + @cramped).sorted_by(it => it.line)
}

spec fn is_merge_of(all: [Rejection], found: Found) -> Bool {
  every it in found.stray { all.has(it) }
    and every it in found.unreadable { all.has(it) }
    and every it in found.unsound { all.has(it) }
    and every it in found.cramped { all.has(it) }
    and every it in all {
      found.stray.has(it)
        or found.unreadable.has(it)
        or found.unsound.has(it)
        or found.cramped.has(it)
    }
}

// The search for this reaches its limit among all that `inspect` knows.
pub proof fn all_are_deserved(
  all: [Rejection],
  found: Found,
  measured: [Hole],
  part: Part,
  rule: ShopRule,
  wanted: Clearances,
) {
  require every it in found.unsound { is_deserved(it, part, rule) }
  require every it in found.cramped { is_true_shortfall(it, measured, part, wanted) }
  require every it in all {
    is_unreadable(it) or found.unsound.has(it) or found.cramped.has(it)
  }

  claim every it in all {
    is_unreadable(it)
      or is_deserved(it, part, rule)
      or is_true_shortfall(it, measured, part, wanted)
  }
}

// Only `unsound` has rejections for where a hole is.
pub proof fn same_holes_take_part(all: [Rejection], found: Found, holes: [Hole]) {
  require every it in found.unsound { all.has(it) }
  require every it in found.cramped { it.reason is :too_near(_, _) }
  require every it in all {
    is_unreadable(it) or found.unsound.has(it) or found.cramped.has(it)
  }

  claim identical(taking_part(holes, all), taking_part(holes, found.unsound))

  filter_same(
    holes,
    hole => takes_part(hole, holes, all),
    hole => takes_part(hole, holes, found.unsound),
  )
}

pub proof fn shortfalls_stay_reported(
  all: [Rejection],
  found: Found,
  measured: [Hole],
  part: Part,
  wanted: Clearances,
) {
  require reports_shortfalls(found.cramped, measured, part, wanted)
  require every it in found.cramped { all.has(it) }

  claim reports_shortfalls(all, measured, part, wanted)
}

// Every lack of a clearance is rejected, so if every rejection is waived, so is every lack.
pub proof fn clear_unless_waived(
  all: [Rejection],
  measured: [Hole],
  part: Part,
  wanted: Clearances,
  waivers: Waivers,
) {
  require reports_shortfalls(all, measured, part, wanted)

  claim if part.header is not none and every it in all { is_signed_off(it, waivers) } {
    are_clear_or_waived(measured, part, wanted, waivers)
  }
}

// Only `cramped` has shortfalls, so with any waivers, an accepted file leaves the others empty.
pub proof fn only_shortfalls_go(
  all: [Rejection],
  found: Found,
  part: Part,
  rule: ShopRule,
  waivers: Waivers,
) {
  require every it in found.stray { all.has(it) and is_unreadable(it) }
  require every it in found.unreadable { all.has(it) and is_unreadable(it) }
  require every it in found.unsound { all.has(it) and is_deserved(it, part, rule) }

  claim if every it in all { is_signed_off(it, waivers) } {
    found.stray.is_empty() and found.unreadable.is_empty() and found.unsound.is_empty()
  }
}
