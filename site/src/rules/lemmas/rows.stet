// What the proofs in rows.stet need along the way.
part of rows

spec fn are_laid_in_order(ordered: [Breach], period: Time) -> Bool {
  require period >= 1

  every later in 0..ordered.size {
    every earlier in 0..later {
      (kind_of(ordered[earlier]), begins(ordered[earlier], period))
        <= (kind_of(ordered[later]), begins(ordered[later], period))
    }
  }
}

// Nothing before this place overlaps anything from there on.
spec fn is_cut(ordered: [Breach], at: Int, period: Time) -> Bool {
  require period >= 1 and 0 <= at <= ordered.size

  every earlier in 0..at {
    every later in at..ordered.size { not overlap(ordered[earlier], ordered[later], period) }
  }
}

proof fn stays_closed(pile: [Breach], sorted: [Breach], breaches: [Breach], period: Time) {
  require period >= 1 and is_closed(pile, breaches, period)
  require is_from(sorted, pile) and is_from(pile, sorted)
  claim is_closed(sorted, breaches, period)
}
