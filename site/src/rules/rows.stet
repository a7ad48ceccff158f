// Gathers breaches into the table's rows, so that one pulse has one row however many steps it's
// over in.
import ./breaches { Breach, are_in_order }
import ./sequence { Sequence, Time }

part lemmas/rows

// Stretches of one coil and limit, in the order that they're played. A heating breach is alone.
pub type Row { pub readonly stretches: List<Breach> }
  claim @stretches.size >= 1 and are_in_order(@stretches)
  claim every stretch in @stretches { stretch.is_of(@stretches[0].coil, @stretches[0].check) }

pub fn Row.first(self) -> Breach { @stretches[0] }

// A tie goes to the earliest.
pub fn Row.worst(self) -> Breach {
  @stretches.max_by(stretch => stretch.peak) else panic("a row isn't empty")
}

// Counting from 1.
pub fn step_of(stretch: Breach, period: Time) -> Int {
  require period >= 1
  claim (result - 1) * period <= stretch.trips_at < result * period

  stretch.trips_at / period + 1
}

// The steps that are over here, in order and once each, though one step may have several stretches.
pub fn Row.steps(self, period: Time) -> List<Int> {
  require period >= 1
  claim every stretch in @stretches { result.has(step_of(stretch, period)) }
  claim every step in result {
    any stretch in @stretches { step_of(stretch, period) == step }
  }

  claim every i in 1..result.size { result[i - 1] < result[i] }

  var steps = List<Int>()
  for stretch in @stretches {
    step = step_of(stretch, period)
    if steps.last() != step { steps.push(step) }
  }

  steps
}

// The rows are in the order that they'd trip, as the breaches are.
pub fn rows_of(breaches: [Breach], sequence: Sequence) -> List<Row> {
  claim every breach in breaches {
    any row in result { holds(row.stretches, breach) }
  }

  claim every row in result { is_from(row.stretches, breaches) }
  claim if sequence.steps > 1 {
    every row in result { is_closed(row.stretches, breaches, sequence.period) }
  }

  if sequence.steps == 1 { return breaches.map(breach => Row { stretches: [breach] }) }
  piles = piles_of(breaches, sequence.period)
  rows = piles.map(pile => row_of(pile))
  prove every i, row in rows { is_closed(row.stretches, breaches, sequence.period) } by {
    stays_closed(piles[i], row.stretches, breaches, sequence.period)
  }

  rows.sorted_by(row => row.first().trips_at)
}

fn row_of(pile: [Breach]) -> Row {
  proved require is_of_one_kind(pile)
  claim is_from(result.stretches, pile) and is_from(pile, result.stretches)

  Row { stretches: pile.sorted_by(stretch => stretch.trips_at) }
}

// With the steps laid over each other, a pile has the stretches that overlap, directly or through
// others.
fn piles_of(breaches: [Breach], period: Time) -> List<List<Breach>> {
  require period >= 1
  claim every breach in breaches {
    any pile in result { holds(pile, breach) }
  }

  claim every pile in result {
    is_of_one_kind(pile)
      and is_from(pile, breaches)
      and is_closed(pile, breaches, period)
      and is_chained(pile, period)
  }

  ordered = breaches.sorted_by(breach => (kind_of(breach), begins(breach, period)))
  var piles = List<List<Breach>>(), start = 0
  while start < ordered.size {
    // Each pile begins and ends at a cut, which is why nothing outside it overlaps it.
    invariant 0 <= start <= ordered.size and is_cut(ordered, start, period)
    invariant every i in 0..start {
      any pile in piles { holds(pile, ordered[i]) }
    }

    invariant every pile in piles {
      is_of_one_kind(pile)
        and is_from(pile, ordered)
        and is_closed(pile, ordered, period)
        and is_chained(pile, period)
    }

    end = end_of_pile(ordered, start, period)
    piles.push(ordered[start..end].list())
    start = end
  }

  piles
}

// A pile goes on until a stretch begins after all those before it have ended.
fn end_of_pile(ordered: [Breach], start: Size, period: Time) -> Size {
  require start < ordered.size and period >= 1
  proved require are_laid_in_order(ordered, period) and is_cut(ordered, start, period)
  claim start < result <= ordered.size and is_cut(ordered, result, period)
  claim is_of_one_kind(ordered[start..result]) and is_chained(ordered[start..result], period)

  kind = kind_of(ordered[start])
  var end = start + 1, reach = ends(ordered[start], period)
  while end < ordered.size
      and kind_of(ordered[end]) == kind
      and begins(ordered[end], period) < reach {
    invariant every i in start..end {
      kind_of(ordered[i]) == kind and ends(ordered[i], period) <= reach
    }

    invariant any i in start..end { ends(ordered[i], period) == reach }

    reach = max(reach, ends(ordered[end], period))
    end += 1
  }

  end
}

// A number for each coil and limit.
fn kind_of(breach: Breach) -> Int { 3 * Int(breach.coil) + Int(breach.check) }

// These two count from the start of the stretch's own repetition.
fn begins(stretch: Breach, period: Time) -> Int {
  require period >= 1

  stretch.span.from % period
}

fn ends(stretch: Breach, period: Time) -> Int {
  require period >= 1

  begins(stretch, period) + stretch.span.length()
}

// Whether they're of one coil and limit, and share some time once their steps are laid together.
spec fn overlap(one: Breach, other: Breach, period: Time) -> Bool {
  require period >= 1

  (from, other_from) = (one.span.from % period, other.span.from % period)
  one.is_of(other.coil, other.check)
    and from < other_from + other.span.length()
    and other_from < from + one.span.length()
}

// It leaves out no stretch that overlaps one of its own.
spec fn is_closed(pile: [Breach], breaches: [Breach], period: Time) -> Bool {
  require period >= 1

  every stretch in pile {
    every breach in breaches {
      if overlap(stretch, breach, period) { holds(pile, breach) }
    }
  }
}

// Each stretch but the first begins before an earlier one has ended, so touching isn't enough.
spec fn is_chained(pile: [Breach], period: Time) -> Bool {
  require period >= 1

  every later in 1..pile.size {
    any earlier in 0..later {
      begins(pile[earlier], period) <= begins(pile[later], period) < ends(pile[earlier], period)
    }
  }
}

spec fn holds(pile: [Breach], breach: Breach) -> Bool {
  any stretch in pile { identical(stretch, breach) }
}

spec fn is_from(pile: [Breach], breaches: [Breach]) -> Bool {
  every stretch in pile { holds(breaches, stretch) }
}

spec fn is_of_one_kind(pile: [Breach]) -> Bool {
  pile.size >= 1 and every stretch in pile { stretch.is_of(pile[0].coil, pile[0].check) }
}
