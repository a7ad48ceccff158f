// Gathers breaches into the table's rows, so that one pulse has one row however many steps it's
// over in.
import ./breaches { Breach }
import ./sequence { Sequence, Time }

// Stretches of one coil and limit, in the order that they're played. A heating breach is alone.
pub type Row { pub readonly stretches: List<Breach> }
  claim @stretches.size >= 1

pub fn Row.first(self) -> Breach { @stretches[0] }

// A tie goes to the earliest.
pub fn Row.worst(self) -> Breach {
  @stretches.max_by(stretch => stretch.peak) else panic("a row isn't empty")
}

// Counting from 1.
pub fn step_of(stretch: Breach, period: Time) -> Int { stretch.trips_at / period + 1 }

// The steps that are over here, in order and once each, though one step may have several stretches.
pub fn Row.steps(self, period: Time) -> List<Int> {
  var steps = List<Int>()
  for stretch in @stretches {
    step = step_of(stretch, period)
    if steps.last() != step { steps.push(step) }
  }

  steps
}

// The rows are in the order that they'd trip, as the breaches are.
pub fn rows_of(breaches: [Breach], sequence: Sequence) -> List<Row> {
  if sequence.steps == 1 { return breaches.map(breach => Row { stretches: [breach] }) }
  piles_of(breaches, sequence.period)
    .map(pile => Row { stretches: pile.sorted_by(stretch => stretch.trips_at) })
    .sorted_by(row => row.first().trips_at)
}

// With the steps laid over each other, a pile has the stretches that overlap, directly or through
// others.
fn piles_of(breaches: [Breach], period: Time) -> List<List<Breach>> {
  ordered = breaches.sorted_by(it => (kind_of(it), it.span.from % period))
  var piles = List<List<Breach>>(), reach = 0
  for at, breach in ordered {
    from = breach.span.from % period
    if at > 0 and kind_of(ordered[at - 1]) == kind_of(breach) and from < reach {
      piles[piles.size - 1].push(breach)
      reach = max(reach, from + breach.span.length())
    } else {
      piles.push([breach])
      reach = from + breach.span.length()
    }
  }

  piles
}

fn kind_of(breach: Breach) -> Int { 3 * Int(breach.coil) + Int(breach.check) }
