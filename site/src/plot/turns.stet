// The points at which a repeating curve may turn, kept so that the highest and lowest in any
// stretch of time are quick to find. That's how a spike of a microsecond stays visible in an hour's
// plot.

pub data Extent { low: F64, high: F64 }

pub const nothing = Extent { low: F64.infinity(), high: -F64.infinity() }

pub fn just(value: F64) -> Extent { Extent { low: value, high: value } }

pub fn Extent.join(self, other: Extent) -> Extent {
  Extent { low: min(@low, other.low), high: max(@high, other.high) }
}

pub fn Extent.raised(self, rise: F64) -> Extent { Extent { low: @low + rise, high: @high + rise } }

pub data Turn { offset: Int, value: F64 }

// The turns come again in each `pass` from `origin` on, and are `drift` higher each time. In
// `tree`, node i covers nodes 2i and 2i + 1, and the second half has the turns themselves.
pub type Turns { offsets: List<Int>, tree: List<Extent>, pass: Int, origin: Int, drift: F64 }

// The turns have to be in order of time.
pub fn Turns.new(turns: [Turn], pass: Int, origin: Int = 0, drift: F64 = 0.0) -> Turns {
  var tree = List.filled(turns.size, nothing) + turns.map(turn => just(turn.value))
  for node in reverse 1..turns.size { tree[node] = tree[2 * node].join(tree[2 * node + 1]) }

  Turns { offsets: turns.map(turn => turn.offset), tree, pass, origin, drift }
}

// The extent of the turns that are after `from` and before `to`.
pub fn Turns.between(self, from: Int, to: Int) -> Extent {
  if to <= @origin { return nothing }
  (first, last) = (max(from - @origin, 0) / @pass, (to - @origin) / @pass)
  var found = nothing, passes = first
  while passes <= last {
    start = @origin + passes * @pass
    found = found.join(@within(from - start, to - start).raised(@drift * F64(passes)))

    // The drift is steady, so the passes in the middle can't go beyond the whole one at each end.
    passes = if passes == first { first + 1 } else { max(passes + 1, last - 1) }
  }

  found
}

fn Turns.within(self, from: Int, to: Int) -> Extent {
  var left = @offsets.size + @offsets.partition_point(offset => offset <= from)
  var right = @offsets.size + @offsets.partition_point(offset => offset < to)
  var found = nothing
  while left < right {
    if left % 2 == 1 { found = found.join(@tree[left]) }
    if right % 2 == 1 { found = found.join(@tree[right - 1]) }
    (left, right) = ((left + 1) / 2, right / 2)
  }

  found
}
