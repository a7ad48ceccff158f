// A sequence as its author wrote it: corner points along the three axes of the image, joined by
// straight lines, and played again and again.

// An hour, in microseconds.
pub const longest_time = 3_600_000_000

// 1,000 mT/m, in µT/m.
pub const strongest = 1_000_000

// Every time is a whole number of microseconds, so the last minute is as exact as the first.
pub type Time = Int where 0 <= it <= longest_time

// A gradient's strength in µT/m.
pub type Strength = Int where -strongest <= it <= strongest

pub data Corner { time: Time, readout: Strength = 0, phase: Strength = 0, slice: Strength = 0 }

pub fn Corner.is_at_rest(self) -> Bool { @readout == 0 and @phase == 0 and @slice == 0 }

// Each step is one repetition, which lasts for `period`. The corners are those of one pass through
// all the steps, which lasts for `pass`, and `repeats` counts the passes. A sequence without tables
// has just one step, so only one with tables shows a mix-up between `period` and `pass`.
// Every repetition begins and ends at rest, so that no gradient jumps where two of them meet.
pub type Sequence {
  pub readonly name: Text,
  pub readonly corners: List<Corner>,
  pub readonly period: Time,
  pub readonly steps: Int,
  pub readonly pass: Time,
  pub readonly repeats: Int,
}
  claim @corners.size >= 2 and @corners[0] == Corner { time: 0 }
  claim @corners[@corners.size - 1] == Corner { time: @pass }
  claim every later in 0..@corners.size {
    every earlier in 0..later { @corners[earlier].time < @corners[later].time }
  }
  claim @period >= 1 and @steps >= 1 and @pass == @period * @steps
  claim @repeats >= 1 and @pass * @repeats <= longest_time

pub spec fn can_be_played(corners: [Corner], repeats: Int) -> Bool {
  if corners.size < 2 { return false }
  last = corners[corners.size - 1]
  corners[0] == Corner { time: 0 }
    and last == Corner { time: last.time }
    and (every i in 1..corners.size { corners[i - 1].time < corners[i].time })
    and repeats >= 1
    and last.time * repeats <= longest_time
}

pub fn Sequence.from_corners(name: Str, corners: [Corner], repeats: Int) -> Sequence? {
  claim if result is some(made) {
    made.corners == corners and made.repeats == repeats and made.steps == 1
  }

  claim (result is not none) == can_be_played(corners, repeats)

  if corners.size < 2 or corners[0] != (Corner { time: 0 }) { return none }
  for i in 1..corners.size {
    if corners[i - 1].time >= corners[i].time { return none }
  }

  last = corners[corners.size - 1]
  if not last.is_at_rest() or not (1 <= repeats <= longest_time / last.time) { return none }
  Sequence { name, corners, period: last.time, steps: 1, pass: last.time, repeats }
}

pub spec fn can_be_stepped(steps: [List<Corner>], repeats: Int) -> Bool {
  steps.size >= 1 and repeats >= 1 and every step in steps {
    can_be_played(step, steps.size * repeats) and is_timed_as(step, steps[0])
  }
}

// Every corner of every step is there, a period later for each step before it, and no other is. Two
// steps that meet share a corner.
pub spec fn writes_out(corners: [Corner], steps: [List<Corner>], period: Int) -> Bool {
  steps.size >= 1
    and corners.size == steps.size * (steps[0].size - 1) + 1
    and every finished, step in steps {
      step.size == steps[0].size
        and has_step(corners, finished * (step.size - 1), step, finished * period)
    }
}

spec fn has_step(corners: [Corner], at: Int, step: [Corner], start: Int) -> Bool {
  0 <= at
    and at + step.size <= corners.size
    and every i, corner in step { corners[at + i].is_later(corner, start) }
}

spec fn Corner.is_later(self, other: Corner, delay: Int) -> Bool {
  (@time, @readout, @phase, @slice) == (other.time + delay, other.readout, other.phase, other.slice)
}

// Writes the steps out one after another. Each has to be a repetition that could be played alone,
// with its corners at the same times as the others'.
pub fn Sequence.from_steps(name: Str, steps: [List<Corner>], repeats: Int) -> Sequence? {
  claim if result is some(made) {
    made.steps == steps.size
      and made.repeats == repeats
      and writes_out(made.corners, steps, made.period)
  }

  claim (result is not none) == can_be_stepped(steps, repeats)

  first = try steps.first()
  alone = try Sequence.from_corners(name, first, repeats)
  if steps.size == 1 { return alone }
  period = alone.period
  if period > longest_time / steps.size { return none }

  var corners: List<Corner> = [Corner { time: 0 }]
  for finished, step in steps {
    invariant corners.size == finished * (first.size - 1) + 1
    invariant corners[corners.size - 1].is_later(Corner { time: 0 }, finished * period)
    invariant every i in 1..corners.size { corners[i - 1].time < corners[i].time }
    invariant every done in 0..finished {
      steps[done].size == first.size
        and is_timed_as(steps[done], first)
        and can_be_played(steps[done], 1)
        and has_step(corners, done * (first.size - 1), steps[done], done * period)
    }

    if not is_timed_as(step, first) or step[0] != (Corner { time: 0 }) { return none }
    if not step[step.size - 1].is_at_rest() { return none }
    corners = with_step(corners, step, finished * period)
  }

  Sequence { ..try Sequence.from_corners(name, corners, repeats), period, steps: steps.size }
}

// The step's first corner is there already, as the last of the step before.
fn with_step(take corners: List<Corner>, step: [Corner], start: Int) -> List<Corner> {
  require corners.size >= 1 and step.size >= 1
  claim result.size == (old corners).size + step.size - 1
  claim every i, corner in old corners { result[i] == corner }
  claim every i in 1..step.size { result[(old corners).size - 1 + i].is_later(step[i], start) }

  for corner in step[1..] { corners.push(Corner { ..corner, time: start + corner.time }) }

  corners
}

fn is_timed_as(step: [Corner], other: [Corner]) -> Bool {
  claim result
    == (step.size == other.size and every i, corner in step { corner.time == other[i].time })

  step.map(corner => corner.time) == other.map(corner => corner.time)
}

pub fn Sequence.duration(self) -> Time { @pass * @repeats }

// A stretch of time, counted from the start of the sequence.
pub data Span { from: Time, to: Time } where from <= to

pub fn Span.length(self) -> Time { @to - @from }

// The first and the last repetition that a span reaches into, counting from 1.
pub fn Sequence.repetitions_of(self, span: Span) -> (Int, Int) {
  first = min(span.from / @period + 1, @steps * @repeats)
  (first, max(first, span.to.ceil_div(@period)))
}

// The step that's playing at a time, counting from 1, if the passes go on until `end`. A seam
// belongs to the later step, and the very end to the last.
pub fn Sequence.step_at(self, time: Time, end: Time) -> Int {
  claim 1 <= result <= @steps
  claim if time == end {
    result == @steps
  } else {
    (result - 1) * @period <= time % @pass < result * @period
  }

  if time == end { @steps } else { time % @pass / @period + 1 }
}

pub fn Sequence.nearest_corner(self, time: Time) -> Time {
  offset = time % @pass
  next = @corners.partition_point(corner => corner.time <= offset)
  (before, after) = (@corners[next - 1].time, @corners[next].time)
  time - offset + if offset - before <= after - offset { before } else { after }
}
