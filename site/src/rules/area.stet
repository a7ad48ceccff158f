// The area under a waveform, worked out from its corners in whole numbers.
import ./sequence { Span, Time }
import ./waveform { Segment, Waveform }

// Inside this file, areas are in halves of a pT/m·µs, in which every whole segment's is exact. An
// answer is in steps of 0.001 mT/m·ms, which is the last digit that the page shows.
const halves_per_step = 2_000_000_000

// `before` has the area from the start of a repetition to each corner.
pub type Areas { waveform: Waveform, before: List<i128> }
  claim @before.size == @waveform.segments.size + 1
  claim every i, area in @before { area == @waveform.segments[..i].sum(trapezoid) }

spec fn trapezoid(segment: Segment) -> Int {
  (segment.from + segment.to) * (segment.end - segment.start)
}

pub fn Areas.new(take waveform: Waveform) -> Areas {
  var before: List<i128> = [0]
  for i, segment in waveform.segments {
    before.push(before[i] + i128(segment.from + segment.to) * segment.length())
  }

  Areas { waveform, before }
}

// The area under the first `elapsed` microseconds of a segment, as a rectangle and a triangle.
fn leading_area(segment: Segment, elapsed: Time) -> i128 {
  i128(2 * segment.from) * elapsed
    + i128(segment.to - segment.from) * elapsed * elapsed / segment.length()
}

// The area from the start of the sequence, in steps.
pub fn Areas.running(self, time: Time) -> Int {
  offset = time % @waveform.period
  index = @waveform.index_at(offset)
  segment = @waveform.segments[index]
  whole_repetitions = @before[@before.size - 1] * (time / @waveform.period)
  halves = whole_repetitions + @before[index] + leading_area(segment, offset - segment.start)
  Int((halves + halves_per_step / 2).floor_div(halves_per_step))
}

// Rounding each selection by itself could make the parts miss the whole by a digit. So it's the
// running area that's rounded, and a selection is the difference between two of those.
pub fn Areas.under(self, span: Span) -> Int { @running(span.to) - @running(span.from) }

pub proof fn adjoining_selections_add_up(areas: Areas, left: Span, right: Span, whole: Span) {
  require whole.from == left.from and left.to == right.from and right.to == whole.to
  claim areas.under(left) + areas.under(right) == areas.under(whole)
}

// At any time, the running area is the sum of all the trapezoids so far, the last of which may be
// cut short, to the nearest step. Both sides are multiplied by that last segment's length, so that
// the claim itself has nothing to round.
pub proof fn areas_come_from_corners(areas: Areas, time: Time, index: Size) {
  spec (segments, period) = (areas.waveform.segments, areas.waveform.period)

  require index < segments.size and segments[index].start <= time % period < segments[index].end

  spec last = segments[index]
  spec (length, elapsed) = (last.end - last.start, time % period - last.start)
  spec finished = segments.sum(trapezoid) * (time / period) + segments[..index].sum(trapezoid)
  spec level_at_cut = last.from * length + (last.to - last.from) * elapsed
  spec exact = finished * length + (last.from * length + level_at_cut) * elapsed
  claim (areas.running(time) * halves_per_step * length - exact).abs()
    <= (halves_per_step / 2 + 1) * length

  spec triangle = (last.to - last.from) * elapsed * elapsed
  spec halves = finished + 2 * last.from * elapsed + triangle / length
  spec rounding = areas.running(time) * halves_per_step - halves
  scaled_error(rounding, halves_per_step / 2, length)
}

proof fn scaled_error(error: Int, bound: Int, factor: Int) {
  require error.abs() <= bound and factor >= 0
  claim (error * factor).abs() <= bound * factor
}
