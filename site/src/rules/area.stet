// The area under a waveform, worked out from its corners in whole numbers.
import ./area_unit { AreaUnit }
import ./cursors { Cursor, Selection, selections, whole_span }
import ./sequence { Span, Time, longest_time }
import ./tilt { highest_level }
import ./waveform { Segment, Waveform }

// Inside this file, areas are in halves of a pT/m·µs, in which every whole segment's is exact. An
// answer is a figure that counts the last place that's shown: 0.001 mT/m·ms, or 0.01 cycles/m.
const halves_per_millitesla_ms = 2_000_000_000_000

// `before` has the area from the start of a pass to each corner.
pub type Areas { pub readonly waveform: Waveform, before: List<i128> }
  claim @before.size == @waveform.segments.size + 1
  claim every i, area in @before { area == @waveform.segments[..i].sum(trapezoid) }
  claim every i, segment in @waveform.segments { can_build_up(@before[i + 1], segment.end) }

spec fn trapezoid(segment: Segment) -> Int {
  (segment.from + segment.to) * (segment.end - segment.start)
}

// No area grows faster than that of the strongest pulse, which is why none overflows.
spec fn can_build_up(area: Int, time: Int) -> Bool {
  -2 * highest_level * time <= area <= 2 * highest_level * time
}

// The claims work this out for themselves: 0.001 mT/m is 1,000,000 pT/m, and it lasts 1,000 µs.
const last_place = 2 * 1_000_000 * 1000

// An area as a fraction, so that a claim has nothing to round.
spec data Fraction { top: Int, bottom: Int }

// The sum of all the trapezoids up to a time, the last of which may be cut short.
spec fn exact_area(waveform: Waveform, time: Time) -> Fraction {
  claim result.bottom > 0

  (segments, offset) = (waveform.segments, time % waveform.pass)
  index = waveform.index_at(offset)
  last = segments[index]
  (length, elapsed) = (last.end - last.start, offset - last.start)
  finished = segments.sum(trapezoid) * (time / waveform.pass) + segments[..index].sum(trapezoid)
  level_at_cut = last.from * length + (last.to - last.from) * elapsed
  Fraction {
    top: finished * length + (last.from * length + level_at_cut) * elapsed,
    bottom: length,
  }
}

spec fn Fraction.minus(self, other: Fraction) -> Fraction {
  Fraction { top: @top * other.bottom - other.top * @bottom, bottom: @bottom * other.bottom }
}

// Scales an area so that `last_place` is this unit's. 0.001 mT/m·ms is 0.042577478 cycles/m,
// which is 4.2577478 hundredths.
spec fn Fraction.in_unit(self, unit: AreaUnit) -> Fraction {
  match unit {
    :millitesla_ms => self
    :cycles => Fraction { top: @top * 42_577_478, bottom: @bottom * 10_000_000 }
  }
}

// A ramp that's cut short can lose up to one half. This is that half on the same scale, rounded up.
spec fn cut_error(unit: AreaUnit) -> Int {
  if unit == :cycles { 5 } else { 1 }
}

spec fn Fraction.is_near(self, figure: Int, error: Int) -> Bool {
  (figure * last_place * @bottom - @top).abs() <= error * @bottom
}

spec fn Fraction.is_within_one_of(self, halves: Int) -> Bool {
  (halves * @bottom - @top).abs() <= @bottom
}

pub fn Areas.new(take waveform: Waveform) -> Areas {
  claim result.waveform == waveform
  claim never panics

  var before: List<i128> = [0]
  for i, segment in waveform.segments {
    invariant every j in 0..i { can_build_up(before[j + 1], waveform.segments[j].end) }

    prove can_build_up(before[i], segment.start)
      and can_build_up(trapezoid(segment), segment.length())
    before.push(before[i] + i128(segment.from + segment.to) * segment.length())
  }

  Areas { waveform, before }
}

// The area under the first `elapsed` microseconds of a segment, as a rectangle and a triangle.
fn leading_area(segment: Segment, elapsed: Time) -> i128 {
  require elapsed <= segment.length()
  claim can_build_up(result, 2 * elapsed)

  proof bound_scales(2 * segment.from, 2 * highest_level, elapsed)
  proof bound_scales(segment.to - segment.from, 2 * highest_level, elapsed)
  proof bound_scales(
    (segment.to - segment.from) * elapsed,
    2 * highest_level * segment.length(),
    elapsed,
  )
  i128(2 * segment.from) * elapsed
    + i128(segment.to - segment.from) * elapsed * elapsed / segment.length()
}

// The area from the start of the sequence. Each unit is rounded from the halves, since one in the
// last place of mT/m·ms is over four in that of cycles/m.
pub fn Areas.running(self, time: Time, unit: AreaUnit) -> Int {
  claim exact_area(@waveform, time).in_unit(unit).is_near(result, last_place / 2 + cut_error(unit))
  claim can_build_up(result * last_place, longest_time * if unit == :cycles { 13 } else { 3 })
  claim never panics

  halves = @halves_until(time)
  figure = figure_of(halves, unit)
  proof rounding_stays_near(exact_area(@waveform, time), halves, unit, figure)
  figure
}

fn Areas.halves_until(self, time: Time) -> i128 {
  claim exact_area(@waveform, time).is_within_one_of(result)
  claim can_build_up(result, 2 * longest_time)
  claim never panics

  offset = time % @waveform.pass
  index = @waveform.index_at(offset)
  segment = @waveform.segments[index]
  proof bound_scales(
    @before[@before.size - 1],
    2 * highest_level * @waveform.pass,
    time / @waveform.pass,
  )
  prove can_build_up(@before[@before.size - 1] * (time / @waveform.pass), time - offset)
    and can_build_up(@before[index], segment.start)
  whole_passes = @before[@before.size - 1] * (time / @waveform.pass)
  whole_passes + @before[index] + leading_area(segment, offset - segment.start)
}

fn figure_of(halves: i128, unit: AreaUnit) -> Int {
  per_last_place = i128(halves_per_millitesla_ms) * 1_000_000 / Int(10).pow(unit.places)
  Int((halves * unit.millionths + per_last_place / 2).floor_div(per_last_place))
}

// Rounding each selection by itself could make the parts miss the whole by a digit. So it's the
// running area that's rounded, and a selection is the difference between two of those.
pub fn Areas.under(self, span: Span, unit: AreaUnit) -> Int {
  claim exact_area(@waveform, span.to)
    .in_unit(unit)
    .minus(exact_area(@waveform, span.from).in_unit(unit))
    .is_near(result, last_place + 2 * cut_error(unit))
  claim never panics

  (from, to) = (@running(span.from, unit), @running(span.to, unit))
  proof errors_add(
    exact_area(@waveform, span.to).in_unit(unit),
    exact_area(@waveform, span.from).in_unit(unit),
    to,
    from,
    last_place / 2 + cut_error(unit),
  )
  to - from
}

pub proof fn adjoining_selections_add_up(
  areas: Areas,
  unit: AreaUnit,
  left: Span,
  right: Span,
  whole: Span,
) {
  require whole.from == left.from and left.to == right.from and right.to == whole.to
  claim areas.under(left, unit) + areas.under(right, unit) == areas.under(whole, unit)
}

// `rows` has the area of each selection, however many cursors there are.
pub proof fn selections_add_up_to_whole(
  areas: Areas,
  unit: AreaUnit,
  cursors: [Cursor],
  rows: [Int],
) {
  spec parts = selections(cursors)

  require rows.size == parts.size and every i, part in parts {
    areas.under(part.span(), unit) returns _ and rows[i] == areas.under(part.span(), unit)
  }

  claim if whole_span(cursors) is some(whole) { rows.sum() == areas.under(whole, unit) }

  if parts.size > 0 { chain_adds_up(areas, unit, parts, rows, parts.size) }
}

proof fn chain_adds_up(areas: Areas, unit: AreaUnit, parts: [Selection], rows: [Int], count: Int) {
  require 1 <= count <= parts.size and rows.size == parts.size
  require every i in 1..parts.size { parts[i - 1].last == parts[i].first }
  require every i, part in parts {
    areas.under(part.span(), unit) returns _ and rows[i] == areas.under(part.span(), unit)
  }

  claim rows[..count].sum()
    == areas.running(parts[count - 1].last.time, unit) - areas.running(parts[0].first.time, unit)

  if count > 1 {
    chain_adds_up(areas, unit, parts, rows, count - 1)
    prove parts[count - 2].last.time == parts[count - 1].first.time
    prove rows[count - 1]
      == areas.running(parts[count - 1].last.time, unit)
        - areas.running(parts[count - 1].first.time, unit)
  }
}

proof fn bound_scales(value: Int, bound: Int, factor: Int) {
  require value.abs() <= bound and factor >= 0
  claim (value * factor).abs() <= bound * factor
}

proof fn rounding_stays_near(area: Fraction, halves: Int, unit: AreaUnit, figure: Int) {
  require area.bottom > 0 and area.is_within_one_of(halves)
  require Fraction { top: halves, bottom: 1 }.in_unit(unit).is_near(figure, last_place / 2)
  claim area.in_unit(unit).is_near(figure, last_place / 2 + cut_error(unit))
}

proof fn errors_add(one: Fraction, other: Fraction, near_one: Int, near_other: Int, error: Int) {
  require one.bottom > 0 and one.is_near(near_one, error)
  require other.bottom > 0 and other.is_near(near_other, error)
  claim one.minus(other).is_near(near_one - near_other, 2 * error)
}
