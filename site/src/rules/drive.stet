// All that one physical coil is asked to do after the tilt, and whether that's over a limit.
import ./heat { Heat, heat_allowance, heat_only_grows, still_follows, windows_follow }
import ./limits { Check, Limit, WindowLength }
import ./nearness { bound_limits_rms, most_stray, stronger_is_hotter }
import ./ramp { steady_heat }
import ./sequence { Sequence, Span, Time }
import ./sweep { Sweep, are_stops, slide_window, stops_still_hold }
import ./tilt { Coil, Level, Tilt }
import ./waveform { Segment, Waveform, level_is_between_ends, millitesla }

// 0.001 mT/m in pT/m, for the claims.
const thousandth = 1_000_000

// `covered` is how much of the sequence a window can hold. It's less than `window` only if the
// sequence is shorter, and then the rest of the window is quiet. `period` is how long one
// repetition lasts, as in the sequence.
pub type Drive {
  pub readonly coil: Coil,
  pub readonly waveform: Waveform,
  pub readonly period: Time,
  pub readonly window: WindowLength,
  pub readonly covered: Time,
  pub readonly sweep: Sweep,
  heat: Heat,
}
  claim @heat.follows(@waveform) and @period >= 1
  claim @covered == min(@window, @waveform.duration)
  claim are_stops(@sweep.stops, @heat, @covered)
  claim @sweep.hottest.start + @covered <= @waveform.duration
  claim @sweep.hottest.heat == @heat.window(@sweep.hottest.start, @covered)
  claim every start in 0..=@waveform.duration - @covered {
    @heat.window(start, @covered) <= @sweep.hottest.heat
  }

pub fn Drive.new(sequence: Sequence, tilt: Tilt, coil: Coil, window: WindowLength) -> Drive {
  claim result.coil == coil and result.window == window and result.period == sequence.period
  claim result.waveform.plays(sequence, tilt.mix(coil))
  claim result.heat == Heat(result.waveform)
  claim result.sweep == slide_window(result.heat, result.covered)

  waveform = Waveform(sequence, tilt.mix(coil))
  heat = Heat(waveform)
  covered = min(window, waveform.duration)
  sweep = slide_window(heat, covered)
  Drive { coil, period: sequence.period, window, covered, sweep, waveform, heat }
}

// The meters and areas come from these parts of a drive, and none depends on where the seams are.
pub proof fn steps_drive_as_if_written_out(
  stepped: Sequence,
  by_hand: Sequence,
  tilt: Tilt,
  coil: Coil,
  window: WindowLength,
) {
  require stepped.corners == by_hand.corners and stepped.repeats == by_hand.repeats
  claim if Drive(stepped, tilt, coil, window) returns one {
    if Drive(by_hand, tilt, coil, window) returns other {
      one.waveform == other.waveform and one.heat == other.heat and one.sweep == other.sweep
    }
  }
}

// What the coil would do if the sequence kept repeating for an hour. The windows that have been
// tried already aren't tried again, since that would double the time that a tilt takes.
pub fn Drive.prolonged(self) -> Drive {
  claim result.prolongs(self)

  waveform = @waveform.prolonged()
  heat = @heat.lasting(waveform.duration)
  covered = min(@window, waveform.duration)
  proof still_follows(@heat, @waveform, waveform)
  proof stops_still_hold(@sweep.stops, @heat, heat, @covered)
  sweep = if covered == @covered {
    @sweep.resumed(heat, covered)
  } else {
    slide_window(heat, covered)
  }

  Drive { coil: @coil, period: @period, window: @window, covered, sweep, waveform, heat }
}

pub spec fn Drive.prolongs(self, shorter: Drive) -> Bool {
  @coil == shorter.coil and @window == shorter.window and @waveform == shorter.waveform.prolonged()
}

// The three coils, in order.
pub fn drives_of(sequence: Sequence, tilt: Tilt, window: WindowLength) -> List<Drive> {
  claim result.size == 3
  claim every coil: Coil { result[Int(coil)] == Drive(sequence, tilt, coil, window) }

  Coil.all.map(coil => Drive(sequence, tilt, coil, window))
}

pub fn prolong(drives: [Drive]) -> List<Drive> {
  claim result.size == drives.size
  claim every i, drive in drives { result[i].prolongs(drive) }

  drives.map(drive => drive.prolonged())
}

// These three compare whole numbers, so no float decides a close call. A limit's `units` are
// thousandths, which makes them µT/m, or nT/m per µs.
pub fn is_too_strong(level: Level, limit: Limit) -> Bool {
  // A mT/m is 10⁹ pT/m, and either sign counts.
  spec allowed = limit.units * 1_000_000_000 / 1000
  claim result == not (-allowed <= level <= allowed)

  level.abs() > limit.units * 1_000_000
}

pub fn is_too_steep(segment: Segment, limit: Limit) -> Bool {
  // A T/m/s is 10⁶ pT/m in each microsecond, and a fall counts as a rise does.
  spec allowed = (limit.units * 1_000_000 / 1000) * (segment.end - segment.start)
  claim result == not (segment.from - allowed <= segment.to <= segment.from + allowed)

  (segment.to - segment.from).abs() > i128(limit.units * 1000) * segment.length()
}

pub fn is_too_hot(heat: i128, window: WindowLength, limit: Limit) -> Bool {
  heat > most_heat(window, limit)
}

fn most_heat(window: WindowLength, limit: Limit) -> i128 {
  level = i128(limit.units * 1_000_000 + heat_allowance)
  3 * level * level * window
}

pub fn Drive.is_over(self, check: Check, limit: Limit) -> Bool {
  claim result == match check {
    :strength => any segment in @waveform.segments {
      any time in segment.start..=segment.end { is_too_strong(segment.level_at(time), limit) }
    }
    :slew => any segment in @waveform.segments { is_too_steep(segment, limit) }
    :heating => any start in 0..=@waveform.duration - @covered {
      @heat.window(start, @covered) > steady_heat(limit.units * 1_000_000 + 2, @window)
    }
  }

  // A ramp is strongest at one of its ends, so it's enough to look at the corners.
  prove every segment in @waveform.segments { segment.stays_between_ends() } by {
    level_is_between_ends(segment)
  }

  match check {
    :strength => @waveform.segments.any(
      segment => is_too_strong(segment.from, limit) or is_too_strong(segment.to, limit)
    )
    :slew => @waveform.segments.any(segment => is_too_steep(segment, limit))
    :heating => is_too_hot(@sweep.hottest.heat, @window, limit)
  }
}

// The heat in the window that ends at this time. The coil was at rest before the sequence began.
pub fn Drive.heat_at(self, time: Time) -> i128 {
  claim result == @heat.trailing(time, @covered)

  @heat.ending_at(time, @covered)
}

// Whether the coil is over a limit at one moment. At a corner, it's the ramp that begins there.
pub spec fn Drive.is_over_at(self, check: Check, limit: Limit, time: Time) -> Bool {
  match check {
    :strength =>
      @waveform.segment_at(time).is_beyond(time % @waveform.pass, limit.units * thousandth)
    :slew => is_too_steep(@waveform.segment_at(time), limit)
    :heating => @heat.trailing(time, @covered) > steady_heat(limit.units * 1_000_000 + 2, @window)
  }
}

pub fn Drive.first_overheats(self, limit: Limit) -> Time? {
  claim (result is not none) == @is_over(:heating, limit)
  claim if result is some(first) {
    first <= @waveform.duration
      and @is_over_at(:heating, limit, first)
      and every time in 0..first { not @is_over_at(:heating, limit, time) }
  }

  claim if result is none {
    every time in 0..=@waveform.duration { not @is_over_at(:heating, limit, time) }
  }

  // A window that's still filling is no hotter than the first full one.
  prove every time in 0..=@waveform.duration {
    @heat.trailing(time, @covered) <= @sweep.hottest.heat
  } by {
    prove @heat.window(max(time - @covered, 0), @covered) <= @sweep.hottest.heat
    if time < @covered { heat_only_grows(@heat, time, @covered) }
  }

  @sweep.first_over(@heat, @covered, most_heat(@window, limit))
}

// The steady strength, in mT/m, that would give a window this heat.
pub fn Drive.rms(self, heat: i128) -> F64 { (F64(heat) / F64(3 * @window)).sqrt() / 1e9 }

pub fn Drive.hottest_window(self) -> Span {
  claim result.length() == @covered and result.to <= @waveform.duration
  claim @heat.window(result.from, @covered) == @sweep.hottest.heat

  Span { from: @sweep.hottest.start, to: @sweep.hottest.start + @covered }
}

// The most that a check finds, in its own unit, and where that first happens.
pub data Peak { value: F64, span: Span }

pub fn Drive.peak(self, check: Check) -> Peak {
  claim if check == :heating { result.span == @hottest_window() }

  match check {
    :strength => {
      top = @waveform.segments.min_by(segment => -segment.from.abs())
        else panic("there's a segment")
      Peak { value: millitesla(top.from).abs(), span: Span { from: top.start, to: top.start } }
    }
    :slew => {
      top = @waveform.segments.min_by(segment => -segment.slew().abs())
        else panic("there's a segment")
      Peak { value: top.slew().abs(), span: Span { from: top.start, to: top.end } }
    }
    :heating => Peak { value: @rms(@sweep.hottest.heat), span: @hottest_window() }
  }
}

// Whether the waveform itself has an RMS strength of at most `rms`, in the window from `start`.
spec fn Drive.rms_is_within(self, start: Int, rms: Int) -> Bool {
  @waveform.plain_heat(start, @covered) <= steady_heat(rms, @window)
}

// A coil that's passed has no window that's more than 0.001 mT/m over its limit.
pub proof fn no_hot_window_is_missed(drive: Drive, limit: Limit, start: Time) {
  require start + drive.covered <= drive.waveform.duration and not drive.is_over(:heating, limit)
  claim drive.rms_is_within(start, (limit.units + 1) * thousandth)

  rms_is_near(
    drive,
    start,
    limit.units * thousandth + heat_allowance,
    (limit.units + 1) * thousandth,
  )
}

// If a coil is found to be over, the window that's shown is over too, or within 0.001 mT/m of that.
pub proof fn no_cool_window_is_blamed(drive: Drive, limit: Limit) {
  require drive.is_over(:heating, limit)
  claim not drive.rms_is_within(drive.hottest_window().from, (limit.units - 1) * thousandth)

  spec just_under = (limit.units - 1) * thousandth
  stronger_is_hotter(just_under, just_under + 1, drive.window)
  rms_is_near(
    drive,
    drive.sweep.hottest.start,
    just_under + 1,
    limit.units * thousandth + heat_allowance,
  )
}

// No window's RMS strength is more than 0.002 mT/m above that of the one that's shown.
pub proof fn no_window_is_worse(drive: Drive, start: Time, rms: Int) {
  require start + drive.covered <= drive.waveform.duration
  require rms >= 1 and drive.rms_is_within(drive.hottest_window().from, rms)
  claim drive.rms_is_within(start, rms + 2 * thousandth)

  rms_is_near(drive, drive.sweep.hottest.start, rms, rms + thousandth)
  rms_is_near(drive, start, rms + thousandth, rms + 2 * thousandth)
}

proof fn rms_is_near(drive: Drive, start: Time, low: Int, high: Int) {
  require low >= 1 and low + most_stray <= high

  spec ours = drive.heat.window(start, drive.covered)
  claim if ours <= steady_heat(low, drive.window) { drive.rms_is_within(start, high) }
  claim if drive.rms_is_within(start, low) { ours <= steady_heat(high, drive.window) }

  spec plain = drive.waveform.plain_heat(start, drive.covered)
  windows_follow(drive.heat, drive.waveform, start, drive.covered, low)

  // The same argument goes in each direction.
  bound_limits_rms(ours, plain, drive.covered, drive.window, low)
  bound_limits_rms(plain, ours, drive.covered, drive.window, low)
  stronger_is_hotter(low + most_stray, high, drive.window)
}
