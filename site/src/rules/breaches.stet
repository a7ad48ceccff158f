// Where a coil goes over its limits.
import ./drive { Drive, is_too_steep, is_too_strong }
import ./limits { Check, Limit, Limits }
import ./sequence { Span, Time }
import ./tilt { Coil, Level }
import ./waveform { Segment, is_playing, millitesla }

part lemmas/breaches

// For strength and slew, a breach is a stretch of one repetition in the first pass, and comes again
// in each of the other passes. For heating it's the hottest window, which may be well after the
// coil first trips.
pub data Breach { coil: Coil, check: Check, span: Span, trips_at: Time, peak: F64, peak_at: Time }

// The breaches of all the coils, in the order that they'd trip.
pub fn find_breaches(drives: [Drive], limits: Limits) -> List<Breach> {
  claim every drive in drives { reports_all(result, drive, limits) }
  claim every breach in result {
    any drive in drives { breach.is_real(drive, limits) }
  }

  claim are_in_order(result)

  var found = List<Breach>()
  for at, drive in drives {
    invariant every done in drives[..at] { reports_all(found, done, limits) }

    found.append(of_coil(drive, limits))
  }

  found.sorted_by(breach => breach.trips_at)
}

pub spec fn are_in_order(breaches: [Breach]) -> Bool {
  every later in 0..breaches.size {
    every earlier in 0..later { breaches[earlier].trips_at <= breaches[later].trips_at }
  }
}

pub spec fn reports_all(breaches: [Breach], drive: Drive, limits: Limits) -> Bool {
  every check: Check {
    reports(breaches, drive, check, limits.entered(drive.coil, check))
  }
}

// If the coil is over this limit, there's a breach for that, and one for each moment that it's
// over.
pub spec fn reports(breaches: [Breach], drive: Drive, check: Check, limit: Limit) -> Bool {
  (if drive.is_over(check, limit) {
    any breach in breaches { breach.is_of(drive.coil, check) }
  })
    and every time in 0..=drive.waveform.duration {
      if drive.is_over_at(check, limit, time) {
        any breach in breaches {
          breach.is_of(drive.coil, check) and breach.covers(time, drive.waveform.pass)
        }
      }
    }
}

pub spec fn Breach.is_of(self, coil: Coil, check: Check) -> Bool {
  @coil == coil and @check == check
}

pub spec fn Breach.covers(self, time: Time, pass: Time) -> Bool {
  require pass >= 1

  if @check == :heating { @trips_at <= time } else { @trips_at <= time % pass <= @span.to }
}

pub spec fn Breach.is_real(self, drive: Drive, limits: Limits) -> Bool {
  @breaks(drive, limits.entered(drive.coil, @check))
}

pub spec fn Breach.breaks(self, drive: Drive, limit: Limit) -> Bool {
  @coil == drive.coil
    and drive.is_over(@check, limit)
    and goes_over(drive, @check, limit, @trips_at)
    and if @check == :heating { @span == drive.hottest_window() } else { @span.from == @trips_at }
}

// A strength may cross its limit between two microseconds, and then it's the earlier that counts.
pub spec fn goes_over(drive: Drive, check: Check, limit: Limit, time: Time) -> Bool {
  opaque

  drive.is_over_at(check, limit, time)
    or (check == :strength
      and time < drive.waveform.pass
      and drive.is_over_at(check, limit, time + 1))
}

fn of_coil(drive: Drive, limits: Limits) -> List<Breach> {
  claim reports_all(result, drive, limits)
  claim every breach in result { breach.is_real(drive, limits) }

  rating = limits.rating(drive.coil)
  of_check(drive, :strength, rating.strength)
    + of_check(drive, :slew, rating.slew)
    + of_check(drive, :heating, rating.heating)
}

fn of_check(drive: Drive, check: Check, limit: Limit) -> List<Breach> {
  claim are_right(result, drive, check, limit)

  match check {
    :strength => joined(of_strength(drive, limit), drive.period)
    :slew => joined(of_slew(drive, limit), drive.period)
    :heating => of_heating(drive, limit)
  }
}

spec fn are_right(breaches: [Breach], drive: Drive, check: Check, limit: Limit) -> Bool {
  reports(breaches, drive, check, limit)
    and every breach in breaches { breach.check == check and breach.breaks(drive, limit) }
}

fn of_strength(drive: Drive, limit: Limit) -> List<Breach> {
  claim are_right(result, drive, :strength, limit) and are_in_order(result)

  segments = drive.waveform.segments
  var found = List<Breach>()
  for i in 1..segments.size {
    invariant are_in_order(found)
    invariant every breach in found {
      breach.check == :strength
        and breach.breaks(drive, limit)
        and breach.trips_at <= segments[i - 1].start
    }

    invariant corners_are_reported(found, segments, i, limit)

    if is_too_strong(segments[i].from, limit) { found.push(around_corner(drive, i, limit)) }
  }

  prove every time in 0..=drive.waveform.duration {
    if drive.is_over_at(:strength, limit, time) {
      any breach in found { breach.covers(time, drive.waveform.pass) }
    }
  } by {
    corners_are_enough(found, drive, limit, time)
  }

  found
}

// The corner that begins this segment, out to where the ramps on either side of it cross the limit.
fn around_corner(drive: Drive, index: Size, limit: Limit) -> Breach {
  require 1 <= index < drive.waveform.segments.size
  require is_too_strong(drive.waveform.segments[index].from, limit)
  claim result.check == :strength and result.breaks(drive, limit)
  claim drive.waveform.segments[index - 1].start
    <= result.trips_at
    < drive.waveform.segments[index].start
  claim result.surrounds(drive.waveform.segments[index - 1], drive.waveform.segments[index], limit)

  (into, out_of) = (drive.waveform.segments[index - 1], drive.waveform.segments[index])
  from = into.end - time_over(into.to, into.from, into.length(), limit)
  to = into.end + time_over(into.to, out_of.to, out_of.length(), limit)
  prove drive.is_over_at(:strength, limit, from + 1) by {
    if from + 1 == into.end {
      is_playing(drive.waveform, index, from + 1)
      prove stays_over(out_of.from, out_of.to, out_of.length(), 0, limit)
      over_from_either_end(out_of, from + 1, limit)
    } else {
      is_playing(drive.waveform, index - 1, from + 1)
      prove stays_over(into.to, into.from, into.length(), into.end - (from + 1), limit)
      over_from_either_end(into, from + 1, limit)
    }
  }

  Breach {
    coil: drive.coil,
    check: :strength,
    span: Span { from, to },
    trips_at: from,
    peak: millitesla(into.to).abs(),
    peak_at: into.end,
  }
}

// How long a ramp from `top` to `other` takes to come back to the limit, rounded up.
fn time_over(top: Level, other: Level, length: Time, limit: Limit) -> Int {
  require length >= 1 and is_too_strong(top, limit)
  claim 1 <= result <= length
  claim every elapsed in 0..length {
    (elapsed < result) == stays_over(top, other, length, elapsed, limit)
  }

  excess = top.abs() - limit.units * 1_000_000
  fall = (top - other) * top.sign()
  time = if fall <= excess {
    length
  } else {
    length.mul_div(excess, fall, :ceiling) else panic("it's at most the ramp's length")
  }

  prove every elapsed in 0..length {
    (elapsed < time) == stays_over(top, other, length, elapsed, limit)
  } by {
    falls_in_time(excess, fall, length, time, elapsed)
  }

  time
}

fn of_slew(drive: Drive, limit: Limit) -> List<Breach> {
  claim are_right(result, drive, :slew, limit) and are_in_order(result)

  prove every i, segment in drive.waveform.segments {
    goes_over(drive, :slew, limit, segment.start) == is_too_steep(segment, limit)
  } by {
    is_playing(drive.waveform, i, segment.start)
  }

  steep = drive.waveform.segments.filter(segment => is_too_steep(segment, limit))
  found = steep.map(segment => Breach {
    coil: drive.coil,
    check: :slew,
    span: Span { from: segment.start, to: segment.end },
    trips_at: segment.start,
    peak: segment.slew().abs(),
    peak_at: segment.start,
  })

  prove every time in 0..=drive.waveform.duration {
    if drive.is_over_at(:slew, limit, time) {
      any breach in found { breach.covers(time, drive.waveform.pass) }
    }
  } by {
    prove steep.has(drive.waveform.segment_at(time))
  }

  found
}

fn of_heating(drive: Drive, limit: Limit) -> List<Breach> {
  claim are_right(result, drive, :heating, limit)

  trips_at = drive.first_overheats(limit) else return []
  peak = drive.peak(:heating)
  worst = Breach {
    coil: drive.coil,
    check: :heating,
    span: peak.span,
    trips_at,
    peak: peak.value,
    peak_at: peak.span.to,
  }

  [worst]
}

// Steep ramps that touch are one breach, unless they meet at a seam. Strong stretches that only
// touch aren't, since the strength is back within the limit where they meet.
fn continues(part: Breach, earlier: Breach, period: Time) -> Bool {
  if part.span.from != earlier.span.to { return part.span.from < earlier.span.to }
  part.check == :slew and part.span.from % period != 0
}

// Makes one breach of the parts that run into each other. They come in order of time.
fn joined(parts: [Breach], period: Time) -> List<Breach> {
  proved require are_in_order(parts)
  claim every part in parts {
    any breach in result { breach.includes(part) }
  }

  claim every breach in result {
    any part in parts { breach.begins_as(part) }
  }

  var whole = List<Breach>()
  for at, part in parts {
    invariant every breach in whole {
      any done in parts[..at] { breach.begins_as(done) }
    }

    if whole.is_empty() or not continues(part, whole[whole.size - 1], period) {
      whole.push(part)
      continue
    }

    edit last = whole[whole.size - 1]
    last.span.to = max(last.span.to, part.span.to)
    if part.peak > last.peak { (last.peak, last.peak_at) = (part.peak, part.peak_at) }
  }

  whole
}
