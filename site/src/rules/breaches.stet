// Where a coil goes over its limits.
import ./drive { Drive, is_too_steep, is_too_strong }
import ./limits { Check, Limit, Limits }
import ./sequence { Span, Time }
import ./tilt { Coil }
import ./waveform { millitesla }

// For strength and slew, a breach is a stretch of the first repetition, and comes again in each of
// the others. For heating it's the hottest window, which may be well after the coil first trips.
pub data Breach { coil: Coil, check: Check, span: Span, trips_at: Time, peak: F64, peak_at: Time }

// The breaches of all the coils, in the order that they'd trip.
pub fn find_breaches(drives: [Drive], limits: Limits) -> List<Breach> {
  claim every drive in drives { reports_all(result, drive, limits) }
  claim every breach in result {
    any drive in drives { breach.is_real(drive, limits) }
  }

  claim every later in 0..result.size {
    every earlier in 0..later { result[earlier].trips_at <= result[later].trips_at }
  }

  var found = List<Breach>()
  for at, drive in drives {
    invariant every done in drives[..at] { reports_all(found, done, limits) }
    invariant every breach in found {
      any done in drives { breach.is_real(done, limits) }
    }

    found.append(of_coil(drive, limits))
  }

  found.sorted_by(breach => breach.trips_at)
}

// Whichever limit this coil is over, there's a breach for it.
pub spec fn reports_all(breaches: [Breach], drive: Drive, limits: Limits) -> Bool {
  every check: Check {
    if drive.is_over(check, limits.entered(drive.coil, check)) {
      any breach in breaches { breach.coil == drive.coil and breach.check == check }
    }
  }
}

pub spec fn Breach.is_real(self, drive: Drive, limits: Limits) -> Bool {
  @coil == drive.coil and drive.is_over(@check, limits.entered(@coil, @check))
}

fn of_coil(drive: Drive, limits: Limits) -> List<Breach> {
  claim reports_all(result, drive, limits)
  claim every breach in result { breach.is_real(drive, limits) }

  rating = limits.rating(drive.coil)
  var found = joined(of_strength(drive, rating.strength))
  found.append(joined(of_slew(drive, rating.slew)))
  if of_heating(drive, rating.heating) is some(breach) { found.push(breach) }
  found
}

// Each corner that's too strong, out to where the ramps on either side of it cross the limit.
fn of_strength(drive: Drive, limit: Limit) -> List<Breach> {
  claim (result.size > 0) == drive.is_over(:strength, limit)
  claim every breach in result { breach.coil == drive.coil and breach.check == :strength }

  segments = drive.waveform.segments
  var found = List<Breach>()
  for i in 1..segments.size {
    (into, out_of) = (segments[i - 1], segments[i])
    if not is_too_strong(into.to, limit) { continue }
    from = into.end - time_over(into.to, into.from, into.length(), limit)
    to = into.end + time_over(into.to, out_of.to, out_of.length(), limit)
    found.push(Breach {
      coil: drive.coil,
      check: :strength,
      span: Span { from, to },
      trips_at: from,
      peak: millitesla(into.to).abs(),
      peak_at: into.end,
    })
  }

  found
}

// How long a ramp from `top` to `other` takes to come back to the limit, rounded up.
fn time_over(top: Int, other: Int, length: Time, limit: Limit) -> Int {
  excess = top.abs() - limit.units * 1_000_000
  fall = (top - other) * top.sign()
  if fall <= excess { return length }
  length.mul_div(excess, fall, :ceiling) else panic("it's at most the ramp's length")
}

fn of_slew(drive: Drive, limit: Limit) -> List<Breach> {
  claim (result.size > 0) == drive.is_over(:slew, limit)
  claim every breach in result { breach.coil == drive.coil and breach.check == :slew }

  steep = drive.waveform.segments.filter(segment => is_too_steep(segment, limit))
  steep.map(segment => Breach {
    coil: drive.coil,
    check: :slew,
    span: Span { from: segment.start, to: segment.end },
    trips_at: segment.start,
    peak: segment.slew().abs(),
    peak_at: segment.start,
  })
}

fn of_heating(drive: Drive, limit: Limit) -> Breach? {
  claim (result is not none) == drive.is_over(:heating, limit)
  claim if result is some(breach) { breach.coil == drive.coil and breach.check == :heating }

  trips_at = try drive.first_overheats(limit)
  peak = drive.peak(:heating)
  Breach {
    coil: drive.coil,
    check: :heating,
    span: peak.span,
    trips_at,
    peak: peak.value,
    peak_at: peak.span.to,
  }
}

// Steep ramps that touch are one breach. Strong stretches that only touch aren't, since the
// strength is back within the limit where they meet.
fn continues(part: Breach, earlier: Breach) -> Bool {
  part.span.from < earlier.span.to or (part.check == :slew and part.span.from == earlier.span.to)
}

// Makes one breach of the parts that run into each other. They come in order of time.
fn joined(parts: [Breach]) -> List<Breach> {
  claim (result.size > 0) == (parts.size > 0)
  claim if parts.size > 0 { result[0].begins_as(parts[0]) }
  claim every breach in result {
    any part in parts { breach.begins_as(part) }
  }

  var whole = List<Breach>()
  for part in parts {
    if whole.is_empty() or not continues(part, whole[whole.size - 1]) {
      whole.push(part)
      continue
    }

    edit last = whole[whole.size - 1]
    last.span.to = max(last.span.to, part.span.to)
    if part.peak > last.peak { (last.peak, last.peak_at) = (part.peak, part.peak_at) }
  }

  whole
}

spec fn Breach.begins_as(self, part: Breach) -> Bool {
  @coil == part.coil and @check == part.check and @trips_at == part.trips_at
}
