// What the proofs in breaches.stet need along the way.
part of breaches

spec fn Breach.begins_as(self, part: Breach) -> Bool {
  @coil == part.coil
    and @check == part.check
    and @trips_at == part.trips_at
    and @span.from == part.span.from
}

spec fn Breach.includes(self, part: Breach) -> Bool {
  @trips_at <= part.trips_at and part.span.to <= @span.to
}

// Whether a ramp from `top` to `other` is still beyond the limit, on the side where it began.
spec fn stays_over(top: Int, other: Int, length: Int, elapsed: Int, limit: Limit) -> Bool {
  opaque

  (scaled, allowed) = (top * length + (other - top) * elapsed, limit.units * 1_000_000 * length)
  if top > 0 { scaled > allowed } else { scaled < -allowed }
}

spec fn Breach.surrounds(self, into: Segment, out_of: Segment, limit: Limit) -> Bool {
  opaque

  (every elapsed in 0..=into.length() {
    if stays_over(into.to, into.from, into.length(), elapsed, limit) {
      @trips_at <= into.end - elapsed <= @span.to
    }
  })
    and every elapsed in 0..=out_of.length() {
      if stays_over(out_of.from, out_of.to, out_of.length(), elapsed, limit) {
        @trips_at <= out_of.start + elapsed <= @span.to
      }
    }
}

spec fn corners_are_reported(
  breaches: [Breach],
  segments: [Segment],
  count: Int,
  limit: Limit,
) -> Bool {
  require count <= segments.size

  every i in 1..count {
    if is_too_strong(segments[i].from, limit) {
      any breach in breaches { breach.surrounds(segments[i - 1], segments[i], limit) }
    }
  }
}

// A moment can only be too strong if it's on a ramp to or from a corner that is.
proof fn corners_are_enough(breaches: [Breach], drive: Drive, limit: Limit, time: Time) {
  require corners_are_reported(
    breaches, drive.waveform.segments, drive.waveform.segments.size, limit,
  )
  require drive.is_over_at(:strength, limit, time)

  spec offset = time % drive.waveform.pass
  claim any breach in breaches { breach.trips_at <= offset <= breach.span.to }

  spec (segments, index) = (drive.waveform.segments, drive.waveform.index_at(offset))
  spec ramp = segments[index]
  over_from_either_end(ramp, offset, limit)
  if is_too_strong(ramp.from, limit)
      and stays_over(ramp.from, ramp.to, ramp.length(), offset - ramp.start, limit) {
    // The corner at the start of the ramp has the breach.
    prove any breach in breaches { breach.surrounds(segments[index - 1], ramp, limit) }
  } else {
    // Otherwise it's the one at its end, which can't be the last, since that's at rest.
    prove index + 1 < segments.size and segments[index + 1].from == ramp.to
  }
}

proof fn over_from_either_end(ramp: Segment, time: Time, limit: Limit) {
  require ramp.start <= time <= ramp.end

  spec from_start = is_too_strong(ramp.from, limit)
    and stays_over(ramp.from, ramp.to, ramp.length(), time - ramp.start, limit)
  spec from_end = is_too_strong(ramp.to, limit)
    and stays_over(ramp.to, ramp.from, ramp.length(), ramp.end - time, limit)
  claim ramp.is_beyond(time, limit.units * 1_000_000) == (from_start or from_end)
}

proof fn falls_in_time(excess: Int, fall: Int, length: Int, time: Int, elapsed: Int) {
  require excess >= 1 and 0 <= elapsed < length
  require if fall <= excess {
    time == length
  } else {
    (time - 1) * fall < length * excess <= time * fall
  }

  claim (elapsed < time) == (fall * elapsed < excess * length)
}
