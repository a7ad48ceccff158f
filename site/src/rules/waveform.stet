// What one coil plays: a run of straight segments, repeated.
import ./nearness { microsecond_heat }
import ./sequence { Sequence, Time, longest_time }
import ./tilt { Level, Mix }

pub data Segment { start: Time, end: Time, from: Level, to: Level } where start < end

pub fn Segment.length(self) -> Time { @end - @start }

// A level in mT/m.
pub fn millitesla(level: Level) -> F64 { F64(level) / 1e9 }

// The rate of change in T/m/s.
pub fn Segment.slew(self) -> F64 { F64(@to - @from) / F64(@length()) / 1e6 }

// The level at a time in the segment, to the pT/m.
pub fn Segment.level_at(self, time: Time) -> Level {
  require @start <= time <= @end

  @from + Int(i128(@to - @from) * (time - @start) / @length())
}

pub spec fn Segment.stays_between_ends(self) -> Bool {
  @level_at(@start) == @from
    and @level_at(@end) == @to
    and every time in @start..=@end { min(@from, @to) <= @level_at(time) <= max(@from, @to) }
}

// The level on the straight line between the corners, times the length so that nothing is rounded.
pub spec fn Segment.scaled_level(self, time: Int) -> Int {
  @from * (@end - time) + @to * (time - @start)
}

pub spec fn Segment.is_beyond(self, time: Int, level: Int) -> Bool {
  opaque

  @scaled_level(time).abs() > level * (@end - @start)
}

// A level is less than 1 pT/m from that line.
pub proof fn level_is_on_the_line(segment: Segment, time: Time) {
  require segment.start <= time <= segment.end

  spec length = segment.end - segment.start
  claim (segment.level_at(time) * length - segment.scaled_level(time)).abs() < length
}

pub proof fn level_is_between_ends(segment: Segment) { claim segment.stays_between_ends() }

// The segments fill one `pass` through the sequence's steps, with no gap or overlap. A waveform
// doesn't know where one repetition ends and the next begins.
pub type Waveform {
  pub readonly segments: List<Segment>,
  pub readonly pass: Time,
  pub readonly duration: Time,
}
  claim @segments.size >= 1 and @segments[0].start == 0
  claim @segments[@segments.size - 1].end == @pass and 1 <= @pass <= @duration
  claim every i in 1..@segments.size { @segments[i - 1].end == @segments[i].start }
  claim every later in 0..@segments.size {
    every earlier in 0..later { @segments[earlier].end <= @segments[later].start }
  }
  // It never jumps, even where two passes meet.
  claim @segments[0].from == 0 and @segments[@segments.size - 1].to == 0
  claim every i in 1..@segments.size { @segments[i - 1].to == @segments[i].from }

// Nothing is resampled. Each segment runs from one of the sequence's own corners to the next.
pub fn Waveform.new(sequence: Sequence, mix: Mix) -> Waveform {
  claim result.plays(sequence, mix)

  var segments = List<Segment>()
  for i in 0..sequence.corners.size - 1 {
    (left, right) = (sequence.corners[i], sequence.corners[i + 1])
    segments.push(Segment {
      start: left.time,
      end: right.time,
      from: mix.level(left),
      to: mix.level(right),
    })
  }

  Waveform { segments, pass: sequence.pass, duration: sequence.duration() }
}

pub spec fn Waveform.plays(self, sequence: Sequence, mix: Mix) -> Bool {
  @pass == sequence.pass
    and @duration == sequence.pass * sequence.repeats
    and @segments.size == sequence.corners.size - 1
    and every i, segment in @segments {
      segment.start == sequence.corners[i].time
        and segment.end == sequence.corners[i + 1].time
        and segment.from == mix.level(sequence.corners[i])
        and segment.to == mix.level(sequence.corners[i + 1])
    }
}

// The same pass, played as many whole times as fit in an hour.
pub fn Waveform.prolonged(self) -> Waveform {
  claim result.segments == @segments and result.pass == @pass
  claim (result.duration - @duration) % @pass == 0
  claim @duration <= result.duration <= 60 * 60 * 1_000_000 < result.duration + @pass

  Waveform { ..self, duration: @duration + (longest_time - @duration).round_down(@pass) }
}

// Which segment is playing at a time within the pass. At a corner, it's the one that begins.
pub fn Waveform.index_at(self, offset: Time) -> Size {
  require offset < @pass
  claim result < @segments.size and @segments[result].start <= offset < @segments[result].end

  @segments.partition_point(segment => segment.end <= offset)
}

pub fn Waveform.segment_at(self, time: Time) -> Segment { @segments[@index_at(time % @pass)] }

pub fn Waveform.level_at(self, time: Time) -> Level {
  claim result == @plain_level(time)

  proof level_in_segment(self, time / @pass, @index_at(time % @pass), time % @pass)
  @segment_at(time).level_at(time % @pass)
}

// The level at any time, found the slow way.
pub spec fn Waveform.plain_level(self, time: Int) -> Int {
  opaque

  offset = time % @pass
  ramp = @segments.first_where(segment => offset < segment.end) else return 0
  ramp.from + (ramp.to - ramp.from) * (offset - ramp.start) / (ramp.end - ramp.start)
}

// A window's heat, added up a microsecond at a time. It knows nothing of pieces or their slopes.
pub spec fn Waveform.plain_heat(self, start: Int, length: Int) -> Int {
  if length <= 0 { return 0 }
  end = start + length
  @plain_heat(start, length - 1) + microsecond_heat(@plain_level(end - 1), @plain_level(end))
}

pub proof fn is_playing(waveform: Waveform, index: Size, time: Time) {
  require index < waveform.segments.size
  require waveform.segments[index].start <= time < waveform.segments[index].end
  claim time % waveform.pass == time and waveform.segment_at(time) == waveform.segments[index]
}

pub proof fn level_in_segment(waveform: Waveform, finished: Int, index: Size, offset: Time) {
  require finished >= 0 and index < waveform.segments.size
  require waveform.segments[index].start <= offset <= waveform.segments[index].end
  claim waveform.plain_level(finished * waveform.pass + offset)
    == waveform.segments[index].level_at(offset)

  level_is_between_ends(waveform.segments[index])

  // The end of a pass is the start of the next, and the coil is at rest at both.
  if offset == waveform.pass {
    divides(finished + 1, waveform.pass, 0)
  } else {
    divides(finished, waveform.pass, offset)
  }
}

pub proof fn divides(quotient: Int, divisor: Int, rest: Int) {
  require quotient >= 0 and 0 <= rest < divisor
  claim (quotient * divisor + rest) / divisor == quotient
  claim (quotient * divisor + rest) % divisor == rest
}
