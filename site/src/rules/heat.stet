// A coil's heat over a sliding window, and the hottest window in the whole sequence.
import ./nearness {
  bounds_add, heat_is_in_range, is_bounded, microsecond_heat, most_stray, near_lines_are_bounded,
}
import ./ramp { Ramp, heat_of_line, heat_splits }
import ./sequence { Span, Time }
import ./waveform { Segment, Waveform, divides, level_in_segment }

part lemmas/heat

// A slope is rounded to a whole pT/m per µs, so that heat is exact from there on. A slower ramp is
// cut into pieces of just under a second, which keeps it within 0.001 mT/m of the true line.
const longest_piece = most_stray

// Rounding makes a piece weaker than its ramp, or else stronger by less than this many pT/m.
pub const heat_allowance = 2

data Piece { start: Time, end: Time, line: Ramp } where start < end

// `before` has the heat from the start of a pass to the start of each piece, and to its end.
pub type Heat {
  pieces: List<Piece>,
  before: List<i128>,
  pub readonly pass: Time,
  pub readonly duration: Time,
}
  claim fill(@pieces, @pass) and 1 <= @pass <= @duration
  claim @before.size == @pieces.size + 1
  claim every i, heat in @before { heat == @pieces[..i].sum(whole_heat) }

spec fn fill(pieces: [Piece], until: Int) -> Bool {
  (if pieces.is_empty() {
    until == 0
  } else {
    pieces[0].start == 0 and pieces[pieces.size - 1].end == until
  })
    and (every i in 1..pieces.size { pieces[i - 1].end == pieces[i].start })
    and every later in 0..pieces.size {
      every earlier in 0..later { pieces[earlier].end <= pieces[later].start }
    }
}

spec fn whole_heat(piece: Piece) -> Int {
  heat_of_line(piece.line.level, piece.line.slope, piece.end - piece.start)
}

// The heat of as much of a piece as has played by `offset`.
spec fn played_heat(piece: Piece, offset: Int) -> Int {
  if offset < piece.start { return 0 }
  heat_of_line(piece.line.level, piece.line.slope, min(offset, piece.end) - piece.start)
}

// All the heat so far: that of each finished pass, and what has played of the present one.
pub spec fn Heat.until(self, time: Int) -> Int {
  opaque

  (time / @pass) * @pieces.sum(whole_heat) + @pieces.sum(piece => played_heat(piece, time % @pass))
}

// At every microsecond, the pieces are within 0.001 mT/m of the waveform.
pub spec fn Heat.follows(self, waveform: Waveform) -> Bool {
  @pass == waveform.pass
    and @duration == waveform.duration
    and every piece in @pieces { piece.follows(waveform) }
}

spec fn Piece.follows(self, waveform: Waveform) -> Bool {
  opaque

  every time in @start..=@end {
    (@line.level + @line.slope * (time - @start) - waveform.plain_level(time)).abs() <= most_stray
  }
}

pub fn Heat.new(waveform: Waveform) -> Heat {
  claim result.follows(waveform)

  pieces = pieces_of(waveform)
  var before: List<i128> = [0]
  for i, piece in pieces {
    before.push(before[i] + piece.line.heat(piece.end - piece.start))
  }

  Heat { pieces, before, pass: waveform.pass, duration: waveform.duration }
}

// The same pieces, played for this long.
pub fn Heat.lasting(self, duration: Time) -> Heat {
  require duration >= @pass
  claim result.duration == duration and result.pass == @pass
  claim every time: Int { result.until(time) == @until(time) }

  Heat { ..self, duration }
}

fn pieces_of(waveform: Waveform) -> List<Piece> {
  claim fill(result, waveform.pass)
  claim every piece in result { piece.follows(waveform) }

  var pieces = List<Piece>(), start: Time = 0
  while start < waveform.pass {
    index = waveform.index_at(start)
    piece = piece_from(waveform.segments[index], start)
    prove every time in start..=piece.end {
      waveform.plain_level(time) == waveform.segments[index].level_at(time)
    } by {
      level_in_segment(waveform, 0, index, time)
    }

    pieces.push(piece)
    start = piece.end
  }

  pieces
}

fn piece_from(segment: Segment, start: Time) -> Piece {
  require segment.start <= start < segment.end
  claim result.start == start and result.end <= segment.end

  // The piece is never more than 0.001 mT/m from the waveform.
  claim every time in start..=result.end {
    (result.line.level + result.line.slope * (time - start) - segment.level_at(time)).abs()
      <= most_stray
  }

  // The slope is rounded toward zero, and the piece pivots where the ramp is weakest. So rounding
  // makes it cooler, and doesn't push a coil that just reaches its limit over it.
  end = min(segment.end, start + longest_piece)
  slope = (segment.to - segment.from) / segment.length()
  pivot = weakest_time(segment).clamp(start, end)
  line = Ramp { level: segment.level_at(pivot) - slope * (pivot - start), slope }
  prove every time in start..=end {
    (line.level + slope * (time - start) - segment.level_at(time)).abs() <= (time - pivot).abs()
  } by {
    slope_error(
      segment.to - segment.from,
      segment.length(),
      min(pivot, time) - segment.start,
      max(pivot, time) - segment.start,
    )
  }

  Piece { start, end, line }
}

// The end of a ramp that's nearer to zero, or the last microsecond before it crosses zero.
fn weakest_time(segment: Segment) -> Time {
  if segment.from == segment.to { return segment.start }
  to_zero = i128(segment.length()) * segment.from / (segment.from - segment.to)
  segment.start + Int(to_zero.clamp(0, segment.length()))
}

// What one edge of a window sees: the heat `so_far`, and a ramp that goes on for `room`
// microseconds.
pub data Edge { so_far: i128, ahead: Ramp, room: Int }

pub fn Heat.edge_at(self, time: Time) -> Edge {
  claim result.so_far == @until(time) and result.room >= 1
  claim every slide in 0..=result.room {
    @until(time + slide)
      == @until(time) + heat_of_line(result.ahead.level, result.ahead.slope, slide)
  }

  (finished, offset) = (time / @pass, time % @pass)
  index = @pieces.partition_point(piece => piece.end <= offset)
  piece = @pieces[index]
  elapsed = offset - piece.start
  ahead = piece.line.after(elapsed)
  proof within_piece(self, finished, index, elapsed)
  prove every slide in 0..=piece.end - offset {
    @until(time + slide) == @until(time) + heat_of_line(ahead.level, ahead.slope, slide)
  } by {
    within_piece(self, finished, index, elapsed + slide)
    heat_splits(piece.line.level, piece.line.slope, elapsed, slide)
  }

  so_far = @before[@pieces.size] * finished + @before[index] + piece.line.heat(elapsed)
  Edge { so_far, ahead, room: piece.end - offset }
}

// The heat in a window of this length.
pub spec fn Heat.window(self, start: Int, length: Int) -> Int {
  @until(start + length) - @until(start)
}

// The heat in the window that ends at this time. The coil was at rest before the sequence began.
pub spec fn Heat.trailing(self, end: Int, length: Int) -> Int {
  if end < length { @window(0, end) } else { @window(end - length, length) }
}

pub fn Heat.ending_at(self, end: Time, length: Time) -> i128 {
  claim result == @trailing(end, length)

  @edge_at(end).so_far - @edge_at(max(end - length, 0)).so_far
}
