// What the proofs about heat need along the way.
part of heat

// A rounded slope strays from the true line by at most one unit in each microsecond.
proof fn slope_error(rise: Int, run: Int, from: Int, to: Int) {
  require run >= 1 and 0 <= from <= to

  spec error = rise * from / run + (rise / run) * (to - from) - rise * to / run
  claim error.abs() <= to - from

  prove if rise >= 0 {
    0 <= (rise % run) * (to - from) <= run * (to - from)
  } else {
    0 >= (rise % run) * (to - from) >= -run * (to - from)
  }
}

proof fn within_piece(heat: Heat, finished: Int, index: Int, elapsed: Int) {
  require finished >= 0 and 0 <= index < heat.pieces.size

  spec piece = heat.pieces[index]

  require 0 <= elapsed <= piece.end - piece.start

  claim heat.until(finished * heat.pass + piece.start + elapsed)
    == finished * heat.before[heat.pieces.size]
      + heat.before[index]
      + heat_of_line(piece.line.level, piece.line.slope, elapsed)

  spec offset = piece.start + elapsed
  played_so_far(heat, index, offset, heat.pieces.size)
  if offset == heat.pass {
    played_so_far(heat, 0, 0, heat.pieces.size)
    divides(finished + 1, heat.pass, 0)
  } else {
    divides(finished, heat.pass, offset)
  }
}

// Of the first `count` pieces, those before `index` have played in full, and those after it not at
// all.
proof fn played_so_far(heat: Heat, index: Int, offset: Int, count: Int) {
  require 0 <= index < heat.pieces.size and 0 <= count <= heat.pieces.size
  require heat.pieces[index].start <= offset <= heat.pieces[index].end
  claim heat.pieces[..count].sum(piece => played_heat(piece, offset))
    == if count <= index {
      heat.before[count]
    } else {
      heat.before[index] + played_heat(heat.pieces[index], offset)
    }

  if count > 0 { played_so_far(heat, index, offset, count - 1) }
}

pub proof fn heat_only_grows(heat: Heat, from: Int, to: Int) {
  require 0 <= from <= to
  claim heat.until(from) <= heat.until(to)

  if from < to {
    spec (level, next) = heat.levels_from(to - 1)
    heat_only_grows(heat, from, to - 1)
    one_microsecond(heat, to - 1)
    heat_is_in_range(level, next)
  }
}

pub proof fn windows_repeat(heat: Heat, start: Int, length: Int) {
  require start >= 0 and length >= 0
  claim heat.window(start, length) == heat.window(start % heat.pass, length)

  // Both edges move by the same number of passes, whose heat cancels out.
  later_by_passes(heat, start % heat.pass, start / heat.pass)
  later_by_passes(heat, start % heat.pass + length, start / heat.pass)
}

proof fn later_by_passes(heat: Heat, time: Int, count: Int) {
  require time >= 0 and count >= 0
  claim heat.until(time + count * heat.pass)
    == heat.until(time) + count * heat.pieces.sum(whole_heat)
}

// The pieces follow one pass, however many times it's played.
pub proof fn still_follows(heat: Heat, waveform: Waveform, longer: Waveform) {
  require heat.follows(waveform)
  require longer.segments == waveform.segments and longer.pass == waveform.pass
  claim heat.lasting(longer.duration).follows(longer)

  prove every piece in heat.pieces { piece.follows(longer) } by { prove piece.follows(waveform) }
}

// In any window, the pieces' heat and the waveform's own each put a bound on the other.
pub proof fn windows_follow(heat: Heat, waveform: Waveform, start: Int, length: Int, rms: Int) {
  require heat.follows(waveform) and start >= 0 and length >= 0 and rms >= 1
  claim is_bounded(heat.window(start, length), waveform.plain_heat(start, length), length, rms)
  claim is_bounded(waveform.plain_heat(start, length), heat.window(start, length), length, rms)

  if length > 0 {
    spec last = start + length - 1
    spec (ours, plain) = (heat.window(start, length - 1), waveform.plain_heat(start, length - 1))
    spec our_last = heat.window(last, 1)
    spec plain_last = microsecond_heat(waveform.plain_level(last), waveform.plain_level(last + 1))
    windows_follow(heat, waveform, start, length - 1, rms)
    microseconds_follow(heat, waveform, last, rms)
    bounds_add(ours, plain, length - 1, our_last, plain_last, rms)
    bounds_add(plain, ours, length - 1, plain_last, our_last, rms)
  }
}

proof fn microseconds_follow(heat: Heat, waveform: Waveform, time: Int, rms: Int) {
  require heat.follows(waveform) and time >= 0 and rms >= 1

  spec (from, to) = (waveform.plain_level(time), waveform.plain_level(time + 1))
  claim is_bounded(heat.window(time, 1), microsecond_heat(from, to), 1, rms)
  claim is_bounded(microsecond_heat(from, to), heat.window(time, 1), 1, rms)

  spec (finished, offset) = (time / heat.pass, time % heat.pass)
  spec (level, next) = heat.levels_from(time)
  one_microsecond(heat, time)
  prove from == waveform.plain_level(offset) and to == waveform.plain_level(offset + 1) by {
    level_in_segment(waveform, finished, waveform.index_at(offset), offset + 1)
    level_in_segment(waveform, 0, waveform.index_at(offset), offset + 1)
  }

  prove heat.pieces[heat.index_at(time)].follows(waveform)
  near_lines_are_bounded(level, next, from, to, rms)
  near_lines_are_bounded(from, to, level, next, rms)
}

spec fn Heat.index_at(self, time: Int) -> Int {
  require time >= 0
  claim 0 <= result < @pieces.size and @pieces[result].start <= time % @pass < @pieces[result].end

  @pieces.partition_point(piece => piece.end <= time % @pass)
}

// A piece's level at this time, and a microsecond later.
spec fn Heat.levels_from(self, time: Int) -> (Int, Int) {
  require time >= 0

  piece = @pieces[@index_at(time)]
  level = piece.line.level + piece.line.slope * (time % @pass - piece.start)
  (level, level + piece.line.slope)
}

proof fn one_microsecond(heat: Heat, time: Int) {
  require time >= 0

  spec levels = heat.levels_from(time)
  claim heat.window(time, 1) == microsecond_heat(levels.0, levels.1)

  spec index = heat.index_at(time)
  spec piece = heat.pieces[index]
  spec elapsed = time % heat.pass - piece.start
  within_piece(heat, time / heat.pass, index, elapsed)
  within_piece(heat, time / heat.pass, index, elapsed + 1)
  heat_splits(piece.line.level, piece.line.slope, elapsed, 1)
}
