// Slides a window over the whole sequence, and finds where it holds the most heat.
import ./heat { Heat, windows_repeat }
import ./ramp { gain, steady_slide }
import ./sequence { Time }

pub data Stop { start: Time, heat: i128 }

// From each stop to the next, the window's heat only rises or only falls.
pub type Sweep { pub readonly stops: List<Stop>, pub readonly hottest: Stop }
  claim @stops.has(@hottest) and every stop in @stops { stop.heat <= @hottest.heat }

// A window holds the same heat a repetition later, so it need only start in the first. It may end
// in any, which is how those that straddle a seam are found.
pub fn slide_window(heat: Heat, length: Time) -> Sweep {
  require length <= heat.duration
  claim result.hottest.start + length <= heat.duration
  claim result.hottest.heat == heat.window(result.hottest.start, length)

  // No window anywhere in the sequence is hotter.
  claim every start in 0..=heat.duration - length {
    heat.window(start, length) <= result.hottest.heat
  }

  last_start = min(heat.period, heat.duration - length)
  var stop = Stop { start: 0, heat: heat.edge_at(length).so_far - heat.edge_at(0).so_far }
  var stops: List<Stop> = [stop], hottest = stop
  while stop.start < last_start {
    invariant every start in 0..=stop.start { heat.window(start, length) <= hottest.heat }

    stop = next_stop(heat, length, stop, last_start)
    stops.push(stop)
    if stop.heat > hottest.heat { hottest = stop }
  }

  prove every start in 0..=heat.duration - length {
    heat.window(start, length) <= hottest.heat
  } by {
    windows_repeat(heat, start, length)
  }

  Sweep { stops, hottest }
}

// Slides on until an edge of the window meets a corner, or the heat may turn.
fn next_stop(heat: Heat, length: Time, stop: Stop, last_start: Time) -> Stop {
  proved require stop.start < last_start and stop.heat == heat.window(stop.start, length)
  claim stop.start < result.start <= last_start and result.heat == heat.window(result.start, length)
  claim every start in stop.start..=result.start {
    heat.window(start, length) <= max(stop.heat, result.heat)
  }

  (back, front) = (heat.edge_at(stop.start), heat.edge_at(stop.start + length))
  room = min(min(back.room, front.room), last_start - stop.start)
  slide = steady_slide(front.ahead, back.ahead, room)

  // Each edge stays on its ramp, so the window changes by just what those two ramps give it.
  prove every start in stop.start..=stop.start + slide {
    heat.window(start, length) == stop.heat + gain(front.ahead, back.ahead, start - stop.start)
  }

  Stop {
    start: stop.start + slide,
    heat: stop.heat + front.ahead.heat(slide) - back.ahead.heat(slide),
  }
}
