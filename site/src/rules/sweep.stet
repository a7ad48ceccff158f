// Slides a window over the whole sequence, and finds where it holds the most heat.
import ./heat { Heat, heat_only_grows, windows_repeat }
import ./ramp { gain, steady_slide }
import ./sequence { Time }

pub data Stop { start: Time, heat: i128 }

// From each stop to the next, the window's heat only rises or only falls.
pub type Sweep { pub readonly stops: List<Stop>, pub readonly hottest: Stop }
  claim @stops.has(@hottest) and every stop in @stops { stop.heat <= @hottest.heat }

// Each stop has its window's heat, and no hotter window lies between two of them.
pub spec fn are_stops(stops: [Stop], heat: Heat, length: Time) -> Bool {
  stops.size >= 1
    and stops[0].start == 0
    and (every stop in stops {
      stop.heat == heat.window(stop.start, length) and stop.start + length <= heat.duration
    })
    and every i in 1..stops.size {
      has_no_peak(heat, length, stops[i - 1].start, stops[i].start)
        and stops[i - 1].start < stops[i].start
    }
}

pub spec fn has_no_peak(heat: Heat, length: Time, from: Time, to: Time) -> Bool {
  opaque

  every far in from..=to {
    every start in from..=far {
      heat.window(start, length) <= max(heat.window(from, length), heat.window(far, length))
    }
  }
}

// The hottest stop is a window of the sequence, and no window anywhere in it is hotter.
pub spec fn Sweep.is_finished(self, heat: Heat, length: Time) -> Bool {
  @hottest.start + length <= heat.duration
    and @hottest.heat == heat.window(@hottest.start, length)
    and are_stops(@stops, heat, length)
    and every start in 0..=heat.duration - length { heat.window(start, length) <= @hottest.heat }
}

// A window holds the same heat a pass later, so it need only start in the first. It may end
// in any, which is how those that straddle a seam are found.
pub fn slide_window(heat: Heat, length: Time) -> Sweep {
  require length <= heat.duration
  claim result.is_finished(heat, length)

  first = Stop { start: 0, heat: heat.edge_at(length).so_far - heat.edge_at(0).so_far }
  Sweep { stops: [first], hottest: first }.resumed(heat, length)
}

// Slides on from the last stop, as far as there's anything new to find.
pub fn Sweep.resumed(self, heat: Heat, length: Time) -> Sweep {
  proved require are_stops(@stops, heat, length)
  claim result.is_finished(heat, length)

  last_start = min(heat.pass, heat.duration - length)
  var stops = @stops, stop = @stops[@stops.size - 1], hottest = @hottest
  proof within_up_to(stops, heat, length, stops.size - 1, hottest.heat)
  while stop.start < last_start {
    invariant every start in 0..=stop.start { heat.window(start, length) <= hottest.heat }
    invariant are_stops(stops, heat, length) and stops[stops.size - 1] == stop

    stop = next_stop(heat, length, stop, last_start)
    stops.push(stop)
    if stop.heat > hottest.heat { hottest = stop }
  }

  prove every start in 0..=heat.duration - length {
    heat.window(start, length) <= hottest.heat
  } by {
    windows_repeat(heat, start, length)
  }

  Sweep { stops, hottest }
}

// Slides on until an edge of the window meets a corner, or the heat may turn.
fn next_stop(heat: Heat, length: Time, stop: Stop, last_start: Time) -> Stop {
  proved require stop.start < last_start and stop.heat == heat.window(stop.start, length)
  claim stop.start < result.start <= last_start and result.heat == heat.window(result.start, length)
  claim has_no_peak(heat, length, stop.start, result.start)
  claim every start in stop.start..=result.start {
    heat.window(start, length) <= max(stop.heat, result.heat)
  }

  (back, front) = (heat.edge_at(stop.start), heat.edge_at(stop.start + length))
  room = min(min(back.room, front.room), last_start - stop.start)
  slide = steady_slide(front.ahead, back.ahead, room)

  // Each edge stays on its ramp, so the window changes by just what those two ramps give it.
  prove every start in stop.start..=stop.start + slide {
    heat.window(start, length) == stop.heat + gain(front.ahead, back.ahead, start - stop.start)
  }

  Stop {
    start: stop.start + slide,
    heat: stop.heat + front.ahead.heat(slide) - back.ahead.heat(slide),
  }
}

// Playing on for longer changes none of the windows that have been tried.
pub proof fn stops_still_hold(stops: [Stop], heat: Heat, longer: Heat, length: Time) {
  require are_stops(stops, heat, length) and heat.duration <= longer.duration
  require every time: Int { longer.until(time) == heat.until(time) }
  claim are_stops(stops, longer, length)

  prove every i in 1..stops.size {
    has_no_peak(longer, length, stops[i - 1].start, stops[i].start)
  } by {
    prove has_no_peak(heat, length, stops[i - 1].start, stops[i].start)
  }
}

// If the first stops are within some heat, so is every window up to the last of them.
pub proof fn within_up_to(stops: [Stop], heat: Heat, length: Time, last: Size, most: Int) {
  require are_stops(stops, heat, length) and last < stops.size
  require every i in 0..=last { stops[i].heat <= most }
  claim every start in 0..=stops[last].start { heat.window(start, length) <= most }

  if last > 0 {
    within_up_to(stops, heat, length, last - 1, most)
    prove has_no_peak(heat, length, stops[last - 1].start, stops[last].start)
  }
}

// The first moment at which the window that ends there holds more than `most`. Until `length`, that
// window is still filling.
pub fn Sweep.first_over(self, heat: Heat, length: Time, most: i128) -> Time? {
  proved require are_stops(@stops, heat, length) and most >= 0
  claim (result is not none) == (@hottest.heat > most)
  claim if result is some(end) {
    end <= heat.duration
      and heat.trailing(end, length) > most
      and every time in 0..end { heat.trailing(time, length) <= most }
  }

  first_hot = try @stops.find_where(stop => stop.heat > most)

  // The heat only rises on the way to that stop, so halving finds the moment that it goes over.
  var cool = if first_hot == 0 { 0 } else { @stops[first_hot - 1].start + length }
  var hot = @stops[first_hot].start + length
  spec (earliest, latest) = (cool, hot)
  while hot - cool > 1 {
    invariant earliest <= cool < hot <= latest
    invariant heat.trailing(cool, length) <= most < heat.trailing(hot, length)

    middle = (cool + hot) / 2
    if heat.ending_at(middle, length) > most { hot = middle } else { cool = middle }
  }

  prove every time in 0..hot { heat.trailing(time, length) <= most } by {
    if time < length { heat_only_grows(heat, time, min(cool, length)) }
    if first_hot > 0 {
      within_up_to(@stops, heat, length, first_hot - 1, most)
      prove has_no_peak(heat, length, @stops[first_hot - 1].start, @stops[first_hot].start)
      prove heat.window(cool - length, length) <= most
      prove if time >= length { heat.window(time - length, length) <= most }
    }
  }

  hot
}
