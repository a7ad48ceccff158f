// The part of the sequence that's on screen.
import ../rules/sequence { Span, Time, longest_time }

// The closest zoom shows this many microseconds.
const closest = 10.0

// These are fractions of a microsecond, since at the closest zoom a pixel is far less than one.
pub data Viewport { start: F64, length: F64 }

pub fn showing(span: Span) -> Viewport {
  Viewport { start: F64(span.from), length: F64(span.length()) }
}

// A view that has the span in its middle, and `margin` on each side.
pub fn around(span: Span, margin: F64) -> Viewport {
  Viewport { start: F64(span.from) - margin, length: F64(span.length()) + 2.0 * margin }
}

fn allowed_length(length: F64, duration: Time) -> F64 { min(max(length, closest), F64(duration)) }

// The nearest view that's inside a sequence of this duration.
pub fn Viewport.inside(self, duration: Time) -> Viewport {
  length = allowed_length(@length, duration)
  Viewport { start: @start.clamp(0.0, F64(duration) - length), length }
}

// A place on the screen is a `share` of its width, from 0 at the left to 1 at the right. Zooming
// leaves the same time at that place.
pub fn Viewport.zoomed(self, scale: F64, share: F64, duration: Time) -> Viewport {
  length = allowed_length(@length / scale, duration)
  Viewport { start: @start + (@length - length) * share, length }.inside(duration)
}

pub fn Viewport.panned(self, share: F64) -> Viewport {
  Viewport { ..self, start: @start + @length * share }
}

pub fn Viewport.centered_on(self, time: F64) -> Viewport {
  Viewport { ..self, start: time - @length / 2.0 }
}

pub fn Viewport.can_zoom_in(self) -> Bool { @length > closest }

pub fn Viewport.share_of(self, time: Time) -> F64 { (F64(time) - @start) / @length }

pub fn Viewport.has(self, time: Time) -> Bool { 0.0 <= @share_of(time) <= 1.0 }

pub fn Viewport.time_at(self, share: F64) -> Time {
  whole((@start + @length * share.clamp(0.0, 1.0)).round())
}

// The whole microseconds that cover the view.
pub fn Viewport.span(self) -> Span {
  Span { from: whole(@start.floor()), to: whole((@start + @length - 1e-4).ceil()) }
}

fn whole(time: F64) -> Time { time.to_int_clamped(0, longest_time) }

// The multiples of `step` that are in view.
pub fn Viewport.multiples_of(self, step: Int) -> List<Time> {
  var times = List<Time>()
  for count in @span().from.ceil_div(step)..=@span().to / step {
    if @has(count * step) { times.push(count * step) }
  }

  times
}

// Round times to label, of which there are never more than seven.
pub fn Viewport.ticks(self) -> List<Time> {
  least = max(@length / 6.5, 1.0)
  minute = 60e6
  step = if least <= 10e6 {
    round_step(least)
  } else {
    minute * round_step(max(least / minute, 0.5))
  }

  @multiples_of(whole(step.round()))
}

// The first of 1, 2, 5, 10, 20 and so on, or of their tenths and hundredths, that's at least
// `least`.
pub fn round_step(least: F64) -> F64 {
  decade = F64(10).pow(least.log10().floor())
  decade * ([1.0, 2.0, 5.0].first_where(multiple => multiple * decade >= least) else 10.0)
}
