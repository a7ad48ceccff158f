// What the plots are looking at.
import extra/gestures { Motion }
import ../plot/viewport { Viewport, around, showing }
import ../rules/sequence { Span }
import ./bench

// This is none until the person moves the view.
var chosen: Viewport? = none

live duration = bench.sequence.duration()

pub live whole = showing(Span { from: 0, to: @duration })
pub live shown = (@chosen else repetition_at(0)).inside(@duration)

task start_over {
  restart on bench.sequence

  @chosen = none
}

fn repetition_at(time: Int) -> Viewport {
  from = min(time, @duration - 1).round_down(bench.sequence.period)
  showing(Span { from, to: from + bench.sequence.period })
}

pub fn show(wanted: Viewport) { @chosen = wanted }

pub fn show_repetition() { show(repetition_at(@shown.time_at(0.5))) }

pub fn zoom(scale: F64) { show(@shown.zoomed(scale, 0.5, @duration)) }

// Follows a drag, a pinch or the wheel, over plots that are `width` pixels wide.
pub fn follow(motion: Motion, width: F64) {
  show(@shown.panned(-motion.dx / width).zoomed(motion.scale, motion.x / width, @duration))
}

// A peak or a breach that the person has asked to see.
pub var marked: Span? = none

task drop_stale_mark {
  restart on bench.sequence, bench.tilt, bench.limits

  @marked = none
}

pub fn inspect(span: Span) {
  // A peak of strength is one instant, so its view takes in the segment that follows.
  following = bench.channels[0].drive.waveform.segment_at(span.from)
  show(around(span, 1.5 * F64(if span.length() == 0 { following.length() } else { span.length() })))
  @marked = span

  // On a phone, the button that was pressed may be a long way from the plots.
  Window.scroll_into_view("scope")
}

// How far across the plots the pointer is.
var pointer_share: F64? = none

pub live hovered = @pointer_share.map(share => @shown.time_at(share))

pub fn hover(share: F64?) { @pointer_share = share }
