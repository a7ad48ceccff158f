// What the plots are looking at.
import extra/gestures { Motion }
import ../plot/viewport { Viewport, showing }
import ../rules/sequence { Span }
import ./bench

// This is none until the person moves the view.
var chosen: Viewport? = none

live duration = bench.sequence.duration()

pub live whole = showing(Span { from: 0, to: @duration })
pub live shown = (@chosen else repetition_at(0)).inside(@duration)

task start_over {
  restart on bench.sequence

  @chosen = none
}

fn repetition_at(time: Int) -> Viewport {
  from = min(time, @duration - 1).round_down(bench.sequence.period)
  showing(Span { from, to: from + bench.sequence.period })
}

pub fn show(wanted: Viewport) { @chosen = wanted }

pub fn show_repetition() { show(repetition_at(@shown.time_at(0.5))) }

pub fn zoom(scale: F64) { show(@shown.zoomed(scale, 0.5, @duration)) }

// Follows a drag, a pinch or the wheel, over plots that are `width` pixels wide.
pub fn follow(motion: Motion, width: F64) {
  show(@shown.panned(-motion.dx / width).zoomed(motion.scale, motion.x / width, @duration))
}
