// The stack of plots, and the time axis under it.
import ../plot/channel { Measure }
import ../plot/wording
import ../rules/sequence { Span }
import ../rules/tilt { Coil }
import ../state/bench
import ../state/measuring
import ../state/pointing
import ../state/scope
import ./plot { Plot }

// With more repetitions than this in view, lines between them would hide the curves.
const most_seams = 24

// With a `measure`, each coil has a lane for it. Without, each measure has a lane for all the
// coils.
pub view Stage(measure: Measure?) {
  <div
    class="stage"
    on.pointerdown={pointing.press(event)}
    on.pointermove={pointing.move(event)}
    on.pointerup={pointing.lift(event)}
    on.pointercancel={pointing.cancel(event)}
    on.pointerleave={scope.hover(none)}
    on.wheel.prevent={pointing.turn_wheel(event)}
  >
    if measure is some(only) {
      for coil in Coil.all { <Plot measure={only} coils={[coil]}/> }
    } else {
      for each_measure in Measure.all { <Plot measure={each_measure} coils={Coil.all}/> }
    }
    <Seams/>
    if scope.marked is some(span) { <Marked span={span}/> }
    for cursor in measuring.placed if scope.shown.has(cursor.time) {
      <div class="cursor" style.left="{scope.shown.share_of(cursor.time) * 100.0}%">
        <b>{cursor.letter.label}</b>
      </div>
    }
    if measuring.read_at is some(time) and scope.shown.has(time) {
      <div class="hairline" style.left="{scope.shown.share_of(time) * 100.0}%">
        <span style.translate="{scope.shown.share_of(time) * -100.0}%">{wording.time(time)}</span>
      </div>
    }
  </div>
  <div class="time-axis">
    for time in scope.shown.ticks() {
      <span style.--at="{scope.shown.share_of(time) * 100.0}%">{wording.time(time)}</span>
    }
  </div>
}

view Seams() {
  period = bench.sequence.period

  if scope.shown.length > F64(most_seams * period) { return }
  for time in scope.shown.multiples_of(period) if 0 < time < bench.sequence.duration() {
    <div class="seam" style.left="{scope.shown.share_of(time) * 100.0}%"></div>
  }
}

view Marked(span: Span) {
  (left, right) = (scope.shown.share_of(span.from), scope.shown.share_of(span.to))

  if right < 0.0 or left > 1.0 { return }

  (from, to) = (max(left, 0.0), min(right, 1.0))

  // The label leans inward, as the hairline's does, so that it isn't cut off at an edge.
  <div class="marked" style.left="{from * 100.0}%" style.right="{(1.0 - to) * 100.0}%">
    <span style.translate="{(from + to) * -50.0}%">{wording.stretch(span)}</span>
  </div>
}
