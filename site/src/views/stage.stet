// The stack of plots, and the time axis under it.
import extra/gestures
import ../plot/channel { Measure }
import ../plot/wording
import ../rules/tilt { Coil }
import ../state/scope
import ./plot { Plot }

pub view Stage() {
  var pointers = gestures.Pointers.new()

  fn move(event: PointerEvent) {
    if @pointers.move(event) is some(motion) { scope.follow(motion, event.width) }
  }

  // A sideways swipe on a trackpad pans, and any other turn of the wheel zooms.
  fn turn_wheel(event: PointerEvent) {
    scope.follow(gestures.wheel(event, always_zooms: event.dy.abs() > event.dx.abs()), event.width)
  }

  <div
    class="stage"
    on.pointerdown={if event.button == 0 { @pointers.press(event) }}
    on.pointermove={move(event)}
    on.pointerup={@pointers.lift(event)}
    on.pointercancel={@pointers.cancel(event)}
    on.wheel.prevent={turn_wheel(event)}
  >
    for measure in Measure.all { <Plot measure={measure} coils={Coil.all}/> }
  </div>
  <div class="time-axis">
    for time in scope.shown.ticks() {
      <span style.--at="{scope.shown.share_of(time) * 100.0}%">{wording.time(time)}</span>
    }
  </div>
}
