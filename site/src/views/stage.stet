// The stack of plots, and the time axis under it.
import ../plot/channel { Measure }
import ../plot/wording
import ../rules/tilt { Coil }
import ../state/scope
import ./plot { Plot }

pub view Stage() {
  <div class="stage">
    for measure in Measure.all { <Plot measure={measure} coils={Coil.all}/> }
  </div>
  <div class="time-axis">
    for time in scope.shown.ticks() {
      <span style.--at="{scope.shown.share_of(time) * 100.0}%">{wording.time(time)}</span>
    }
  </div>
}
