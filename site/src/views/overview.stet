// A strip that stands for the whole sequence, on which the part in view can be seen and moved.
import ../plot/channel { Measure }
import ../plot/lane { Lane }
import ../plot/outline { height, width }
import ../rules/tilt { Coil }
import ../state/bench
import ../state/scope

const checked_measures = Measure.all.filter(measure => measure.check is not none)

pub view Overview() {
  var is_held = false

  live lanes = checked_measures.map(
    it => Lane(bench.channels, Coil.all, it, bench.limits, scope.whole, most_columns: 200)
  )

  fn go_to(event: PointerEvent) {
    if @is_held {
      scope.show(scope.shown.centered_on(scope.whole.length * event.x / event.width))
    }
  }

  <div
    class="overview"
    on.pointerdown={
      @is_held = event.button == 0
      go_to(event)
    }
    on.pointermove={go_to(event)}
    on.pointerup={@is_held = false}
    on.pointercancel={@is_held = false}
  >
    <svg
      viewBox="0 0 {width} {height}"
      preserveAspectRatio="none"
      role="img"
      aria-label="The whole sequence"
    >
      for trace in @lanes[0].traces {
        <path class="band coil-{trace.coil.name}" d={trace.outline}/>
      }
      <path
        class="stripes"
        transform="scale(1 0.1)"
        d={@lanes.flat_map(it => it.traces.map(trace => trace.stripes)).join("")}
      />
    </svg>
    <div
      class="thumb"
      style.left="{100.0 * scope.shown.start / scope.whole.length}%"
      style.width="{100.0 * scope.shown.length / scope.whole.length}%"
    ></div>
  </div>
}
