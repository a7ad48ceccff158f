// A small chart above a slider, which shows where on it each coil would go over a limit.
import worker
import ../plot/outline { height, open_path, width }
import ../rules/survey { loads_by_angle }
import ../rules/tilt { Coil, Hinge }
import ../state/bench

pub view SurveyChart(hinge: Hinge) {
  var curves: List<List<F64>> = []
  var is_stale = true

  // The chart doesn't depend on its own slider, so it holds still while that's dragged.
  live other_angles = bench.tilt.with_angle(hinge, 0)

  // The load at the top of the chart.
  live top = 1.1 * max(1.15, @curves.filter_map(curve => curve.max()).max() else 0.0)

  task keep_current {
    restart on bench.sequence, bench.limits, @other_angles

    @is_stale = true
    await sleep(150ms)
    (sequence, tilt, turning, limits) = (bench.sequence, @other_angles, hinge, bench.limits)
    @curves = await worker.run(() => loads_by_angle(sequence, tilt, turning, limits)) else []
    @is_stale = false
  }

  <svg
    viewBox="0 0 {width} {height}"
    preserveAspectRatio="none"
    role="img"
    aria-label="Each coil's load by {hinge.label.lower_ascii()}"
    class.stale={@is_stale}
  >
    <path class="too-much" d="M0,{y(1.0, @top)}H{width}V0H0Z"/>
    for i, curve in @curves key i {
      <path class="load coil-{Coil.all[i].name}" d={line(curve, @top)}/>
    }
    <path
      class="here"
      d="M{width * F64(bench.tilt.angle(hinge) + hinge.reach) / F64(2 * hinge.reach)},0V{height}"
    />
  </svg>
}

fn y(ratio: F64, top: F64) -> F64 { (height * (1.0 - ratio / top)).round_to(2) }

fn line(ratios: [F64], top: F64) -> Text {
  open_path(
    List.filled_by(ratios.size, i => (width * F64(i) / F64(ratios.size - 1), y(ratios[i], top)))
  )
}
