// One lane of the scope, with its title and its scale.
import ../plot/channel { Measure }
import ../plot/lane { Lane }
import ../plot/outline { columns_of, height, width }
import ../plot/wording
import ../rules/sequence { Span }
import ../rules/tilt { Coil }
import ../state/bench
import ../state/measuring
import ../state/scope

pub view Plot(measure: Measure, coils: List<Coil>) {
  live drawn = Lane(bench.channels, coils, measure, bench.limits, scope.shown)
  live unit = measure.shown_unit(measuring.unit)
  live ticks = @drawn.ticks(@unit.factor)

  // Each figure has room for the longest on the scale, so the pointer never makes the caption wrap.
  live longest = wording.fixed(
    min(@drawn.frame.scale.low, -@drawn.frame.scale.high) * @unit.factor,
    @unit.places,
  )
  live title = if coils is [coil] {
    "{coil.label} {measure.label().lower_ascii()}"
  } else {
    measure.label()
  }

  <figure class="plot plot-{measure.name}">
    <figcaption>
      <b>{@title}</b>
      <span class="muted">{@unit.label} <span class="wide-only">{reckoning(@drawn)}</span></span>
      <span class="readouts">
        for coil in coils {
          <span class="readout coil-{coil.name}" data-longest={@longest}>
            <b>{coil.label}</b> " {readout(@drawn, coil)}"
          </span>
        }
      </span>
    </figcaption>
    <div class="paper">
      for i, tick in @ticks key i {
        <span class="tick" style.top="{tick.y}%">{wording.compact(tick.value)}</span>
      }
      <svg
        viewBox="0 0 {width} {height}"
        preserveAspectRatio="none"
        role="img"
        aria-label="{@title} over time"
      >
        for i, tick in @ticks key i {
          <path class="grid" d="M0,{tick.y}H{width}"/>
        }
        for time in scope.shown.ticks() {
          <path class="grid" d="M{@drawn.frame.x(time)},0V{height}"/>
        }
        for trace in @drawn.traces {
          <path class="stripes coil-{trace.coil.name}" d={trace.stripes}/>
        }
        <LimitLines drawn={@drawn}/>
        if measure == :strength and measuring.selected is some(span) {
          <Shading drawn={@drawn} span={span}/>
        }
        for trace in @drawn.traces {
          <path class="trace coil-{trace.coil.name}" d={trace.outline}/>
        }
      </svg>
    </div>
  </figure>
}

fn reckoning(drawn: Lane) -> Text {
  match drawn.measure {
    :strength | :slew => ""
    :heating => " over the last {wording.time(bench.limits.window)}"
    :area => " since repetition {drawn.area_origin.repetition.with_commas()} began"
  }
}

fn readout(drawn: Lane, coil: Coil) -> Text {
  time = measuring.read_at else return ""
  drawn.figure_at(bench.channels[Int(coil)], time, measuring.unit)
}

// A limit is in its coil's color, unless all the coils in the lane have the same one.
view LimitLines(drawn: Lane) {
  for trace in drawn.traces {
    limit = trace.limit else continue
    <path
      class="limit coil-{trace.coil.name}"
      class.shared={drawn.traces.all(other => other.limit == limit)}
      d="M0,{drawn.frame.y(limit)}H{width}M0,{drawn.frame.y(-limit)}H{width}"
    />
  }
}

// Fills in the area that's being measured.
view Shading(drawn: Lane, span: Span) {
  (from, to) = (max(span.from, scope.shown.span().from), min(span.to, scope.shown.span().to))

  if from >= to { return }
  for trace in drawn.traces {
    columns = columns_of(bench.channels[Int(trace.coil)], :strength, Span { from, to })
    <path class="shade coil-{trace.coil.name}" d={drawn.frame.shade(columns)}/>
  }
}
