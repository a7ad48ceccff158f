// The limits, each with a meter for how near every coil comes to it.
import ../plot/peak_figure { meter_figure }
import ../plot/wording
import ../rules/limits { Check, Thousandths, shortest_rated_window }
import ../rules/loads { Load }
import ../rules/tilt { Coil }
import ../state/bench
import ../state/scope
import ./number_field { NumberField }

// A meter is full at this many times its limit.
const full_scale = 1.5

pub view LimitsPanel() {
  var wants_each = false

  // Limits that differ are never hidden behind one field.
  live shows_each = @wants_each or not bench.limits.are_shared()

  // Nor do the fields go while they're in use, just because an entry has made them equal.
  task keep_each {
    run while not bench.limits.are_shared()

    @wants_each = true
  }

  <section aria-label="Limits">
    <header>
      <h2>"Amplifier limits"</h2>
      if @shows_each {
        <button
          class="link small"
          on.click={
            bench.share_limits()
            @wants_each = false
          }
        >
          "Use X's for all"
        </button>
      } else {
        <button class="link small" on.click={@wants_each = true}>"Set per coil"</button>
      }
    </header>
    for check in Check.all { <CheckGroup check={check} shows_each={@shows_each}/> }
    <div class="line">
      <h3>"Heating window"</h3>
      <NumberField
        label="Heating window"
        unit="ms"
        number={Thousandths.units(bench.limits.window)}
        least={Thousandths.units(shortest_rated_window)}
        most={3_600_000}
        on.enter={bench.set_window(value.units)}
      />
    </div>
  </section>
}

view CheckGroup(check: Check, shows_each: Bool) {
  <div class="check check-{check.name}">
    <div class="line">
      <h3>{check.label}</h3>
      if not shows_each {
        <LimitField label="{check.label} limit" check={check} coils={Coil.all}/>
      }
    </div>
    for load in bench.findings.loads if load.check == check key load.coil {
      <div class="line">
        <Meter load={load}/>
        if shows_each {
          <LimitField
            label="{check.label} limit of {load.coil.label}"
            check={check}
            coils={[load.coil]}
          />
        }
      </div>
    }
  </div>
}

view LimitField(label: Str, check: Check, coils: List<Coil>) {
  <NumberField
    label={label}
    unit={check.unit}
    number={bench.limits.rating(coils[0]).limit(check)}
    least={0.001}
    most={100_000}
    on.enter={bench.set_limit(coils, check, value)}
  />
}

view Meter(load: Load) {
  <button
    class="plain meter coil-{load.coil.name}"
    class.over={load.is_over}
    data-tip="Show this peak"
    data-tip-side="right"
    on.click={scope.inspect(load.peak.span)}
  >
    <b>{load.coil.label}</b>
    <span class="track" style.--limit="{100.0 / full_scale}%">
      <span
        class="fill"
        style.width="{(100.0 * min(load.ratio / full_scale, 1.0)).round()}%"
      ></span>
    </span>
    <span class="peak">{meter_figure(load, bench.limits)}</span>
    <span class="percent">{wording.percent(load.ratio, load.is_over)}</span>
  </button>
}
