// The plots, with the controls that choose what they show.
import icons { Icon }
import widgets/tabs
import ../plot/channel { Measure }
import ../plot/wording
import ../rules/area_unit { AreaUnit }
import ../state/bench
import ../state/measuring
import ../state/scope
import ./commands { ActionButton }
import ./overview { Overview }
import ./stage { Stage }

const choices: List<Measure?> = [none, :strength, :slew, :heating, :area]

pub view ScopePanel() {
  var measure: Measure? = none

  <section id="scope" class="scope dark" aria-label="Waveforms">
    <div class="bar">
      <tabs.Tabs
        id="measures"
        aria-label="Plots"
        items={choices}
        selected={@measure}
        on.select={@measure = value}
      >
        view label(choice) { {choice?.label() else "All"} }
      </tabs.Tabs>
      <label class="unit">
        "Area unit"
        <select value={measuring.unit} on.change={measuring.set_unit(value)}>
          for unit in AreaUnit.all { <option value={unit.name}>{unit.label}</option> }
        </select>
      </label>
      <div class="tools">
        <ActionButton does={:zoom_out}><Icon name={icons.zoom_out}/></ActionButton>
        <ActionButton does={:zoom_in}><Icon name={icons.zoom_in}/></ActionButton>
        <ActionButton does={:repetition}>"One repetition"</ActionButton>
        <ActionButton does={:whole}>"Whole"</ActionButton>
      </div>
    </div>
    <div class="bar">
      <Overview/>
      <p class="position">{position()}</p>
    </div>
    <tabs.Panel id="measures" class="lanes"><Stage measure={@measure}/></tabs.Panel>
  </section>
}

fn position() -> Text {
  (first, last) = bench.sequence.repetitions_of(scope.shown.span())
  which = if first == last and bench.sequence.steps > 1 {
    step = bench.sequence.step_at(scope.shown.span().from, bench.sequence.duration())
    "repetition {first.with_commas()}, step {step.with_commas()}"
  } else if first == last {
    "repetition {first.with_commas()}"
  } else {
    "repetitions {first.with_commas()}–{last.with_commas()}"
  }

  "{wording.rough_time(scope.shown.length)} of {wording.rough_time(scope.whole.length)}, {which}"
}
