// The controls that tilt the imaging plane.
import ../plot/wording
import ../rules/limits { Thousandths }
import ../rules/tilt { Axis, Coil, Hinge, Tilt, whole_share }
import ../state/bench
import ./commands { keep_arrows }
import ./number_field { NumberField }
import ./plane_picture { PlanePicture }
import ./survey_chart { SurveyChart }

table Preset | label: Str | tilt: Tilt {
  axial      | "Axial"    | Tilt {}
  coronal    | "Coronal"  | Tilt { about_x: 90 }
  sagittal   | "Sagittal" | Tilt { about_y: 90 }
}

pub view TiltPanel() {
  <section aria-label="Imaging plane">
    <header>
      <h2>"Imaging plane"</h2>
      <div class="segmented">
        for preset in Preset.all {
          <button
            class="small"
            aria-pressed={bench.tilt == preset.tilt}
            on.click={bench.set_tilt(preset.tilt)}
          >
            {preset.label}
          </button>
        }
      </div>
    </header>
    <div class="geometry">
      <PlanePicture tilt={bench.tilt}/>
      <ul class="mixes" aria-label="What each coil plays">
        for coil in Coil.all {
          <li class="coil-{coil.name}"><b>{coil.label}</b>" " <span>{recipe(coil)}</span></li>
        }
      </ul>
    </div>
    for hinge in Hinge.all { <HingeControl hinge={hinge}/> }
    <p class="key muted">"Each coil's load by angle. Red is over a limit."</p>
  </section>
}

// What a coil plays, as in "0.87 read −0.50 phase". A line may break only between the terms.
fn recipe(coil: Coil) -> Text {
  var terms = List<Text>()
  for axis in Axis.all {
    share = F64(bench.tilt.share(axis, coil)) / F64(whole_share)
    if share.abs() < 0.005 { continue }
    sign = if share > 0.0 and not terms.is_empty() { "+" } else { "" }
    terms.push("{sign}{wording.fixed(share, 2)}\u{a0}{axis.label.lower_ascii()}")
  }

  terms.join(" ")
}

view HingeControl(hinge: Hinge) {
  live angle = bench.tilt.angle(hinge)

  fn turn_to(degrees: Int) { bench.set_tilt(bench.tilt.with_angle(hinge, degrees)) }

  <div class="hinge hinge-{hinge.name}">
    <div>
      <small>{hinge.label}</small>
      <NumberField
        label="{hinge.label} in degrees"
        unit="°"
        number={whole(@angle)}
        least={whole(-hinge.reach)}
        most={whole(hinge.reach)}
        step={1}
        on.enter={turn_to(value.to_int(:down))}
      />
    </div>
    <div class="slider">
      <SurveyChart hinge={hinge}/>
      <input
        type="range"
        aria-label={hinge.label}
        min={-hinge.reach}
        max={hinge.reach}
        value={@angle}
        on.input={turn_to(value)}
        on.keydown={keep_arrows(event)}
      />
    </div>
  </div>
}

fn whole(number: Int) -> Thousandths { Thousandths.units(1000 * number) }
