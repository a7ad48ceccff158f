// A field for a number in a range. An entry that's refused is taken out of the field, so that the
// field never rests on a number other than the one in use.
import widgets/toasts
import ../plot/wording
import ../rules/limits { Thousandths }

pub view NumberField(
  label: Str,
  unit: Str,
  number: Thousandths,
  least: Thousandths,
  most: Thousandths,
  step: Thousandths = 0.001,
  on.enter: Thousandths,
) {
  fn enter(text: Str) {
    if Thousandths.read(text.trim()) is some(entered)
        and least <= entered <= most
        and entered.units % step.units == 0 {
      on.enter(entered)
      return
    }

    allowed = "{plain(least)} to {plain(most)}, in steps of {plain(step)}"
    toasts.show("{label} stays at {plain(number)}. It can be {allowed}.", kind: :warning)
  }

  <span class="input number-field">
    <input
      aria-label={label}
      inputmode={if least < 0 { "text" } else { "decimal" }}
      autocomplete="off"
      value={plain(number)}
      on.change={enter(value)}
    />
    <span class="muted">{unit}</span>
  </span>
}

fn plain(number: Thousandths) -> Text {
  wording.brief(F64(number)).replace(",", "").replace("−", "-")
}
