// A table gives a strength for each step of a sequence.
import big { Integer }
import ./exact { Exact, Rounded }
import ./sequence { Strength }

pub type StepCount = Int where 2 <= it <= 4096

// In mT/m, as they were written.
pub type Values = listed(List<Exact>) | spaced(from: Exact, to: Exact)

// `rounded` is in µT/m. It's left empty until a corner uses the table, since a short text can
// define more values than there's room for.
pub type Table { values: Values, pub readonly steps: StepCount, rounded: List<Rounded> = [] }

pub fn listed(values: [Exact]) -> Table? {
  Table { values: :listed(values), steps: try StepCount.of(values.size) }
}

pub fn spaced(from: Exact, to: Exact, steps: Int) -> Table? {
  Table { values: :spaced(from, to), steps: try StepCount.of(steps) }
}

pub fn Table.is_used(self) -> Bool { not @rounded.is_empty() }

// A strength for each step, and how many of them were changed by rounding.
pub data Multiple { strengths: List<Strength>, rounded: Int }

// Steps count from 1.
pub data TooStrong { step: Int }

// The table's values are rounded first, and then each multiple is.
pub fn Table.times(edit self, factor: Exact) -> Multiple {
  if not @is_used() { @rounded = List.filled_by(@steps, index => @value_at(index)) }

  var multiple = Multiple { strengths: [], rounded: 0 }
  for index, value in @rounded {
    product = factor.times(value.value).rounded()
    strength = strength_of(product.value) else fail TooStrong { step: index + 1 }
    multiple.strengths.push(strength)
    if value.is_changed or product.is_changed { multiple.rounded += 1 }
  }

  multiple
}

fn Table.value_at(self, index: Int) -> Rounded {
  exact = match @values {
    :listed(all) => all[index]
    :spaced(from, to) => from.toward(to, index, @steps - 1)
  }

  exact.times(Integer.from_int(1000)).rounded()
}

fn strength_of(number: Integer) -> Strength? { Strength.of(try number.to_int()) }
