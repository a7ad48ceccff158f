// Reads the number in a cell.
import ../exact { Exact, read_exact, read_written }
import ../sequence { Strength, Time, longest_time }
import ./mistakes { BadLine, quoted }

// The page writes a typeset minus sign, so a figure that's copied from it has one.
fn with_plain_minus(cell: Str) -> Text { cell.replace("−", "-") }

fn number_in<T: Owned>(cell: Str, reading: fn(Str) -> T?) -> T {
  reading(with_plain_minus(cell)) else fail BadLine("{quoted(cell)} isn't a number.")
}

pub fn exact_in(cell: Str) -> Exact { number_in(cell, text => read_exact(text)) }

// `unit` is in microseconds.
pub fn time_in(cell: Str, unit: Int) -> Time {
  time = number_in(cell, text => text.to_float()) * F64(unit)
  whole =
    time.round().to_int(0, longest_time) else fail BadLine("A time has to be from 0 to 1 hour.")
  if not is_whole(time) {
    fail BadLine("A time has to be a whole number of microseconds.")
  }

  whole
}

// This allows for the error in a float such as 0.007 × 1000.
fn is_whole(number: F64) -> Bool { (number - number.round()).abs() < 1e-5 }

pub table microseconds_in(unit: Str) -> Int? {
  "us" or "µs" => 1
  "ms"         => 1000
  "s"          => 1_000_000
  else         => none
}

pub const strength_rule = "A strength has to be within ±1,000 mT/m."

// The strength, and whether rounding changed it.
pub fn strength_in(cell: Str) -> (Strength, Bool) {
  written = number_in(cell, text => read_written(text))
  (value, is_changed) = written.thousandths() else fail BadLine(strength_rule)
  (Strength.of(value) else fail BadLine(strength_rule), is_changed)
}

// Splits a cell as if it were a table's name, which may have a minus sign or a factor before it.
pub fn factor_and_name(cell: Str) -> (Text, Text) {
  text = with_plain_minus(cell)
  if text.cut('*') is (factor, some(name)) { return (factor.trim(), name.trim()) }
  if text.strip_prefix("-") is some(name) { ("-1", name) } else { ("1", text) }
}
