// A number just as it was written. A float would put some halves, such as 0.5005, on the wrong side
// when they're rounded.
import big { Integer }

// The number is `digits` times ten to the `power`.
pub type Written { sign: Int, digits: Text, power: Int }

// Takes the same forms as `to_float`.
pub fn read_written(text: Str) -> Written? {
  number = try text.to_float()

  // This also keeps a number such as 1e-999999999 from being written out in full.
  if number == 0.0 { return Written { sign: 1, digits: "0", power: 0 } }
  lower = text.lower_ascii()
  (digits, exponent) = (lower.strip_prefix("-") else lower.strip_prefix("+") else lower).cut('e')
  (before, after) = digits.cut('.')
  Written {
    sign: if number < 0.0 { -1 } else { 1 },
    digits: "{before}{after else ""}",
    power: (try (exponent else "0").to_int()) - (after else "").size,
  }
}

// The nearest whole thousandths, with halves going away from zero, and whether that's a change.
// It's none if they don't fit in an Int. An Exact rounds to the same, but is slower, and takes only
// 5,000 digits.
pub fn Written.thousandths(self) -> (Int, Bool)? {
  kept = @digits.size + @power + 3
  var size = 0
  for place in 0..kept {
    size = try (try size.checked_mul(10)).checked_add(@digit_at(place))
  }

  if @digit_at(kept) >= 5 { size = try size.checked_add(1) }
  (@sign * size, @digits.bytes[kept.clamp(0, @digits.size)..].any(digit => digit != '0'))
}

// There are zeros on both sides of the digits that are written.
fn Written.digit_at(self, place: Int) -> Int {
  if 0 <= place < @digits.size { Int(@digits[place] - '0') } else { 0 }
}

pub type Exact { top: Integer, bottom: Integer }

pub fn read_exact(text: Str) -> Exact? {
  written = try read_written(text)
  top = (try Integer.parse_decimal(written.digits)).mul_int(written.sign)
  scale = Integer.from_int(10).pow(written.power.abs())
  if written.power < 0 { Exact { top, bottom: scale } } else { whole(top.mul(scale)) }
}

fn whole(number: Integer) -> Exact { Exact { top: number, bottom: Integer.from_int(1) } }

pub fn Exact.times(self, factor: Integer) -> Exact { Exact { ..self, top: @top.mul(factor) } }

// The number that's `done` parts of the way to `end`, out of `parts`.
pub fn Exact.toward(self, end: Exact, done: Int, parts: Int) -> Exact {
  Exact {
    top: @top.mul(end.bottom).mul_int(parts - done).add(end.top.mul(@bottom).mul_int(done)),
    bottom: @bottom.mul(end.bottom).mul_int(parts),
  }
}

pub data Rounded { value: Integer, is_changed: Bool }

// To a whole number, with halves going away from zero.
pub fn Exact.rounded(self) -> Rounded {
  value = @top.div_rounded(@bottom, :half_up) else panic("the bottom is never 0")
  Rounded { value, is_changed: value.mul(@bottom) != @top }
}
