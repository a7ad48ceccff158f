// A number just as it was written. A float would put some halves, such as 0.5005, on the wrong side
// when they're rounded.
import big { Integer }

pub type Exact { top: Integer, bottom: Integer }

// Takes the same forms as `to_float`.
pub fn read_exact(text: Str) -> Exact? {
  // This also keeps a number such as 1e-999999999 from being written out in full.
  if (try text.to_float()) == 0.0 { return whole(Integer.from_int(0)) }
  lower = text.lower_ascii()
  (digits, exponent) = lower.cut('e')
  (before, after) = digits.cut('.')
  top = try Integer.parse_decimal("{before}{after else ""}")
  power = (try (exponent else "0").to_int()) - (after else "").size
  scale = Integer.from_int(10).pow(power.abs())
  if power < 0 { Exact { top, bottom: scale } } else { whole(top.mul(scale)) }
}

fn whole(number: Integer) -> Exact { Exact { top: number, bottom: Integer.from_int(1) } }

pub fn Exact.times(self, factor: Integer) -> Exact { Exact { ..self, top: @top.mul(factor) } }

// The number that's `done` parts of the way to `end`, out of `parts`.
pub fn Exact.toward(self, end: Exact, done: Int, parts: Int) -> Exact {
  Exact {
    top: @top.mul(end.bottom).mul_int(parts - done).add(end.top.mul(@bottom).mul_int(done)),
    bottom: @bottom.mul(end.bottom).mul_int(parts),
  }
}

pub data Rounded { value: Integer, is_changed: Bool }

// To a whole number, with halves going away from zero.
pub fn Exact.rounded(self) -> Rounded {
  value = @top.div_rounded(@bottom, :half_up) else panic("the bottom is never 0")
  Rounded { value, is_changed: value.mul(@bottom) != @top }
}
