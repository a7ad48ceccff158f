// The heat of a straight ramp, and how a window's heat changes as its edges slide along two ramps.

// A line that starts at `level`, in pT/m, and gains `slope` in each microsecond.
pub data Ramp { level: Int, slope: Int }

// A coil's heat goes by the integral of its strength squared. Everywhere in this program "heat" is
// three times that integral, which makes it a whole number.
pub spec fn heat_of_line(level: Int, slope: Int, length: Int) -> Int {
  opaque

  last = level + slope * length
  length * (level * level + level * last + last * last)
}

// The heat of a window whose RMS strength is `level`.
pub spec fn steady_heat(level: Int, length: Int) -> Int { 3 * level * level * length }

pub fn Ramp.heat(self, length: Int) -> i128 {
  claim result == heat_of_line(@level, @slope, length)

  last = @level + @slope * length
  (i128(@level) * (@level + last) + i128(last) * last) * length
}

// The rest of the ramp, once `elapsed` microseconds have passed.
pub fn Ramp.after(self, elapsed: Int) -> Ramp { Ramp { ..self, level: @level + @slope * elapsed } }

pub proof fn heat_splits(level: Int, slope: Int, first: Int, second: Int) {
  claim heat_of_line(level, slope, first + second)
    == heat_of_line(level, slope, first) + heat_of_line(level + slope * first, slope, second)
}

// What a window gains by sliding, while one ramp enters at its front and another leaves at its
// back.
pub spec fn gain(entering: Ramp, leaving: Ramp, slide: Int) -> Int {
  heat_of_line(entering.level, entering.slope, slide)
    - heat_of_line(leaving.level, leaving.slope, slide)
}

// How far a window can slide, up to `most`, without passing a peak or a trough in its heat.
//
// It warms at the rate entering² - leaving², which is the ramps' difference times their sum. Both
// of those are straight lines, so it can only turn where one of them crosses zero.
pub fn steady_slide(entering: Ramp, leaving: Ramp, most: Int) -> Int {
  require most >= 1
  claim 1 <= result <= most
  claim every far in 0..=result {
    every slide in 0..=far {
      is_between(gain(entering, leaving, slide), 0, gain(entering, leaving, far))
    }
  }

  difference = Ramp { level: entering.level - leaving.level, slope: entering.slope - leaving.slope }
  sum = Ramp { level: entering.level + leaving.level, slope: entering.slope + leaving.slope }
  whole = max(1, min(time_to_zero(difference, most), time_to_zero(sum, most)))
  prove every far in 0..=whole {
    every slide in 0..=far {
      is_between(gain(entering, leaving, slide), 0, gain(entering, leaving, far))
    }
  } by {
    gain_is_steady(entering, leaving, slide, far)
  }

  whole
}

pub spec fn is_between(value: Int, one: Int, other: Int) -> Bool {
  one <= value <= other or other <= value <= one
}

spec fn keeps_sign(level: Int, slope: Int, length: Int) -> Bool {
  (level >= 0 and level + slope * length >= 0) or (level <= 0 and level + slope * length <= 0)
}

// The last whole microsecond before a line crosses zero, or `most` if that comes first.
fn time_to_zero(line: Ramp, most: Int) -> Int {
  require most >= 1
  claim 0 <= result <= most
  claim every length in 0..=result { keeps_sign(line.level, line.slope, length) }

  if line.level > 0 and line.slope < 0 { return min(line.level / -line.slope, most) }
  if line.level < 0 and line.slope > 0 { return min(-line.level / line.slope, most) }
  most
}

// In these lemmas, `d` and `s` are the ramps' difference and sum, and `dd` and `ds` are their
// slopes.
proof fn gain_is_steady(entering: Ramp, leaving: Ramp, slide: Int, whole: Int) {
  require 0 <= slide <= whole
  require whole == 1
    or (keeps_sign(entering.level - leaving.level, entering.slope - leaving.slope, whole)
      and keeps_sign(entering.level + leaving.level, entering.slope + leaving.slope, whole))
  claim is_between(gain(entering, leaving, slide), 0, gain(entering, leaving, whole))

  spec (d, dd) = (entering.level - leaving.level, entering.slope - leaving.slope)
  spec (s, ds) = (entering.level + leaving.level, entering.slope + leaving.slope)
  prove gain(entering, leaving, 0) == 0
  if whole != 1 {
    // What's gained on each stretch is the integral of the difference times the sum.
    gain_as_product(entering, leaving, 0, slide)
    gain_as_product(entering, leaving, slide, whole)

    // A line that has one sign at both ends has it all the way along.
    prove is_between(d + dd * slide, d, d + dd * whole)
      and is_between(s + ds * slide, s, s + ds * whole)
    sign_of_product(slide, d, d + dd * slide, s, s + ds * slide)
    sign_of_product(whole - slide, d + dd * slide, d + dd * whole, s + ds * slide, s + ds * whole)
  }
}

// Six times the integral of the product of two lines, from the values at their ends.
spec fn product_of_lines(length: Int, a_from: Int, a_to: Int, b_from: Int, b_to: Int) -> Int {
  opaque

  length * (2 * a_from * b_from + a_from * b_to + a_to * b_from + 2 * a_to * b_to)
}

proof fn sign_of_product(length: Int, a_from: Int, a_to: Int, b_from: Int, b_to: Int) {
  require length >= 0

  spec product = product_of_lines(length, a_from, a_to, b_from, b_to)
  claim if min(a_from, a_to) >= 0 and min(b_from, b_to) >= 0 { product >= 0 }
  claim if max(a_from, a_to) <= 0 and max(b_from, b_to) <= 0 { product >= 0 }
  claim if min(a_from, a_to) >= 0 and max(b_from, b_to) <= 0 { product <= 0 }
  claim if max(a_from, a_to) <= 0 and min(b_from, b_to) >= 0 { product <= 0 }
}

proof fn gain_as_product(entering: Ramp, leaving: Ramp, from: Int, to: Int) {
  spec (d, dd) = (entering.level - leaving.level, entering.slope - leaving.slope)
  spec (s, ds) = (entering.level + leaving.level, entering.slope + leaving.slope)
  claim 2 * (gain(entering, leaving, to) - gain(entering, leaving, from))
    == product_of_lines(to - from, d + dd * from, d + dd * to, s + ds * from, s + ds * to)
}
