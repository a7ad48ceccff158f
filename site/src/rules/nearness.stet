// Proves that two curves which stay near each other have nearly the same RMS strength.
import ./ramp { steady_heat }

// How far apart the curves may be, in pT/m. It's just under 0.001 mT/m.
pub const most_stray = 999_990

// The heat of a straight line that goes from one level to another in a microsecond.
pub spec fn microsecond_heat(from: Int, to: Int) -> Int {
  opaque

  from * from + from * to + to * to
}

// A bound on one curve's heat, given the other's. Unlike a square root, it can be added up over the
// microseconds of a window. It holds for any `rms`, and is tightest at the other curve's own.
pub spec fn is_bounded(heat: Int, other: Int, length: Int, rms: Int) -> Bool {
  opaque

  rms * heat <= (rms + most_stray) * (other + 3 * rms * most_stray * length)
}

pub proof fn near_lines_are_bounded(from: Int, to: Int, other_from: Int, other_to: Int, rms: Int) {
  require rms >= 1
    and (from - other_from).abs() <= most_stray
    and (to - other_to).abs() <= most_stray
  claim is_bounded(microsecond_heat(from, to), microsecond_heat(other_from, other_to), 1, rms)

  spec (gap_from, gap_to) = (from - other_from, to - other_to)
  spec (a, b) = (most_stray * other_from - rms * gap_from, most_stray * other_to - rms * gap_to)
  spec unused = 3 * most_stray * most_stray - microsecond_heat(gap_from, gap_to)
  spec bound = (rms + most_stray) * (microsecond_heat(other_from, other_to) + 3 * rms * most_stray)

  // What the bound has to spare is the sum of two terms, neither of which can be negative.
  prove (bound - rms * microsecond_heat(from, to)) * most_stray
    == microsecond_heat(a, b) + rms * (rms + most_stray) * unused
  heat_is_in_range(a, b)
  heat_is_in_range(gap_from, gap_to)
  order_scales(0, unused, rms * (rms + most_stray))
}

pub proof fn bounds_add(heat: Int, other: Int, length: Int, more: Int, other_more: Int, rms: Int) {
  require is_bounded(heat, other, length, rms) and is_bounded(more, other_more, 1, rms)
  claim is_bounded(heat + more, other + other_more, length + 1, rms)
}

// The window may be longer than the curves.
pub proof fn bound_limits_rms(heat: Int, other: Int, length: Int, window: Int, rms: Int) {
  require rms >= 1 and length <= window and is_bounded(heat, other, length, rms)
  claim if other <= steady_heat(rms, window) { heat <= steady_heat(rms + most_stray, window) }

  if other <= steady_heat(rms, window) {
    order_scales(
      other + 3 * rms * most_stray * length,
      3 * rms * (rms + most_stray) * window,
      rms + most_stray,
    )
  }
}

pub proof fn stronger_is_hotter(weak: Int, strong: Int, length: Int) {
  require 0 <= weak <= strong and length >= 0
  claim steady_heat(weak, length) <= steady_heat(strong, length)
}

pub proof fn heat_is_in_range(from: Int, to: Int) {
  claim microsecond_heat(from, to) >= 0
  claim if from.abs() <= most_stray and to.abs() <= most_stray {
    microsecond_heat(from, to) <= 3 * most_stray * most_stray
  }
}

proof fn order_scales(low: Int, high: Int, factor: Int) {
  require low <= high and factor >= 0
  claim low * factor <= high * factor
}
