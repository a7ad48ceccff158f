// How near each coil comes to each of its limits.
import ./drive { Drive, Peak }
import ./limits { Check, Limits }
import ./tilt { Coil }

// `ratio` is 1 at the limit.
pub data Load { coil: Coil, check: Check, peak: Peak, ratio: F64, is_over: Bool }

pub fn load_on(driven: Drive, check: Check, limits: Limits) -> Load {
  // A coil is held to its own limit, and to no other coil's.
  claim result.coil == driven.coil and result.check == check
  claim result.is_over == driven.is_over(check, limits.rating(result.coil).limit(check))

  limit = limits.rating(driven.coil).limit(check)
  peak = driven.peak(check)
  Load {
    coil: driven.coil,
    check,
    peak,
    ratio: peak.value / F64(limit),
    is_over: driven.is_over(check, limit),
  }
}

pub fn loads_on(driven: Drive, limits: Limits) -> List<Load> {
  Check.all.map(check => load_on(driven, check, limits))
}
