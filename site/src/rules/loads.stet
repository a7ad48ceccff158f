// How near each coil comes to each of its limits.
import ./drive { Drive, Peak }
import ./limits { Check, Limits }
import ./tilt { Coil }

// `ratio` is 1 at the limit.
pub data Load { coil: Coil, check: Check, peak: Peak, ratio: F64, is_over: Bool }

// A coil is held to its own limit, and to no other coil's.
pub spec fn Load.judges(self, driven: Drive, check: Check, limits: Limits) -> Bool {
  @coil == driven.coil
    and @check == check
    and @is_over == driven.is_over(check, limits.entered(driven.coil, check))
}

pub fn load_on(driven: Drive, check: Check, limits: Limits) -> Load {
  claim result.judges(driven, check, limits)

  limit = limits.rating(driven.coil).limit(check)
  peak = driven.peak(check)
  Load {
    coil: driven.coil,
    check,
    peak,
    ratio: peak.value / F64(limit),
    is_over: driven.is_over(check, limit),
  }
}

pub fn loads_on(driven: Drive, limits: Limits) -> List<Load> {
  claim result.size == Check.all.size
  claim every check: Check { result[Int(check)].judges(driven, check, limits) }

  Check.all.map(check => load_on(driven, check, limits))
}
