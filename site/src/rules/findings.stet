// All that's found by holding the coils to their limits.
import ./breaches { Breach, find_breaches, reports_all }
import ./drive { Drive }
import ./limits { Check, Limits }
import ./loads { Load, loads_on }

// The meters show the loads, and the table the breaches. The two never disagree.
pub type Findings { pub readonly loads: List<Load>, pub readonly breaches: List<Breach> }
  claim every load in @loads {
    load.is_over == any breach in @breaches { is_about(breach, load) }
  }
  claim every breach in @breaches {
    any load in @loads { is_about(breach, load) }
  }
  claim every breach in @breaches { @breaches[0].trips_at <= breach.trips_at }

spec fn is_about(breach: Breach, load: Load) -> Bool {
  breach.coil == load.coil and breach.check == load.check
}

pub spec fn none_is_over(drives: [Drive], limits: Limits) -> Bool {
  every driven in drives {
    every check: Check {
      not driven.is_over(check, limits.entered(driven.coil, check))
    }
  }
}

pub fn Findings.new(drives: [Drive], limits: Limits) -> Findings {
  require every i, driven in drives { Int(driven.coil) == i }
  claim result.breaches.is_empty() == none_is_over(drives, limits)
  claim every driven in drives { reports_all(result.breaches, driven, limits) }
  claim every breach in result.breaches {
    any driven in drives { breach.is_real(driven, limits) }
  }

  claim every driven in drives {
    every check: Check {
      any load in result.loads { load.judges(driven, check, limits) }
    }
  }

  // Nothing is over any limit before the first breach, which is the one that the verdict names.
  claim every driven in drives {
    every check: Check {
      every time in 0..=driven.waveform.duration {
        if driven.is_over_at(check, limits.entered(driven.coil, check), time) {
          result.breaches.size > 0 and result.breaches[0].trips_at <= time
        }
      }
    }
  }

  var loads = List<Load>()
  for at, driven in drives {
    invariant every load in loads {
      any done in drives { load.judges(done, load.check, limits) }
    }

    invariant every done in drives[..at] {
      every check: Check {
        any load in loads { load.judges(done, check, limits) }
      }
    }

    loads.append(loads_on(driven, limits))
  }

  Findings { loads, breaches: find_breaches(drives, limits) }
}
