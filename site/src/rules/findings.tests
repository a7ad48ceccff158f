import ./drive { drives_of }
import ./limits { Limit, Rating }
import ./sequence { Corner, Sequence, longest_time }
import ./sketches { Pause, Sketch, checked_values, sequence_of, unrolled }
import ./tilt { Coil, Tilt }

// Limits of about the size that a sketch reaches.
data Allowed { strength: Pause, slew: Pause, heating: Pause }

fn rating_of(allowed: Allowed) -> Rating {
  Rating {
    strength: Limit.units(allowed.strength * 2000),
    slew: Limit.units(allowed.slew * 1_000_000),
    heating: Limit.units(allowed.heating * 1000),
  }
}

fn highest(values: [F64]) -> F64 { values.max() else panic("there's a value") }

test "every figure in the meters and the table is that of a model that visits each microsecond" (
  sketch: Sketch,
  tilt: Tilt,
  allowed: [Allowed; 3],
  size: Pause,
) {
  sequence = sequence_of(sketch)
  ratings = allowed.map(it => rating_of(it))
  limits = Limits { x: ratings[0], y: ratings[1], z: ratings[2], window: size * 5 }
  found = Findings(drives_of(sequence, tilt, limits.window), limits)
  expect found.loads.size == 9
  for i, coil in Coil.all {
    samples = unrolled(sequence, tilt.mix(coil))
    for (check, limit) in [
      (Check.strength, F64(ratings[i].strength)),
      (Check.slew, F64(ratings[i].slew)),
      (Check.heating, F64(ratings[i].heating)),
    ] {
      values = checked_values(samples, check, limits.window)
      load = found.loads[3 * i + Int(check)]
      expect (load.coil, load.check) == (coil, check)
      expect (load.ratio * limit - highest(values)).abs() < 1e-4

      // The model's floats can't settle a tie, so drive.tests has those.
      if (highest(values) - limit).abs() > 1e-4 { expect load.is_over == (highest(values) > limit) }
      for breach in found.breaches.filter(it => it.coil == coil and it.check == check) {
        end = if check == :slew { breach.span.to } else { breach.span.to + 1 }
        expect (breach.peak - highest(values[breach.span.from..end])).abs() < 1e-4
        expect (breach.peak - values[breach.peak_at]).abs() < 1e-4
      }
    }
  }
}

test "nothing overflows with corners, limits and windows from their whole ranges" (
  inner: [Corner; 3],
  tilt: Tilt,
  limits: Limits,
) {
  var corners: List<Corner> = [Corner { time: 0 }]
  for corner in inner.sorted_by(it => it.time) {
    if corners[corners.size - 1].time < corner.time < longest_time { corners.push(corner) }
  }

  period = corners[corners.size - 1].time + 1
  sequence = Sequence.from_corners("", corners + [Corner { time: period }], longest_time / period)
    else panic("the corners are valid")
  for load in Findings(drives_of(sequence, tilt, limits.window), limits).loads {
    expect if load.is_over { load.ratio > 0.99999 } else { 0.0 <= load.ratio < 1.00001 }
  }
}
