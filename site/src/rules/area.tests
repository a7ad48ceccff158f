import ./sketches { Sketch, readout_only, sequence_of, unrolled }
import ./tilt { Coil, Tilt }

test "a trapezoid's area is found from any cut, even one on a ramp" {
  pulse = readout_only([(0, 0), (200, 20), (1200, 20), (1400, 0), (2000, 0)], repeats: 3)
  areas = Areas(Waveform(pulse, Tilt {}.mix(:x)))
  expect areas.under(Span { from: 0, to: 1400 }, :millitesla_ms) == 24_000
  expect areas.under(Span { from: 0, to: 100 }, :millitesla_ms) == 500
  expect areas.under(Span { from: 1300, to: 2200 }, :millitesla_ms) == 2_500
  expect areas.under(Span { from: 0, to: 6000 }, :millitesla_ms) == 72_000
}

test "pulses that cancel still cancel exactly after an hour, at any tilt" (
  tilt: Tilt,
  coil: Coil,
  unit: AreaUnit,
) {
  balanced = readout_only([(0, 0), (1, 14), (3, 0), (4, -6), (10, 0)], repeats: 360_000_000)
  expect Areas(Waveform(balanced, tilt.mix(coil))).running(3_600_000_000, unit) == 0
}

test "the strongest pulse may last for the whole hour" {
  pulse = readout_only([(0, 0), (3_599_999_999, 1000), (3_600_000_000, 0)])
  areas = Areas(Waveform(pulse, Tilt {}.mix(:x)))
  expect areas.running(3_599_999_998, :millitesla_ms) == 1_799_999_998_500
  expect areas.running(3_600_000_000, :millitesla_ms) == 1_800_000_000_000
  expect areas.running(3_600_000_000, :cycles) == 7_663_946_040_000
}

test "cycles per metre are rounded from the corners, and not from the figure in mT/m·ms" {
  // The area up to 3 µs is 0.00045 mT/m·ms, or 0.019 cycles/m.
  sign = each(1, -1)
  pulse = readout_only([(0, 0), (200, sign * 20), (400, 0)])
  areas = Areas(Waveform(pulse, Tilt {}.mix(:x)))
  expect AreaUnit.all.map(unit => areas.running(3, unit)) == [0, sign * 2]
}

test "levels and running areas match a sum over every microsecond" (
  sketch: Sketch,
  tilt: Tilt,
  coil: Coil,
) {
  waveform = Waveform(sequence_of(sketch), tilt.mix(coil))
  areas = Areas(waveform)
  samples = unrolled(sequence_of(sketch), tilt.mix(coil))
  var sum = 0.0
  for time in 1..samples.size {
    sum += (samples[time - 1] + samples[time]) / 2.0
    expect (F64(waveform.level_at(time)) / 1e9 - samples[time]).abs() <= 1e-8
    expect (F64(areas.running(time, :millitesla_ms)) - sum).abs() <= 0.500001
    expect (F64(areas.running(time, :cycles)) - sum / 1000.0 * 42.577478 * 100.0).abs() <= 0.500001
  }
}
