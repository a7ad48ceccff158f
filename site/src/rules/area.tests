import ./sketches { Sketch, readout_only, sequence_of, unrolled }
import ./tilt { Coil, Tilt }

test "a trapezoid's area is found from any cut, even one on a ramp" {
  pulse = readout_only([(0, 0), (200, 20), (1200, 20), (1400, 0), (2000, 0)], repeats: 3)
  areas = Areas(Waveform(pulse, Tilt {}.mix(:x)))
  expect areas.under(Span { from: 0, to: 1400 }) == 24_000
  expect areas.under(Span { from: 0, to: 100 }) == 500
  expect areas.under(Span { from: 1300, to: 2200 }) == 2_500
  expect areas.under(Span { from: 0, to: 6000 }) == 72_000
}

test "pulses that cancel still cancel exactly after an hour, at any tilt" (tilt: Tilt, coil: Coil) {
  balanced = readout_only([(0, 0), (1, 14), (3, 0), (4, -6), (10, 0)], repeats: 360_000_000)
  expect Areas(Waveform(balanced, tilt.mix(coil))).running(3_600_000_000) == 0
}

test "the strongest pulse may last for the whole hour" {
  pulse = readout_only([(0, 0), (3_599_999_999, 1000), (3_600_000_000, 0)])
  areas = Areas(Waveform(pulse, Tilt {}.mix(:x)))
  expect areas.running(3_599_999_998) == 1_799_999_998_500
  expect areas.running(3_600_000_000) == 1_800_000_000_000
}

test "levels and running areas match a sum over every microsecond" (
  sketch: Sketch,
  tilt: Tilt,
  coil: Coil,
) {
  waveform = Waveform(sequence_of(sketch), tilt.mix(coil))
  areas = Areas(waveform)
  samples = unrolled(sequence_of(sketch), tilt.mix(coil))
  var sum = 0.0
  for time in 1..samples.size {
    sum += (samples[time - 1] + samples[time]) / 2.0
    expect (F64(waveform.level_at(time)) / 1e9 - samples[time]).abs() <= 1e-8
    expect (F64(areas.running(time)) - sum).abs() <= 0.500001
  }
}
