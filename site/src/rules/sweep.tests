import ./sequence { Sequence }
import ./sketches { Sketch, readout_only, sequence_of, trailing_rms, unrolled }
import ./tilt { Coil, Tilt }
import ./waveform { Waveform }

fn hottest(sequence: Sequence, length: Time) -> Stop {
  slide_window(Heat(Waveform(sequence, Tilt {}.mix(:x))), length).hottest
}

fn rms(stop: Stop, length: Int) -> F64 { (F64(stop.heat) / 3.0 / F64(length)).sqrt() / 1e9 }

// A pulse at each end of the repetition, and a stronger one in the middle.
const bookends: List<(Int, Int)> = [
  (0, 0), (30, 10), (70, 10), (100, 0),
  (450, 0), (480, 12), (520, 12), (550, 0),
  (900, 0), (930, -10), (970, -10), (1000, 0),
]

test "the hottest window straddles two repetitions, but only if there are two" {
  twice = hottest(readout_only(bookends, repeats: 2), 200)
  expect twice.start == 900 and rms(twice, 200).is_near(F64(60).sqrt(), 1e-6)
  once = hottest(readout_only(bookends), 200)
  expect once.start == 350 and rms(once, 200).is_near(43.2.sqrt(), 1e-6)
}

test "the hottest window needn't have an edge on any corner" {
  expect hottest(readout_only([(0, 0), (1000, 30), (4000, 0)]), 400).start == 900
}

test "a window can be longer than many repetitions" {
  expect hottest(readout_only(bookends, repeats: 3_600_000), 60_000_200).start == 900
}

test "a ramp that lasts most of an hour keeps its height" {
  for height in [1, 1000] {
    slow = readout_only([(0, 0), (3_599_999_999, height), (3_600_000_000, 0)])
    found = rms(hottest(slow, 3_600_000_000), 3_600_000_000)
    expect (found - F64(height) / F64(3).sqrt()).abs() < 0.001
  }
}

test "the sweep agrees with trying every window of every repetition" (
  sketch: Sketch,
  tilt: Tilt,
  coil: Coil,
  size: u16,
) {
  sequence = sequence_of(sketch)
  length = Int(size) % sequence.duration() + 1
  plain = trailing_rms(unrolled(sequence, tilt.mix(coil)), length)
  sweep = slide_window(Heat(Waveform(sequence, tilt.mix(coil))), length)
  expect (rms(sweep.hottest, length) - (plain.max() else 0.0)).abs() < 1e-4
  for stop in sweep.stops {
    expect (rms(stop, length) - plain[stop.start + length]).abs() < 1e-4
  }
}
