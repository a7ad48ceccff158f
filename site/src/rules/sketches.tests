// Small sequences for generated tests, and a slow, plain model of them that shares no code with the
// rules that it checks.
import ./limits { Check }
import ./sequence { Corner, Sequence }
import ./tilt { Mix }

pub type Pause = Int where 1 <= it <= 30
pub type Height = Int where -50 <= it <= 50
pub type Repeats = Int where 1 <= it <= 4

// The next corner comes after `pause` microseconds. Its heights are in mT/m.
pub data Stroke { pause: Pause, readout: Height, phase: Height, slice: Height }
pub data Sketch { strokes: List<Stroke>, last_pause: Pause, repeats: Repeats }

pub fn sequence_of(sketch: Sketch) -> Sequence {
  var corners: List<Corner> = [Corner { time: 0 }], time = 0
  for stroke in sketch.strokes {
    time += stroke.pause
    corners.push(Corner {
      time,
      readout: stroke.readout * 1000,
      phase: stroke.phase * 1000,
      slice: stroke.slice * 1000,
    })
  }

  corners.push(Corner { time: time + sketch.last_pause })
  Sequence.from_corners("Sketch", corners, sketch.repeats) else panic("a sketch is valid")
}

// In each step, the sketch's read and phase heights are scaled by these many tenths.
pub type Tenths = Int where -10 <= it <= 10
pub data Scales { readout: Tenths, phase: Tenths }
pub type FewSteps = Int where 2 <= it <= 6
pub data SteppedSketch { sketch: Sketch, scales: [Scales; 6], count: FewSteps }

pub fn steps_of(stepped: SteppedSketch) -> List<List<Corner>> {
  corners = sequence_of(stepped.sketch).corners
  stepped.scales[..stepped.count].map(scales => corners.map(corner => Corner {
    ..corner,
    readout: corner.readout * scales.readout / 10,
    phase: corner.phase * scales.phase / 10,
  }))
}

pub fn in_steps(stepped: SteppedSketch) -> Sequence {
  Sequence.from_steps("Sketch", steps_of(stepped), stepped.sketch.repeats)
    else panic("a sketch is valid")
}

// The same steps as one long repetition, as a person would write them out.
pub fn by_hand(stepped: SteppedSketch) -> Sequence {
  var corners: List<Corner> = [Corner { time: 0 }]
  for step in steps_of(stepped) {
    for i in 1..step.size {
      time = corners[corners.size - 1].time + step[i].time - step[i - 1].time
      corners.push(Corner { ..step[i], time })
    }
  }

  Sequence.from_corners("Sketch", corners, stepped.sketch.repeats) else panic("a sketch is valid")
}

// Six steps of one pulse on the phase axis.
pub const six_steps = "period 2 ms\ntable pe -20 to 30 in 6\n200 0 pe 0\n700 0 pe 0\n900 0 0 0"

// A sequence on the read axis alone, from pairs of microseconds and mT/m.
pub fn readout_only(points: [(Int, Int)], repeats: Int = 1) -> Sequence {
  corners = points.map(((time, height)) => Corner { time, readout: height * 1000 })
  Sequence.from_corners("Read", corners, repeats) else panic("the test's corners are valid")
}

// Ramps of these lengths, from 0 to `height`, to its negative and so on, and back to 0. Each has a
// mean square of height² / 3, so a window three times as long as them all has an RMS of height / 3.
pub fn zigzag(lengths: [Int], height: Int) -> Sequence {
  var points: List<(Int, Int)> = [(0, 0)]
  for i, length in lengths {
    sign = if i == lengths.size - 1 { 0 } else if i % 2 == 0 { 1 } else { -1 }
    points.push((points[i].0 + length, sign * height))
  }

  readout_only(points)
}

// The strength in mT/m at every microsecond of every repetition, and at the very end.
pub fn unrolled(sequence: Sequence, mix: Mix) -> List<F64> {
  heights = sequence.corners.map(
    c => F64(c.readout * mix.readout + c.phase * mix.phase + c.slice * mix.slice) / 1e9
  )
  var samples = List<F64>()
  for _ in 0..sequence.repeats {
    for i in 1..heights.size {
      length = sequence.corners[i].time - sequence.corners[i - 1].time
      for elapsed in 0..length {
        samples.push(heights[i - 1] + (heights[i] - heights[i - 1]) * F64(elapsed) / F64(length))
      }
    }
  }

  samples + [0.0]
}

// The slew rate in T/m/s during each microsecond, without its sign.
pub fn slew_rates(samples: [F64]) -> List<F64> {
  List.filled_by(samples.size - 1, at => (samples[at + 1] - samples[at]).abs() * 1000.0)
}

// The RMS strength of the window that ends at each microsecond, by Simpson's rule, which is exact
// for the square of a line.
pub fn trailing_rms(samples: [F64], window: Int) -> List<F64> {
  var sums: List<F64> = [0.0]
  for i in 1..samples.size {
    (a, b) = (samples[i - 1], samples[i])
    sums.push(sums[i - 1] + (a * a + (a + b) * (a + b) + b * b) / 6.0)
  }

  List.filled_by(sums.size, end => ((sums[end] - sums[max(end - window, 0)]) / F64(window)).sqrt())
}

// What a check holds to its limit at each microsecond, in the check's own unit.
pub fn checked_values(samples: [F64], check: Check, window: Int) -> List<F64> {
  match check {
    :strength => samples.map(it => it.abs())
    :slew => slew_rates(samples)
    :heating => trailing_rms(samples, window)
  }
}
