// Made-up sequences, each of which shows a different way to trip an amplifier.
import ./notation
import ./notation/writing { write }
import ./sequence { Corner, Sequence }
import ./tilt { Axis }

pub table Sample | title: Str          | story: Str {
  echo_planar    | "Echo-planar train" | "Phase blips land on the read ramps. Turn the plane, and one coil has to make both."
  diffusion      | "Diffusion lobes"   | "All three axes pulse at once, so a tilt can pile them onto one coil."
  hot_seam       | "Hot seam"          | "Each spoiler runs into the next repetition's first lobe, which no one repetition shows."
  spiral         | "Spiral readout"    | "Read and phase take turns, so turning the plane hardly changes the load."
  staircase      | "Staircase soak"    | "Slow steps on each axis in turn. One of them has ramps of only 60 µs."
  gradient_echo  | "Gradient echo"     | "A table steps the phase encoding. Turn the plane by −30°, and only the last few steps trip."
  trapezoid      | "One trapezoid"     | "20 mT/m for 1 ms, with ramps of 200 µs. Its area is 24 mT/m·ms before any tilt."
}

pub fn Sample.sequence(self) -> Sequence {
  (corners, repeats) = match self {
    :echo_planar => (corners_of(excitation + echo_train(2600, 32) + spoiler(26_200), 30_000), 6000)
    :diffusion => (corners_of(diffusion_pulses(), 80_000), 3750)
    :hot_seam => (corners_of(hot_seam_pulses, 50_000), 2400)
    :spiral => (spiral_corners(), 4500)
    :staircase => (corners_of(staircase_pulses(), 45_000_000), 6)
    :gradient_echo => return gradient_echo()
    :trapezoid => (corners_of([pulse(:readout, 20.0, 300, 200, 1000)], 2000), 5)
  }

  Sequence.from_corners(@title, corners, repeats) else panic("every sample is valid")
}

// The text to edit, in which a table is still a table.
pub fn Sample.text(self) -> Text {
  if self == :gradient_echo { gradient_echo_text } else { write(@sequence()) }
}

const gradient_echo_text = """
  name Gradient echo
  repeat 4
  period 8 ms
  table pe -24 to 24 in 256
  200     0    0   12
  1200    0    0   12
  1400    0    0    0
  1600  -20   pe  -18
  1800  -20   pe  -18
  2000    0    0    0
  2200   10    0    0
  3600   10    0    0
  3800    0    0    0
  4000    0  -pe   20
  4200    0  -pe   20
  4400    0    0    0

  """

fn gradient_echo() -> Sequence {
  notation.parse(gradient_echo_text).sequence catch _ { panic("every sample is valid") }
}

// A trapezoid. Its height is in mT/m, and the rest is in microseconds.
data Pulse { axis: Axis, height: F64, start: Int, ramp: Int, flat: Int }

fn pulse(axis: Axis, height: F64, start: Int, ramp: Int, flat: Int) -> Pulse {
  Pulse { axis, height, start, ramp, flat }
}

fn Pulse.end(self) -> Int { @start + 2 * @ramp + @flat }

fn Pulse.times(self) -> List<Int> { [@start, @start + @ramp, @end() - @ramp, @end()] }

fn Pulse.height_at(self, time: Int) -> F64 {
  @height * F64(min(time - @start, @end() - time).clamp(0, @ramp)) / F64(@ramp)
}

const excitation: List<Pulse> = [
  pulse(:slice, 12.0, 200, 200, 2000), pulse(:slice, -22.0, 2600, 300, 300),
]

fn spoiler(start: Int) -> List<Pulse> { [pulse(:slice, 26.0, start, 300, 1500)] }

fn echo_train(start: Int, echoes: Int) -> List<Pulse> {
  var pulses: List<Pulse> = [
    pulse(:readout, -10.0, start, 200, 500),
    pulse(:phase, -F64(echoes) / 4.0, start, 300, 300),
  ]
  for echo in 0..echoes {
    lobe_start = start + 900 + echo * 700
    pulses.push(pulse(:readout, if echo % 2 == 0 { 28.0 } else { -28.0 }, lobe_start, 200, 300))
    if echo > 0 { pulses.push(pulse(:phase, 6.0, lobe_start - 50, 50, 0)) }
  }

  pulses
}

fn diffusion_pulses() -> List<Pulse> {
  var lobes = List<Pulse>()
  for start in [4000, 24_400] {
    for axis in Axis.all { lobes.push(pulse(axis, 30.0, start, 600, 11_000)) }
  }

  refocusing = pulse(:slice, 8.0, 18_600, 200, 3000)
  excitation + lobes + [refocusing] + echo_train(45_000, 16) + spoiler(60_000)
}

const hot_seam_pulses: List<Pulse> = [
  pulse(:slice, 33.0, 100, 300, 6800),
  pulse(:slice, 10.0, 17_000, 200, 2000),
  pulse(:slice, -11.0, 19_400, 200, 800),
  pulse(:phase, 14.0, 19_400, 300, 1800),
  pulse(:readout, -20.0, 19_400, 300, 1800),
  pulse(:readout, 14.0, 21_800, 200, 5800),
  pulse(:phase, -14.0, 28_000, 300, 1800),
  pulse(:slice, -33.0, 42_500, 300, 6800),
]

fn staircase_pulses() -> List<Pulse> {
  var pulses = List<Pulse>()
  for axis in Axis.all {
    for step in 1..=11 {
      start = (13 * Int(axis) + step) * 1_000_000
      ramp = if axis == :phase and step == 8 { 60 } else { 400 }
      pulses.push(pulse(axis, 2.0 * F64(step), start, 400, 350_000))
      pulses.push(pulse(axis, -2.0 * F64(step), start + 400_000, ramp, 350_000))
    }
  }

  pulses
}

// The angle and the radius both grow as the root of the time, which keeps the slew rate level.
fn spiral_corners() -> List<Corner> {
  var corners = corners_of(excitation, 3600)
  for step in 1..=400 {
    progress = (F64(step) / 400.0 + 0.05).sqrt() - 0.05.sqrt()
    (radius, angle) = (36.0 * progress, 100.0 * progress)
    corners.push(Corner {
      time: 3600 + step * 30,
      readout: strength(radius * angle.cos()),
      phase: strength(radius * angle.sin()),
    })
  }

  corners + [Corner { time: 15_900 }, Corner { time: 20_000 }]
}

// A corner wherever any pulse has one.
fn corners_of(pulses: [Pulse], period: Int) -> List<Corner> {
  var corners = List<Corner>()
  for time in (pulses.flat_map(it => it.times()) + [0, period]).sorted() {
    if corners.last()?.time == time { continue }
    corners.push(Corner {
      time,
      readout: total(pulses, :readout, time),
      phase: total(pulses, :phase, time),
      slice: total(pulses, :slice, time),
    })
  }

  corners
}

fn total(pulses: [Pulse], axis: Axis, time: Int) -> Int {
  strength(pulses.sum(it => if it.axis == axis { it.height_at(time) } else { 0.0 }))
}

fn strength(millitesla: F64) -> Int { (millitesla * 1000.0).round().to_int_clamped() }
