import ../rules/area { Areas }
import ../rules/limits { Check, Limit, Rating, Thousandths }
import ../rules/notation
import ../rules/sketches {
  Sketch, SteppedSketch, by_hand, checked_values, in_steps, sequence_of, slew_rates, trailing_rms,
  unrolled,
}
import ../rules/tilt { Coil }

fn verdict_of(text: Str, limits: Limits) -> Verdict {
  verdict_at(notation.parse(text).sequence, Tilt {}, limits)
}

fn verdict_at(sequence: Sequence, tilt: Tilt, limits: Limits) -> Verdict {
  drives = drives_of(sequence, tilt, limits.window)
  prolonged = Findings(prolong(drives), limits)
  verdict_on(Findings(drives, limits), prolonged, sequence, tilt, limits)
}

test "the verdict names the coil that trips first, though another goes further over" {
  verdict = verdict_of("1000 0 0 -50\n2000 0 0 0\n2100 80 0 0\n3000 0 0 0", Limits {})
  expect verdict.headline == "The Z coil trips on strength at 800 µs"
  expect verdict.detail.ends_with("Also over: X strength, X slew rate.")
  expect verdict.span == Span { from: 800, to: 1200 }
}

test "of coils that trip at the same moment, the first is named and the rest are listed" {
  verdict = verdict_of("100 0 20 30\n1000 0 0 0", Limits {})
  expect verdict.headline == "The Y coil trips on slew rate at the very start"
  expect verdict.detail.ends_with("Also over: Z slew rate.")
}

test "a sequence with no pulses is within the lowest limits" {
  least = Rating { strength: 0.001, slew: 0.001, heating: 0.001 }
  verdict = verdict_of("1 0 0 0", Limits { x: least, y: least, z: least, window: 1 })
  expect verdict.headline == "All three coils stay within their limits"
  expect verdict.detail == "The closest is strength on X, at 0% of its limit."
}

test "a hot window is placed among the repetitions that it reaches into" {
  (window, place) = each(
    (100, "lies in repetition 1."),
    (1200, "straddles repetitions 1 and 2."),
    (720_000, "spans repetitions 1 to 1,200."),
  )
  limits = Limits { x: Rating { heating: 10 }, window }
  expect verdict_of("repeat 2000\n300 30 0 0\n600 0 0 0", limits).detail.ends_with(place)
}

test "every repetition of a hot window has its commas" {
  (window, place) = each(
    (5000, "lies in repetition 4,096."),
    (6000, "straddles repetitions 4,095 and 4,096."),
    (20_000, "spans repetitions 4,093 to 4,096."),
  )
  text = "table pe 0 to 40 in 4096\n300 pe 0 0\n5000 pe 0 0\n5300 0 0 0"
  expect verdict_of(text, Limits { window }).detail.ends_with(place)
}

test "a peak that's a little over its limit isn't written as if it were under" {
  limits = Limits { x: Rating { strength: 39.993 } }
  expect verdict_of("400 39.994 0 0\n800 0 0 0", limits).detail
    == "It reaches 39.994 mT/m, against a limit of 39.993: 39.994 from read."
}

test "a verdict adds the coil's worst peak, unless it would read as the first does" {
  first = "It reaches 41.00 mT/m, against a limit of 40: 41.00 from read."
  (text, headline, detail) = each(
    (
      "period 20 ms\ntable pe 0 to 60 in 61\n500 pe 0 0\n1000 pe 0 0\n1500 0 0 0",
      "strength at 820.487 ms, in step 42",
      "{first} At its worst it reaches 60.00 mT/m.",
    ),
    (
      "300 41 0 0\n600 0 0 0\n1200 60 0 0\n1800 0 0 0",
      "strength at 292 µs",
      "{first} At its worst it reaches 60.00 mT/m.",
    ),
    ("300 41.001 0 0\n600 0 0 0\n900 41.004 0 0\n1200 0 0 0", "strength at 292 µs", first),
    (
      "300 40.001 0 0\n600 0 0 0\n900 -40.004 0 0\n1200 0 0 0",
      "strength at 299 µs",
      "It reaches 40.001 mT/m, against a limit of 40: 40.001 from read. At its worst it reaches 40.004 mT/m.",
    ),
    (
      "300 40.001 0 0\n600 0 0 0\n1200 60 0 0\n1800 0 0 0",
      "strength at 299 µs",
      "It reaches 40.001 mT/m, against a limit of 40: 40.001 from read. At its worst it reaches 60.00 mT/m.",
    ),
    (
      "300 41 0 0\n600 0 0 0\n1200 0 60 0\n1800 0 0 0",
      "strength at 292 µs",
      "{first} Also over: Y strength.",
    ),
    (
      "table pe 31 40 80\n200 pe 0 0\n400 0 0 0",
      "slew rate at the very start, in step 1",
      "It reaches 155.0 T/m/s, against a limit of 150: 155.0 from read. At its worst it reaches 400.0 T/m/s. Also over: X strength.",
    ),
  )
  verdict = verdict_of(text, Limits {})
  expect verdict.headline == "The X coil trips on {headline}" and verdict.detail == detail
}

// The figure is a number, or is written as ">40" if it's a little more than that.
fn reads_as_over(figure: Str, limit: Limit) -> Bool {
  number =
    Thousandths.read(figure.replace(",", "").replace(">", "")) else panic("{figure} isn't a figure")
  if figure.starts_with(">") { number == limit } else { number > limit }
}

test "whatever trips, the verdict's figure reads as over the limit" (
  sketch: Sketch,
  tilt: Tilt,
  check: Check,
) {
  sequence = sequence_of(sketch)
  drives = drives_of(sequence, tilt, Limits {}.window)
  peak = drives[0].peak(check).value

  // This is the highest limit that the coil is clearly over.
  units = (peak * 1000.0 - 0.01).floor().to_int(1, 100_000_000) else return
  limit = Limit.units(units)
  var limits = Limits {}
  for other in Check.all { limits.set(Coil.all, other, 100_000) }

  limits.set([:x], check, limit)
  found = Findings(drives, limits)
  if found.breaches[0].coil != :x or found.breaches[0].check != check { return }
  detail = verdict_at(sequence, tilt, limits).detail
  figure = (detail.cut_text("reaches ").1 else "").cut(' ').0
  expect reads_as_over(figure, limit)
}

type LowPercent = Int where 10 <= it <= 95

test "the last figure that a verdict says its coil reaches is the model's worst, and is said once" (
  stepped: SteppedSketch,
  has_tables: Bool,
  tilt: Tilt,
  coil: Coil,
  check: Check,
  percent: LowPercent,
) {
  sequence = if has_tables { in_steps(stepped) } else { by_hand(stepped) }
  roomy = Rating { strength: 100_000, slew: 100_000, heating: 100_000 }
  var limits = Limits { x: roomy, y: roomy, z: roomy, window: 100 }
  worst = checked_values(unrolled(sequence, tilt.mix(coil)), check, limits.window).max()
    else panic("a sequence lasts a microsecond or more")
  units = (worst * 10.0 * F64(percent)).floor().to_int(100, 100_000_000) else return
  limits.set([coil], check, Limit.units(units))

  // A sketch can be too steep even for the highest limit, and so trip on something else first.
  verdict = verdict_at(sequence, tilt, limits)
  expect verdict.trips
  if not verdict.headline.starts_with(
    "The {coil.label} coil trips on {check.label.lower_ascii()}"
  ) {
    return
  }

  figures = verdict.detail.split_text("reaches ").list()[1..].map(it => it.cut(' ').0)
  last = figures[figures.size - 1].replace(",", "").to_float() else panic("it's well over")
  expect (last - worst).abs() <= if check == :slew { 0.0501 } else { 0.0061 }
  expect figures.size == 1 or (figures.size == 2 and figures[0] != figures[1] and check != :heating)
}

fn played(sequence: Sequence, repeats: Int) -> Sequence {
  Sequence.from_corners("", sequence.corners, repeats) else panic("it fits in an hour")
}

// Heating limits of 95% to 160% of what each coil reaches, so that a sequence may trip as it's
// written, or only if it goes on, or never.
type Percent = Int where 95 <= it <= 160
type SketchWindow = Int where 100 <= it <= 1000

fn near_limits(sequence: Sequence, tilt: Tilt, window: Int, percents: [Percent; 3]) -> Limits {
  ratings = Coil.all.map(coil => {
    peak = trailing_rms(unrolled(sequence, tilt.mix(coil)), window).max() else 0.0
    units = (peak * 10.0 * F64(percents[Int(coil)])).ceil().to_int_clamped() + 1
    Rating { strength: 100_000, slew: 100_000, heating: Limit.units(units) }
  })

  Limits { x: ratings[0], y: ratings[1], z: ratings[2], window }
}

test "a sequence that passes is warned of just what an hour of it would trip on" (
  sketch: Sketch,
  tilt: Tilt,
  window: SketchWindow,
  percents: [Percent; 3],
) {
  sequence = sequence_of(sketch)
  limits = near_limits(sequence, tilt, window, percents)
  verdict = verdict_at(sequence, tilt, limits)
  longer = verdict_at(played(sequence, longest_time / sequence.period), tilt, limits)
  if verdict.trips or not longer.trips {
    expect verdict.warning is none
  } else {
    forecast = longer.headline.replace("The", "the").replace("trips", "would trip")
    expect verdict.warning == "If it kept repeating, {forecast}."
  }
}

test "a plain all-clear is never given to a sequence that the model overheats by repeating it" (
  sketch: Sketch,
  tilt: Tilt,
  window: SketchWindow,
  percents: [Percent; 3],
) {
  sequence = sequence_of(sketch)
  limits = near_limits(sequence, tilt, window, percents)
  verdict = verdict_at(sequence, tilt, limits)

  // This is long enough for a whole window to start anywhere in a repetition.
  longer = played(sequence, sequence.repeats + window / sequence.period + 2)
  too_hot = Coil.all.map(coil => {
    peak = trailing_rms(unrolled(longer, tilt.mix(coil)), window).max() else 0.0
    peak - F64(limits.rating(coil).heating)
  })

  // A sketch can be too steep even for the highest limit, which is 100,000 T/m/s.
  slews = Coil.all.flat_map(coil => slew_rates(unrolled(sequence, tilt.mix(coil))))
  too_steep = slews.map(slew => slew - 100_000.0)

  // The model's floats can't settle a tie.
  if (too_hot + too_steep).any(it => it > 1e-4) {
    expect verdict.trips or verdict.warning is not none
  }

  if (too_hot + too_steep).all(it => it < -1e-4) {
    expect not verdict.trips and verdict.warning is none
  }
}

test "the warning looks a whole hour ahead, and no further" {
  // Each repetition lasts 7 minutes, so eight fit. At 30 mT/m, the hour's window reaches 24 after
  // 38.4 minutes, and 28.98 after the eighth.
  text = "repeat {each(1, 5)}\n250 30 0 0\n419999750 30 0 0\n420000000 0 0 0"
  warnings = [Limit.units(24_000), Limit.units(28_980), Limit.units(28_990)].map(
    heating => verdict_of(text, Limits { x: Rating { heating }, window: longest_time }).warning
  )
  expect warnings[0]
    == "If it kept repeating, the X coil would trip on heating at 38 min 24.001834 s."
  expect warnings[1] is not none and warnings[2] is none
}

test "a sequence of half an hour is warned of its seam, and one that's a millisecond longer isn't" {
  verdicts = [1_800_000, 1_800_001].map(end => {
    last_pulse = "{end - 10} 0 0 0\n{end - 9} 30 0 0\n{end - 1} 30 0 0\n{end} 0 0 0"
    verdict_of("time_ms x y z\n1 30 0 0\n9 30 0 0\n10 0 0 0\n{last_pulse}", Limits {})
  })

  expect verdicts.all(verdict => not verdict.trips)
  expect verdicts[0].warning
    == "If it kept repeating, the X coil would trip on heating at 30 min 0.004801 s."
  expect verdicts[1].warning is none
}

test "the warning names the coil that would trip first, and not the one that would go furthest over" {
  text = "250 0 0 30\n8250 0 0 30\n8500 0 0 0\n8750 30 0 0\n9750 30 0 0\n10000 0 0 0"
  expect verdict_of(text, Limits { x: Rating { heating: 7.5 } }).warning
    == "If it kept repeating, the Z coil would trip on heating at 14.801 ms."
}

// The step at the time of the first breach, found by counting repetitions.
fn step_of_first(found: Findings, sequence: Sequence, duration: Int) -> Int {
  repetition = min(found.breaches[0].trips_at, duration - 1) / sequence.period
  repetition % sequence.steps + 1
}

test "steps have the meters, areas, verdict and warning of the same steps written out by hand" (
  stepped: SteppedSketch,
  tilt: Tilt,
  window: SketchWindow,
  percents: [Percent; 3],
  lowered: Check?,
) {
  (sequence, plain) = (in_steps(stepped), by_hand(stepped))
  var limits = near_limits(plain, tilt, window, percents)
  if lowered is some(check) {
    limits.set(Coil.all, check, Limit.units(if check == :slew { 3_000_000 } else { 20_000 }))
  }

  (drives, plain_drives) = (drives_of(sequence, tilt, window), drives_of(plain, tilt, window))
  found = Findings(drives, limits)
  expect found.loads == Findings(plain_drives, limits).loads
  for i, drive in drives {
    expect Areas(drive.waveform) == Areas(plain_drives[i].waveform)
  }

  (verdict, expected) = (verdict_at(sequence, tilt, limits), verdict_at(plain, tilt, limits))
  if expected.trips {
    step = step_of_first(found, sequence, sequence.duration())
    expect verdict.headline == "{expected.headline}, in step {step}" and verdict.warning is none
  } else if expected.warning is some(warning) {
    hour = prolong(plain_drives)
    step = step_of_first(Findings(hour, limits), sequence, hour[0].waveform.duration)
    expect verdict
      == Verdict { ..expected, warning: "{warning[..warning.size - 1]}, in step {step}." }
  } else {
    expect verdict == expected
  }
}

test "a trip at a seam is in the later step" {
  expect verdict_of("table a 0 to 30 in 2\n100 a 0 0\n1000 0 0 0", Limits {}).headline
    == "The X coil trips on slew rate at 1 ms, in step 2"
}

// Each step is a triangle of 2 µs, whose halves each add 300 (mT/m)²·µs to the window.
const triangles = "table a 30 30 30\n1 a 0 0\n2 0 0 0"

fn heating_only(heating: Limit, window: Int) -> Limits {
  Limits { x: Rating { slew: 100_000, heating }, window }
}

test "a trip at the very end is in the last step, unless another pass follows" {
  // The window may hold 4² × 100, which is more than five halves and less than six.
  expect verdict_of(triangles, heating_only(4, 100)).headline
    == "The X coil trips on heating at 6 µs, in step 3"
  expect verdict_of("repeat 2\n{triangles}", heating_only(4, 100)).headline
    == "The X coil trips on heating at 6 µs, in step 1"

  // With room for eleven halves, it's at the end of a second pass, and the hour goes on after that.
  expect verdict_of(triangles, heating_only(5.9, 100)).warning
    == "If it kept repeating, the X coil would trip on heating at 12 µs, in step 1."
}

test "the warning adds only whole passes, and the end of the last one is in its last step" {
  // Two passes take 48 minutes, and a fifth step would fit in the hour. Each step ends with a
  // triangle, and the window may hold 0.002² × 3,600,000,000. That's 7.7 halves at 75 mT/m, and 8.8
  // at 70.
  roomy = Rating { strength: 100, slew: 100_000, heating: 0.002 }
  warnings = [75, 70].map(height => {
    text = "table a {height} {height}\n719999998 0 0 0\n719999999 a 0 0\n720000000 0 0 0"
    verdict_of(text, Limits { x: roomy, window: longest_time }).warning
  })

  expect warnings[0]
    == "If it kept repeating, the X coil would trip on heating at 48 min, in step 2."
  expect warnings[1] is none
}
