import ./drive { is_too_hot }
import ./limits { Rating }
import ./sequence { Sequence }
import ./sketches { Pause, Sketch, readout_only, sequence_of }
import ./tilt { Tilt }

fn on_x(points: [(Int, Int)], rating: Rating, window: Int = 100) -> List<Breach> {
  find_breaches([Drive(readout_only(points, repeats: 100), Tilt {}, :x, window)], Limits {
    x: rating,
  })
}

test "a pulse is too strong from where its ramps cross the limit" {
  points = [(0, 0), (100, 50), (200, 60), (300, -40), (400, -80), (500, 0)]
  found = on_x(points, Rating { strength: 40, slew: 9999, heating: 999 })
  expect found.map(b => (b.span.from, b.span.to, b.peak, b.peak_at))
    == [(80, 220, 60.0, 200), (300, 450, 80.0, 400)]
}

test "a dip of a microsecond parts two breaches" {
  found = on_x([(0, 0), (1, -50), (3, 50), (4, 0)], Rating { slew: 100_000, heating: 999 })
  expect found.map(b => (b.span.from, b.span.to)) == [(0, 2), (2, 4)]
}

test "steep ramps that touch are one breach" {
  found = on_x([(0, 0), (100, 20), (200, -10), (300, -10), (350, 0)], Rating {})
  expect found.map(b => (b.span.from, b.span.to, b.peak, b.peak_at))
    == [(0, 200, 300.0, 100), (300, 350, 200.0, 300)]
}

test "steep ramps that meet at a seam between two steps are two breaches" {
  step = readout_only([(0, 0), (100, 30), (900, 30), (1000, 0)]).corners
  sequence = Sequence.from_steps("", [step, step], 3) else panic("the steps are valid")
  found = find_breaches([Drive(sequence, Tilt {}, :x, 100_000)], Limits {})
  expect found.map(b => (b.span.from, b.span.to))
    == [(0, 100), (900, 1000), (1000, 1100), (1900, 2000)]
}

test "a long window trips once enough repetitions have gone into it" {
  // Each repetition adds 300 × 600 (mT/m)²·µs, and the window may hold 10² × 18,000, so ten fit.
  [breach] = on_x([(0, 0), (300, 30), (600, 0)], Rating { heating: 10 }, window: 18_000)
    else panic("only the heating is over")
  expect breach.trips_at == 6001 and breach.span == Span { from: 0, to: 18_000 }
}

test "breaches cover every microsecond that's over, and no others" (
  sketch: Sketch,
  tilt: Tilt,
  size: Pause,
  allowed: Pause,
) {
  drive = Drive(sequence_of(sketch), tilt, :y, size * 5)
  (gentle, fast) = (Limit.units(allowed * 1000), Limit.units(allowed * 100_000))
  rating = Rating { strength: gentle, slew: fast, heating: gentle }
  found = find_breaches([drive], Limits { y: rating })
  for check in Check.all {
    expect found.any(b => b.check == check) == drive.is_over(check, rating.limit(check))
  }

  for time in 0..drive.waveform.pass {
    level = drive.waveform.level_at(time)
    if level.abs() != allowed * 1_000_000_000 {
      expect found.any(b => b.check == :strength and b.span.from < time < b.span.to)
        == is_too_strong(level, gentle)
    }

    expect found.any(b => b.check == :slew and b.span.from <= time < b.span.to)
      == is_too_steep(drive.waveform.segment_at(time), fast)
  }

  heats = List.filled_by(drive.waveform.duration + 1, time => drive.heat_at(time))
  expect found.first_where(b => b.check == :heating)?.trips_at
    == heats.find_where(heat => is_too_hot(heat, drive.window, gentle))
}
