import ./sequence { Corner }
import ./sketches { Sketch, checked_values, readout_only, sequence_of, unrolled, zigzag }

test "a coil that just reaches a limit is within it, and a thousandth more is over" {
  drive = Drive(readout_only([(0, 0), (200, -30), (1200, -30), (1500, 0)]), Tilt {}, :x, 500)
  expect not drive.is_over(:strength, 30) and drive.is_over(:strength, 29.999)
  expect not drive.is_over(:slew, 150) and drive.is_over(:slew, 149.999)
  expect not drive.is_over(:heating, 30) and drive.is_over(:heating, 29.999)
}

fn just_reaches_ten(lengths: [Int], height: Int) -> Bool {
  drive = Drive(zigzag(lengths, height), Tilt {}, :x, 3 * lengths.sum())
  not drive.is_over(:heating, 10) and drive.is_over(:heating, 9.999)
}

test "a coil that just reaches its heating limit is within it, though its slopes are rounded" {
  cases: List<List<Int>> = [[70, 230], [1, 7, 1], [1, 9, 1], [7, 9_999_991], [1, 700_000_001, 3]]
  for lengths in cases {
    expect just_reaches_ten(lengths, 30) and just_reaches_ten(lengths, -30)
  }
}

test "the same goes for a ramp that crosses zero between two microseconds" {
  // The ramps add 16² / 3, 7 × (16² - 16 × 4 + 4²) / 3 and 4² / 3, which comes to 36 × 4².
  drive = Drive(readout_only([(0, 0), (1, 16), (8, -4), (9, 0)]), Tilt {}, :x, 36)
  expect not drive.is_over(:heating, 4) and drive.is_over(:heating, 3.999)
}

test "the same goes for ramps of any length" (first: u16, others: List<u8>, last: u16) {
  lengths = [Int(first) + 1] + others.map(it => Int(it) + 1) + [Int(last) + 1]
  expect just_reaches_ten(lengths, 30) and just_reaches_ten(lengths, -30)
}

test "a ramp is too steep whether it rises or falls, on either side of zero" {
  (top_at, height) = (each(100, 900), each(20, -20))
  drive = Drive(readout_only([(0, 0), (top_at, height), (1000, 0)]), Tilt {}, :x, 500)
  expect not drive.is_over(:slew, 200) and drive.is_over(:slew, 199.999)
}

test "two axes that are each within a limit can add up past it on one coil" {
  corners = [
    Corner { time: 0 },
    Corner { time: 250, readout: 30_000, phase: 30_000 },
    Corner { time: 500 },
  ]
  both = Sequence.from_corners("", corners, 1) else panic("the corners are valid")
  for (check, limit) in [
    (Check.strength, Limit.units(40_000)),
    (Check.slew, Limit.units(150_000)),
    (Check.heating, Limit.units(20_000)),
  ] {
    expect Coil.all.filter(coil => Drive(both, Tilt {}, coil, 500).is_over(check, limit)) == []
    expect Coil.all.filter(
      coil => Drive(both, Tilt { in_plane: 45 }, coil, 500).is_over(check, limit)
    ) == [:y]
  }
}

test "a window that's longer than the sequence counts the rest as quiet" {
  drive = Drive(readout_only([(0, 0), (150, 30), (300, 0)]), Tilt {}, :x, 900)
  expect drive.peak(:heating).value.is_near(10.0, 1e-9)
  expect drive.hottest_window() == Span { from: 0, to: 300 }
}

test "the largest limits and the longest window don't overflow" {
  slow = readout_only([(0, 0), (1, 1000), (3_600_000_000, 0)])
  drive = Drive(slow, Tilt {}, :x, 3_600_000_000)
  expect Check.all.filter(check => drive.is_over(check, 100_000)) == [:slew]
}

test "the peaks are those of every microsecond" (sketch: Sketch, tilt: Tilt, coil: Coil, size: u8) {
  window = Int(size) + 1
  drive = Drive(sequence_of(sketch), tilt, coil, window)
  samples = unrolled(sequence_of(sketch), tilt.mix(coil))
  for check in Check.all {
    values = checked_values(samples, check, window)
    peak = drive.peak(check)
    at = if check == :heating { peak.span.to } else { peak.span.from }
    expect (peak.value - values[at]).abs() < 1e-4
    expect values.all(value => value < peak.value + 1e-4)
  }
}
