import ../rules/sketches { Pause, Sketch, readout_only, sequence_of }
import ../rules/tilt { Tilt }
import ./turns { just }

test "a curve's turns and ends give its extent over every microsecond" (
  sketch: Sketch,
  tilt: Tilt,
  size: Pause,
  one: u16,
  other: u16,
) {
  sequence = sequence_of(sketch)
  channel = Channel(Drive(sequence, tilt, :z, size * 7))
  ends = [one, other].map(end => Int(end) % (sequence.duration() + 1)).sorted()
  span = Span { from: ends[0], to: ends[1] }
  for measure in Measure.all {
    var plain = just(channel.value(measure, span.from)).join(just(channel.value(measure, span.to)))
    quick = plain.join(channel.turns_in(measure, span))
    for time in span.from..span.to { plain = plain.join(just(channel.value(measure, time))) }

    // An area is rounded to its last digit in a turn, in the drift and in the plain answer.
    slack = if measure == :area { 0.0015 } else { 1e-9 }
    expect (quick.low - plain.low).abs() <= slack and (quick.high - plain.high).abs() <= slack
  }
}

test "a spike and a drift are found across a million repetitions" {
  spike = readout_only([(0, 0), (500, 0), (501, 50), (502, 0), (1000, 0)], repeats: 1_000_000)
  channel = Channel(Drive(spike, Tilt {}, :x, 10))
  span = Span { from: 2600, to: 999_999_900 }
  expect channel.turns_in(:strength, span) == Extent { low: 0.0, high: 50.0 }
  expect channel.turns_in(:area, span).low.is_near(0.15, 1e-9)
  expect channel.turns_in(:area, span).high.is_near(50_000.0, 1e-9)
}
