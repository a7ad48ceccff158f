import ../rules/drive { Drive }
import ../rules/limits { Limit, Rating }
import ../rules/sequence { Span }
import ../rules/sketches { Pause, Sketch, readout_only, sequence_of }
import ../rules/tilt { Tilt }
import ./viewport { showing }

fn has_stripes(drive: Drive, check: Check, limit: Limit) -> Bool {
  limits = Limits { x: Rating { strength: limit, slew: limit, heating: limit } }
  whole = showing(Span { from: 0, to: drive.waveform.duration })
  measure = Measure.all.first_where(it => it.check == check) else panic("every check is plotted")
  drawn = Lane([Channel(drive)], [:x], measure, limits, whole, most_columns: 7)
  drawn.traces[0].stripes != ""
}

test "a plot of the whole sequence has stripes just when its coil is over" (
  sketch: Sketch,
  tilt: Tilt,
  size: Pause,
  allowed: Pause,
) {
  drive = Drive(sequence_of(sketch), tilt, :x, size * 5)
  for check in Check.all {
    limit = Limit.units(allowed * if check == :slew { 100_000 } else { 1000 })
    expect has_stripes(drive, check, limit) == drive.is_over(check, limit)
  }
}

test "a curve that just reaches its heating limit has no stripes" {
  drive = Drive(readout_only([(0, 0), (1, 16), (8, -4), (9, 0)]), Tilt {}, :x, 36)
  expect not has_stripes(drive, :heating, 4) and has_stripes(drive, :heating, 3.999)
}
