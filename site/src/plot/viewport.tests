type Percent = Int where 0 <= it <= 100
type Move = zoom_in(Percent) | zoom_out(Percent) | pan(i8)

test "no run of moves leaves the sequence" (duration: Time, moves: List<Move>) {
  end = max(duration, 1)
  var shown = showing(Span { from: 0, to: end })
  for move in moves {
    shown = match move {
      :zoom_in(percent) => shown.zoomed(77.7, F64(percent) / 100.0, end)
      :zoom_out(percent) => shown.zoomed(0.3, F64(percent) / 100.0, end)
      :pan(tenths) => shown.panned(F64(tenths) / 10.0).inside(end)
    }

    expect shown.span().to <= end and shown.time_at(1.0) <= end and shown.span().length() >= 1
    expect 2 <= shown.ticks().size <= 7
  }
}

test "zooming from an hour to ten microseconds keeps the same time under the pointer" {
  var shown = showing(Span { from: 0, to: longest_time })
  for _ in 0..40 { shown = shown.zoomed(2.0, 0.75, longest_time) }

  expect shown.time_at(0.75) == 2_700_000_000 and shown.length == 10.0
}

test "ticks fall on round numbers, and on whole or half minutes" {
  expect Viewport { start: 995.5, length: 10.0 }.ticks() == [996, 998, 1000, 1002, 1004]
  expect Viewport { start: 1.0, length: 100e6 }.ticks() == [30_000_000, 60_000_000, 90_000_000]
}
