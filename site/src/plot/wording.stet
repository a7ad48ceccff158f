// How times and quantities are written.
import ../rules/area_unit { AreaUnit }
import ../rules/sequence { Sequence, Span, Time, longest_time }

// A time in full, in the largest unit that suits it, as in "2 min 3.000045 s".
pub fn time(microseconds: Time) -> Text {
  if microseconds == 0 { return "0" }
  if microseconds < 1000 { return "{microseconds} µs" }
  if microseconds < 1_000_000 { return "{brief(F64(microseconds) / 1e3)} ms" }

  (minutes, rest) = (microseconds / 60_000_000, microseconds % 60_000_000)
  seconds = "{brief(F64(rest) / 1e6)} s"
  if minutes == 0 { return seconds }
  if rest == 0 { "{minutes} min" } else { "{minutes} min {seconds}" }
}

pub fn stretch(span: Span) -> Text {
  if span.length() == 0 { time(span.from) } else { "{time(span.from)} to {time(span.to)}" }
}

pub fn summary(sequence: Sequence) -> Text {
  // Two steps that meet share a corner.
  corners = "{((sequence.corners.size - 1) / sequence.steps + 1).with_commas()} corners"
  period = time(sequence.period)
  played = if sequence.repeats == 1 { "once" } else { "{sequence.repeats.with_commas()} times" }
  if sequence.steps > 1 {
    return "{corners} every {period}, in {sequence.steps.with_commas()} steps, played {played}"
  }

  "{corners} {if sequence.repeats == 1 { "in" } else { "every" }} {period}, played {played}"
}

const most_runs = 4

// Steps that are in order, as in "Steps 1, 5–6, worst 6".
pub fn step_list(steps: [Int], worst: Int) -> Text {
  if steps is [only] { return "Step {only.with_commas()}" }
  var runs = List<(Int, Int)>(), more = 0
  for step in steps {
    if runs.last()?.1 == step - 1 {
      runs[runs.size - 1].1 = step
    } else if runs.size < most_runs {
      runs.push((step, step))
    } else {
      more += 1
    }
  }

  listed = runs.map(((first, last)) => {
    if first == last { first.with_commas() } else { "{first.with_commas()}–{last.with_commas()}" }
  })

  rest = if more == 0 { "" } else { " and {more.with_commas()} more" }
  "Steps {listed.join(", ")}{rest}, worst {worst.with_commas()}"
}

// A length of time to three figures.
pub fn rough_time(microseconds: F64) -> Text {
  exact = microseconds.round().to_int_clamped(1, longest_time)
  step = Int(10).pow(max(exact.ilog10() - 2, 0))
  time((exact + step / 2).round_down(step))
}

// A number with this many places, commas between its thousands, and no minus sign on a zero.
pub fn fixed(number: F64, places: Int) -> Text {
  scale = Int(10).pow(places)
  units = in_last_place(number, places)
  sign = if number < 0.0 and units > 0 { "−" } else { "" }
  "{sign}{(units / scale).with_commas()}.{(units % scale).zero_pad(places)}"
}

// An area's figure counts its unit's last place, so 1234 is 1.234 mT/m·ms.
pub fn area(figure: Int, unit: AreaUnit) -> Text {
  fixed(F64(figure) / F64(Int(10).pow(unit.places)), unit.places)
}

// A number's size in units of its last place, so 1.236 is 124 to two places.
pub fn in_last_place(number: F64, places: Int) -> Int {
  (number.abs() * F64(Int(10).pow(places))).round().to_int_clamped()
}

// A number with up to six places, and no zeros at its end.
pub fn brief(number: F64) -> Text {
  padded = fixed(number, if number.abs() < 1e6 { 6 } else { 3 })
  var end = padded.size
  while padded[end - 1] == '0' { end -= 1 }

  padded[..if padded[end - 1] == '.' { end - 1 } else { end }]
}

// A round number that has to fit beside a plot.
pub fn compact(number: F64) -> Text {
  if number.abs() >= 1e10 { return "{brief(number / 1e9)}G" }
  if number.abs() >= 1e6 { "{brief(number / 1e6)}M" } else { brief(number) }
}

// A load as a percentage. One that's over its limit is never rounded down to 100%.
pub fn percent(ratio: F64, is_over: Bool) -> Text {
  rounded = (ratio * 100.0).round().to_int_clamped()
  if is_over and rounded <= 100 { ">100%" } else { "{rounded.with_commas()}%" }
}
