// Says in words whether the sequence trips an amplifier, and why.
import ../rules/breaches { Breach }
import ../rules/drive { drives_of, prolong }
import ../rules/findings { Findings, none_is_over }
import ../rules/limits { Limits }
import ../rules/loads { Load }
import ../rules/sequence { Sequence, Span, Time, longest_time }
import ../rules/tilt { Axis, Tilt }
import ../rules/waveform { Waveform, millitesla }
import ./peak_figure { PeakFigure, breach_figure, meter_figure }
import ./wording

// `span` is the place that the verdict is about. Only a sequence that passes can have a `warning`.
pub data Verdict { trips: Bool, headline: Text, detail: Text, span: Span, warning: Text? = none }

// `prolonged` is what's found in an hour of the sequence. It's only needed if the sequence passes.
pub fn verdict_on(
  found: Findings,
  prolonged: Findings?,
  sequence: Sequence,
  tilt: Tilt,
  limits: Limits,
) -> Verdict {
  claim result.trips == any load in found.loads { load.is_over }
  claim result.trips == (found.breaches.size > 0)
  claim result.says_all_clear() == not result.trips
  claim if result.trips { result.names(found.breaches[0]) }
  claim if result.trips { result.gives_worst(found.breaches[0], found.loads, limits) }
  claim if not result.trips and prolonged is some(hour) and hour.breaches.size > 0 {
    result.warns_of(hour.breaches[0])
  } else {
    result.warning is none
  }

  match found.breaches.first() {
    some(first) => tripped(first, found.loads, sequence, tilt, limits)
    none => Verdict { ..all_clear(found.loads), warning: warning_of(prolonged, sequence) }
  }
}

pub spec fn Verdict.says_all_clear(self) -> Bool {
  @headline == "All three coils stay within their limits"
}

pub spec fn Verdict.names(self, breach: Breach) -> Bool {
  @headline.starts_with(
    "The {breach.coil.label} coil trips on {breach.check.label.lower_ascii()} at "
  )
}

// It has the figure that's on the meter for this breach's coil and limit.
pub spec fn Verdict.gives_worst(self, breach: Breach, loads: [Load], limits: Limits) -> Bool {
  any load in loads {
    breach.is_of(load.coil, load.check)
      and @detail.contains("reaches {meter_figure(load, limits)} {load.check.unit}")
  }
}

pub spec fn Verdict.warns_of(self, breach: Breach) -> Bool {
  check = breach.check.label.lower_ascii()
  (@warning else "").starts_with(
    "If it kept repeating, the {breach.coil.label} coil would trip on {check} at "
  )
}

// These two follow the page's own calls, from what's entered to the words in the banner.
pub proof fn all_clear_just_when_no_coil_is_over(
  sequence: Sequence,
  tilt: Tilt,
  limits: Limits,
  prolonged: Findings?,
) {
  claim if drives_of(sequence, tilt, limits.window) returns drives {
    if Findings(drives, limits) returns found {
      if verdict_on(found, prolonged, sequence, tilt, limits) returns verdict {
        verdict.says_all_clear() == none_is_over(drives, limits)
      }
    }
  }
}

pub proof fn warns_just_when_an_hour_would_trip(sequence: Sequence, tilt: Tilt, limits: Limits) {
  claim if drives_of(sequence, tilt, limits.window) returns drives {
    if prolong(drives) returns for_an_hour {
      if Findings(drives, limits) returns found {
        if Findings(for_an_hour, limits) returns prolonged {
          if verdict_on(found, prolonged, sequence, tilt, limits) returns verdict {
            (verdict.warning is not none)
              == (none_is_over(drives, limits) and not none_is_over(for_an_hour, limits))
          }
        }
      }
    }
  }
}

fn all_clear(loads: [Load]) -> Verdict {
  closest = loads.min_by(load => -load.ratio) else panic("every coil has its loads")
  what = "{closest.check.label.lower_ascii()} on {closest.coil.label}"
  Verdict {
    trips: false,
    headline: "All three coils stay within their limits",
    detail: "The closest is {what}, at {wording.percent(closest.ratio, false)} of its limit.",
    span: closest.peak.span,
  }
}

fn warning_of(prolonged: Findings?, sequence: Sequence) -> Text? {
  first = try (try prolonged).breaches.first()
  end = Int(longest_time).round_down(sequence.pass)
  "If it kept repeating, the {first.coil.label} coil would trip on {cause(first, sequence, end)}."
}

// Explains the first breach, says how much further its coil goes, and names whatever else is over.
fn tripped(
  first: Breach,
  loads: [Load],
  sequence: Sequence,
  tilt: Tilt,
  limits: Limits,
) -> Verdict {
  claim result.trips and result.names(first) and not result.says_all_clear()
  claim result.warning is none
  claim result.gives_worst(first, loads, limits)

  figure = breach_figure(first, limits)
  own = loads.first_where(load => (load.coil, load.check) == (first.coil, first.check))
    else panic("every breach has its load")
  Verdict {
    trips: true,
    headline: "The {first.coil.label} coil trips on {cause(first, sequence, sequence.duration())}",
    detail: reach_sentence(first, figure, sequence, tilt)
      + worst_sentence(own, figure, limits)
      + others_sentence(own, loads),
    span: first.span,
  }
}

fn reach_sentence(first: Breach, figure: PeakFigure, sequence: Sequence, tilt: Tilt) -> Text {
  claim result.contains("reaches {figure.text} {first.check.unit}")

  limit = wording.brief(F64(figure.limit))
  reach = "reaches {figure.text} {first.check.unit}, against a limit of {limit}"
  if first.check == :heating {
    "Its hottest window {reach}, and {placing(first.span, sequence)}."
  } else {
    "It {reach}: {sources(first, sequence, tilt, figure.places)}."
  }
}

// This sentence and the next begin with a space, or are empty if they'd add nothing.
fn worst_sentence(own: Load, said: PeakFigure, limits: Limits) -> Text {
  worst = meter_figure(own, limits)
  if worst == said.text { "" } else { " At its worst it reaches {worst} {own.check.unit}." }
}

fn others_sentence(own: Load, loads: [Load]) -> Text {
  others = loads.filter(load => load.is_over and (load.coil, load.check) != (own.coil, own.check))
  names = others.map(load => "{load.coil.label} {load.check.label.lower_ascii()}")
  if names.is_empty() { "" } else { " Also over: {names.join(", ")}." }
}

// What a coil trips on and when, as in "slew rate at 4.15 ms", if the sequence plays until `end`.
fn cause(breach: Breach, sequence: Sequence, end: Time) -> Text {
  when = if breach.trips_at == 0 { "the very start" } else { wording.time(breach.trips_at) }
  step = sequence.step_at(breach.trips_at, end)
  in_step = if sequence.steps > 1 { ", in step {step.with_commas()}" } else { "" }
  "{breach.check.label.lower_ascii()} at {when}{in_step}"
}

pub fn placing(window: Span, sequence: Sequence) -> Text {
  (first, last) = sequence.repetitions_of(window)
  (from, to) = (first.with_commas(), last.with_commas())
  match last - first {
    0 => "lies in repetition {from}"
    1 => "straddles repetitions {from} and {to}"
    else => "spans repetitions {from} to {to}"
  }
}

// What each of the image's axes adds to a peak of strength or slew. One that works against the
// others is negative.
fn sources(breach: Breach, sequence: Sequence, tilt: Tilt, places: Int) -> Text {
  parts = Axis.all.map(axis => {
    alone = Waveform(sequence, tilt.mix(breach.coil).only(axis))
    if breach.check == :slew { return alone.segment_at(breach.peak_at).slew() }
    millitesla(alone.level_at(breach.peak_at))
  })

  direction = parts.sum().sign()
  Axis.all
    .filter(axis => parts[Int(axis)] != 0.0)
    .map(axis => {
      amount = wording.fixed(parts[Int(axis)] * direction, places)
      "{amount} from {axis.label.lower_ascii()}"
    })
    .join(", ")
}
