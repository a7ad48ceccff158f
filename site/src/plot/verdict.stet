// Says in words whether the sequence trips an amplifier, and why.
import ../rules/breaches { Breach }
import ../rules/limits { Limits }
import ../rules/loads { Load }
import ../rules/sequence { Sequence, Span }
import ../rules/tilt { Axis, Tilt }
import ../rules/waveform { Waveform, millitesla }
import ./channel { measure_of }
import ./wording

// `span` is the place that the verdict is about.
pub data Verdict { trips: Bool, headline: Text, detail: Text, span: Span }

pub fn all_clear(loads: [Load]) -> Verdict {
  closest = loads.min_by(load => -load.ratio) else panic("every coil has its loads")
  what = "{closest.check.label.lower_ascii()} on {closest.coil.label}"
  Verdict {
    trips: false,
    headline: "All three coils stay within their limits",
    detail: "The closest is {what}, at {wording.percent(closest.ratio, false)} of its limit.",
    span: closest.peak.span,
  }
}

// Explains the first breach, and names whatever else is over.
pub fn tripped(
  first: Breach,
  loads: [Load],
  sequence: Sequence,
  tilt: Tilt,
  limits: Limits,
) -> Verdict {
  check = first.check
  peak = wording.fixed(first.peak, measure_of(check).places)
  limit = wording.brief(F64(limits.rating(first.coil).limit(check)))
  reach = "reaches {peak} {check.unit}, against a limit of {limit}"
  var detail = if check == :heating {
    "Its hottest window {reach}, and {placing(first.span, sequence)}."
  } else {
    "It {reach}: {sources(first, sequence, tilt)}."
  }

  others = loads.filter(load => load.is_over and (load.coil, load.check) != (first.coil, check))
  if not others.is_empty() {
    names = others.map(load => "{load.coil.label} {load.check.label.lower_ascii()}")
    detail.add(" Also over: {names.join(", ")}.")
  }

  when = if first.trips_at == 0 { "the very start" } else { wording.time(first.trips_at) }
  headline = "The {first.coil.label} coil trips on {check.label.lower_ascii()} at {when}"
  Verdict { trips: true, headline, detail, span: first.span }
}

pub fn placing(window: Span, sequence: Sequence) -> Text {
  (first, last) = sequence.repetitions_of(window)
  match last - first {
    0 => "lies in repetition {first}"
    1 => "straddles repetitions {first} and {last}"
    else => "spans repetitions {first} to {last.with_commas()}"
  }
}

// What each of the image's axes adds to a peak of strength or slew. One that works against the
// others is negative.
fn sources(breach: Breach, sequence: Sequence, tilt: Tilt) -> Text {
  parts = Axis.all.map(axis => {
    alone = Waveform(sequence, tilt.mix(breach.coil).only(axis))
    if breach.check == :slew { return alone.segment_at(breach.peak_at).slew() }
    millitesla(alone.level_at(breach.peak_at))
  })

  direction = parts.sum().sign()
  Axis.all
    .filter(axis => parts[Int(axis)] != 0.0)
    .map(axis => {
      amount = wording.fixed(parts[Int(axis)] * direction, measure_of(breach.check).places)
      "{amount} from {axis.label.lower_ascii()}"
    })
    .join(", ")
}
