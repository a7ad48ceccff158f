// How a peak is written, so that the verdict, the meters and the table all keep it on its own side
// of the limit.
import ../rules/breaches { Breach }
import ../rules/limits { Check, Limit, Limits }
import ../rules/loads { Load }
import ../rules/tilt { Coil }
import ./wording

pub data PeakFigure { text: Text, places: Int, limit: Limit }

pub fn breach_figure(breach: Breach, limits: Limits) -> PeakFigure {
  figure_of(breach.peak, breach.coil, breach.check, limits)
}

// A coil's peak over the whole sequence, as its meter writes it.
pub fn meter_figure(load: Load, limits: Limits) -> Text {
  figure_of(load.peak.value, load.coil, load.check, limits, is_over: load.is_over).text
}

fn figure_of(
  peak: F64,
  coil: Coil,
  check: Check,
  limits: Limits,
  is_over: Bool = true,
) -> PeakFigure {
  limit = limits.rating(coil).limit(check)

  // If the usual places would round the peak across its limit, it gets the limit's three.
  places = if reads_as_over(peak, check.places, limit) == is_over { check.places } else { 3 }

  // A peak that's too little over to show even then is written as in ">40".
  text = if is_over and not reads_as_over(peak, places, limit) {
    ">{wording.brief(F64(limit))}"
  } else {
    wording.fixed(peak, places)
  }

  PeakFigure { text, places, limit }
}

fn reads_as_over(peak: F64, places: Int, limit: Limit) -> Bool {
  wording.in_last_place(peak, places) * Int(10).pow(3 - places) > limit.units
}
