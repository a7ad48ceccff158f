// One plot: a measure of one or more coils, on a scale that they share.
import ../rules/area_unit { AreaUnit }
import ../rules/heat { heat_allowance }
import ../rules/limits { Check, Limits }
import ../rules/sequence { Time }
import ../rules/tilt { Coil }
import ../rules/waveform { millitesla }
import ./channel { Channel, Measure }
import ./outline { Column, Frame, columns_of, fine_columns }
import ./turns { Extent }
import ./viewport { Viewport, round_step }
import ./wording

// `stripes` marks where the curve is over its limit.
pub data Trace { key coil: Coil, outline: Text, limit: F64?, stripes: Text }

// The plotted area starts from zero at the first repetition in view. Otherwise, what spoilers have
// built up over minutes would flatten the pulses that are on screen. Repetitions count from 1.
pub data AreaOrigin { time: Time, repetition: Int }

fn AreaOrigin.new(viewport: Viewport, period: Time) -> AreaOrigin {
  finished = viewport.span().from / period
  AreaOrigin { time: finished * period, repetition: finished + 1 }
}

pub data Lane { measure: Measure, area_origin: AreaOrigin, frame: Frame, traces: List<Trace> }

pub fn Lane.new(
  channels: [Channel],
  coils: [Coil],
  measure: Measure,
  limits: Limits,
  viewport: Viewport,
  most_columns: Int = fine_columns,
) -> Lane {
  // Every coil has the same period.
  area_origin = AreaOrigin(viewport, channels[0].drive.period)
  curves = coils.map(coil => {
    source = channels[Int(coil)]
    zero = if measure == :area { source.value(:area, area_origin.time) } else { 0.0 }
    columns_of(source, measure, viewport.span(), baseline: zero, most_columns: most_columns)
  })

  scale = match measure.check {
    some(check) => scale_for_check(channels, check, limits)
    none => scale_for_areas(curves)
  }

  frame = Frame { viewport, scale }
  allowance = if measure == :heating { millitesla(heat_allowance) } else { 0.0 }
  traces = List.filled_by(coils.size, i => {
    limit = measure.check.map(check => F64(limits.rating(coils[i]).limit(check)))
    stripes = limit.map(it => frame.stripes(curves[i], it + allowance)) else ""
    Trace { coil: coils[i], outline: frame.outline(curves[i]), limit, stripes }
  })

  Lane { measure, area_origin, frame, traces }
}

// What a coil's curve reads at a time. An area isn't taken from its curve, which has been rounded
// in mT/m·ms already.
pub fn Lane.figure_at(self, channel: Channel, time: Time, for_areas: AreaUnit) -> Text {
  match @measure.check {
    some(check) => wording.fixed(channel.value(@measure, time), check.places)
    none => {
      before = channel.areas.running(@area_origin.time, for_areas)
      wording.area(channel.areas.running(time, for_areas) - before, for_areas)
    }
  }
}

// This goes by the whole sequence and all the coils, so it holds still while the view moves. A
// limit that's far above the curves is left off, rather than squash them.
fn scale_for_check(channels: [Channel], check: Check, limits: Limits) -> Extent {
  peak = channels.map(channel => channel.drive.peak(check).value).max() else 0.0
  all_limits = Coil.all.map(coil => F64(limits.rating(coil).limit(check)))
  near_limit = all_limits.filter(limit => peak == 0.0 or limit <= 4.0 * peak).max() else 0.0
  top = 1.15 * max(peak, near_limit)
  Extent { low: if check == :heating { -0.04 * top } else { -top }, high: top }
}

fn scale_for_areas(curves: [List<Column>]) -> Extent {
  var reach = Extent { low: -0.1, high: 0.1 }
  for columns in curves {
    for column in columns { reach = reach.join(column.extent) }
  }

  margin = 0.08 * (reach.high - reach.low)
  Extent { low: reach.low - margin, high: reach.high + margin }
}

// `value` is in the unit that's shown, and `y` is its height in the frame.
pub data Tick { value: F64, y: F64 }

// Round values to label up the side, in a unit of which the measure's own is `factor`.
pub fn Lane.ticks(self, factor: F64) -> List<Tick> {
  scale = Extent { low: @frame.scale.low * factor, high: @frame.scale.high * factor }
  step = round_step((scale.high - scale.low) / 5.0)
  first = (scale.low / step).ceil()
  values = List.filled_by(6, i => (first + F64(i)) * step).filter(value => value <= scale.high)
  values.map(value => Tick { value, y: @frame.y(value / factor) })
}
