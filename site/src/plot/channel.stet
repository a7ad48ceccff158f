// The four curves that are plotted for a coil.
import ../rules/area { Areas }
import ../rules/area_unit { AreaUnit }
import ../rules/drive { Drive }
import ../rules/limits { Check }
import ../rules/sequence { Span, Time }
import ../rules/waveform { Waveform, millitesla }
import ./turns { Extent, Turn, Turns }

// Each is held to a limit, except for the running area.
pub table Measure | check: Check? {
  strength        | :strength
  slew            | :slew
  heating         | :heating
  area            | none
}

pub fn Measure.label(self) -> Text { @check?.label else "Running area" }

// A curve's values times `factor` are in this unit, and are written to this many `places`.
pub data ShownUnit { label: Text, factor: F64, places: Int }

// The area's curves are in mT/m·ms whichever unit is chosen, so the choice changes only its labels.
pub fn Measure.shown_unit(self, for_areas: AreaUnit) -> ShownUnit {
  match @check {
    some(check) => ShownUnit { label: check.unit, factor: 1.0, places: check.places }
    none => ShownUnit {
      label: for_areas.label,
      factor: F64(for_areas.millionths) / 1e6,
      places: for_areas.places,
    }
  }
}

pub type Channel { pub readonly drive: Drive, pub readonly areas: Areas, turns: List<Turns> }

pub fn Channel.new(take drive: Drive) -> Channel {
  claim result.drive == drive and result.areas.waveform == drive.waveform

  areas = Areas(drive.waveform)
  Channel { turns: Measure.all.map(measure => turns_of(measure, drive, areas)), drive, areas }
}

// In the check's unit, or mT/m·ms. At a corner, the slew rate is that of the ramp that begins
// there.
pub fn Channel.value(self, measure: Measure, time: Time) -> F64 {
  match measure {
    :strength => millitesla(@drive.waveform.level_at(time))
    :slew if time == @drive.waveform.duration => 0.0
    :slew => @drive.waveform.segment_at(time).slew()
    :heating => @drive.rms(@drive.heat_at(time))
    :area => running_area(@areas, time)
  }
}

// The extent of the curve's turns inside a span. If it has none, it goes just one way there.
pub fn Channel.turns_in(self, measure: Measure, span: Span) -> Extent {
  @turns[Int(measure)].between(span.from, span.to)
}

fn running_area(areas: Areas, time: Time) -> F64 {
  F64(areas.running(time, :millitesla_ms)) / 1000.0
}

fn turns_of(measure: Measure, drive: Drive, areas: Areas) -> Turns {
  segments = drive.waveform.segments
  pass = drive.waveform.pass
  match measure {
    :strength =>
      Turns(segments.map(it => Turn { offset: it.start, value: millitesla(it.from) }), pass)
    :slew => Turns(segments.map(it => Turn { offset: it.start, value: it.slew() }), pass)
    :heating => {
      stops = drive.sweep.stops.map(it => Turn { offset: it.start, value: drive.rms(it.heat) })
      Turns(stops, pass, origin: drive.covered)
    }
    :area => area_turns(drive.waveform, areas)
  }
}

// The area turns where the strength crosses zero, which may be between two microseconds.
fn area_turns(waveform: Waveform, areas: Areas) -> Turns {
  var offsets = List<Time>()
  for segment in waveform.segments {
    if segment.from == 0 { offsets.push(segment.start) }
    if segment.from.sign() * segment.to.sign() < 0 {
      before_zero =
        segment.start + Int(i128(segment.length()) * segment.from / (segment.from - segment.to))
      offsets.extend([before_zero, before_zero + 1])
    }
  }

  drift = running_area(areas, waveform.duration) / F64(waveform.duration / waveform.pass)
  points = offsets.map(offset => Turn { offset, value: running_area(areas, offset) })
  Turns(points, waveform.pass, drift: drift)
}
