// What's being tested: the sequence, its tilt and the limits, and all that follows from them.
import ../plot/channel { Channel }
import ../rules/breaches { find_breaches }
import ../rules/drive { Drive }
import ../rules/limits { Check, Limit, Limits, WindowLength }
import ../rules/loads { loads_on }
import ../rules/notation
import ../rules/samples { Sample }
import ../rules/sequence { Sequence }
import ../rules/tilt { Coil, Tilt }

// The sample that's open, or none for the person's own sequence.
pub var sample: Sample? = Sample.echo_planar
var own_text = ""
pub var tilt = Tilt {}
pub var limits = Limits {}

pub live own: Sequence? = some(notation.parse(@own_text).sequence) catch _ { none }
pub live sequence = @sample?.sequence() else @own else Sample.echo_planar.sequence()

// This has its own value so that a change to any other limit doesn't slide the window again.
live window = @limits.window

// These two have one item for each coil, in order.
live drives = Coil.all.map(coil => Drive(@sequence, @tilt, coil, @window))
pub live channels = @drives.map(it => Channel(it))

pub live loads = @drives.flat_map(it => loads_on(it, @limits))
pub live breaches = find_breaches(@drives, @limits)

pub fn choose(chosen: Sample?) { @sample = chosen }

pub fn open_own(text: Str) {
  @own_text = text
  choose(none)
}

pub fn sequence_text() -> Text {
  if @sample is none { @own_text } else { notation.write(@sequence) }
}

pub fn set_limit(coils: [Coil], check: Check, limit: Limit) { @limits.set(coils, check, limit) }

pub fn set_window(length: WindowLength) { @limits.window = length }

pub fn share_limits() { @limits = Limits { ..@limits, y: @limits.x, z: @limits.x } }

pub fn set_tilt(chosen: Tilt) { @tilt = chosen }
