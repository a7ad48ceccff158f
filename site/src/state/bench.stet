// What's being tested: the sequence, its tilt and the limits, and all that follows from them.
import json { Json }
import storage
import ../plot/channel { Channel }
import ../rules/drive { drives_of, prolong }
import ../rules/findings { Findings }
import ../rules/limits { Check, Limit, Limits, RatedWindow }
import ../rules/notation
import ../rules/rows { rows_of }
import ../rules/samples { Sample }
import ../rules/sequence { Sequence }
import ../rules/tilt { Coil, Tilt }

// `sample` is none for the person's own sequence.
data Choice { sample: Sample? = Sample.echo_planar, tilt: Tilt = Tilt {} }
Choice is Json

// The limits and a pasted sequence are the same in every tab. What's open and how it's tilted are
// each tab's own, so that two tabs can be compared.
live saved_limits = storage.slot("limits", Limits {})
live saved_text = storage.slot<Text>("own sequence", "")
live choice = storage.slot("sample and tilt", Choice {}, area: :session)

pub live tilt = @choice.value.tilt
pub live limits = @saved_limits.value.with_rated_window()

pub live own: Sequence? = some(notation.parse(@saved_text.value).sequence) catch _ { none }

// If the person's own sequence has gone from storage, the first sample is open in its place.
pub live sample: Sample? = if @own is none {
  @choice.value.sample else Sample.echo_planar
} else {
  @choice.value.sample
}

pub live sequence = @sample?.sequence() else @own else panic("one of the two is open")

// This has its own value so that a change to any other limit doesn't slide the window again.
live window: RatedWindow = @limits.window

// These two have one item for each coil, in order.
live drives = drives_of(@sequence, @tilt, @window)
pub live channels = @drives.map(it => Channel(it))

pub live findings = Findings(@drives, @limits)
pub live breach_rows = rows_of(@findings.breaches, @sequence)

// What would be found if a sequence that passes kept repeating.
live prolonged_drives = prolong(@drives)

pub live prolonged_findings: Findings? = if @findings.breaches.is_empty() {
  Findings(@prolonged_drives, @limits)
} else {
  none
}

pub fn choose(chosen: Sample?) { @choice.change(it => it.sample = chosen) }

pub fn set_tilt(chosen: Tilt) { @choice.change(it => it.tilt = chosen) }

pub fn open_own(text: Str) {
  @saved_text.set(text)
  choose(none)
}

// Saved text that can't be read isn't in the list of sequences, so this is the only way to mend it.
pub fn sequence_text() -> Text {
  is_unreadable = @own is none and not @saved_text.value.is_empty()
  if @sample is some(open) and not is_unreadable { open.text() } else { @saved_text.value }
}

pub fn set_limit(coils: [Coil], check: Check, limit: Limit) {
  @saved_limits.change(it => it.set(coils, check, limit))
}

pub fn set_window(length: RatedWindow) { @saved_limits.change(it => it.window = length) }

pub fn share_limits() { @saved_limits.change(it => (it.y, it.z) = (it.x, it.x)) }
