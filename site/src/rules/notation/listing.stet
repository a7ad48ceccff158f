// The corners as a text lists them, each of which stands for one in every step.
import ../sequence { Corner, Strength, Time }
import ./mistakes { BadLine, Mistake, broken_in_step }

// With more corners than this, the page would stall at each change of tilt.
const most_corners = 20_000
const most_corners_in_all_steps = 50_000

pub type ListedStrength = fixed(Strength) | stepped(List<Strength>)

fn ListedStrength.in_step(self, index: Int) -> Strength {
  match self {
    :fixed(strength) => strength
    :stepped(strengths) => strengths[index]
  }
}

pub data ListedCorner {
  line: Size,
  time: Time,
  readout: ListedStrength,
  phase: ListedStrength,
  slice: ListedStrength,
}

fn ListedCorner.in_step(self, index: Int) -> Corner {
  Corner {
    time: @time,
    readout: @readout.in_step(index),
    phase: @phase.in_step(index),
    slice: @slice.in_step(index),
  }
}

// What to say if the corner isn't at rest in every step, as `rule` needs it to be.
fn ListedCorner.unless_at_rest(self, steps: Int, rule: Str) -> Text? {
  for index in 0..steps {
    if @in_step(index).is_at_rest() { continue }
    return if steps == 1 { rule } else { broken_in_step(rule, index + 1) }
  }

  none
}

pub type Listing { corners: List<ListedCorner> = [] }

pub fn Listing.new() -> Listing { Listing {} }

pub fn Listing.last_time(self) -> Time? { @corners.last()?.time }

pub fn Listing.add(edit self, take corner: ListedCorner, steps: Int) {
  if @last_time() is some(previous) and corner.time <= previous {
    fail BadLine("Each corner has to be later than the last. Even a jump takes at least 1 µs.")
  }

  start_rule = "Every axis has to start from 0, or its slew rate would be infinite."
  if corner.time == 0 and corner.unless_at_rest(steps, start_rule) is some(message) {
    fail BadLine(message)
  }

  @corners.push(corner)
  if @corners.size > most_corners {
    fail BadLine("The text can list up to {most_corners.with_commas()} corners.")
  }

  if @corners.size * steps > most_corners_in_all_steps {
    fail BadLine("Corners times steps can be up to {most_corners_in_all_steps.with_commas()}.")
  }
}

pub fn Listing.check_at_end(self, steps: Int) {
  last = @corners.last() else return
  end_rule = "The last corner has to bring every axis back to 0."
  if last.unless_at_rest(steps, end_rule) is some(message) {
    fail Mistake { line: last.line, message }
  }
}

// One step's corners, with those at rest that the text may leave out, at its start and its end.
pub fn Listing.in_step(self, index: Int, period: Time) -> List<Corner> {
  var played = @corners.map(corner => corner.in_step(index))
  if played.first()?.time != 0 { played.insert(0, Corner { time: 0 }) }
  if played.last()?.time != period { played.push(Corner { time: period }) }
  played
}
