// Corner points as text, as they come from a spreadsheet or a script:
//
//     name One pulse
//     repeat 100
//     period 5 ms
//     time_us  read  phase  slice
//     200      20    0      0
//     1200     20    0      0
//     1400     0     0      0
import ./limits { Thousandths }
import ./sequence { Corner, Sequence, Strength, Time, longest_time, strongest }

// With more corners than this, the page would stall at each change of tilt.
pub const most_corners = 20_000

// Lines count from 1.
pub data Mistake { line: Size, message: Text }

// `rounded` counts the strengths that had digits finer than 0.001 mT/m.
pub data Parsed { sequence: Sequence, rounded: Int }

// A value, and the line to blame for it.
data Given<T> { value: T, line: Size }

type Reader {
  line: Size = 1,
  name: Text = "Pasted sequence",
  repeats: Given<Int>? = none,
  period: Given<Time>? = none,
  time_unit: Int? = none,  // The first header or corner settles this.
  corners: List<Corner> = [],
  last_corner_line: Size = 1,
  rounded: Int = 0,
}

pub fn parse(text: Str) -> Parsed {
  var reader = Reader {}
  for index, line in text.lines() {
    reader.line = index + 1
    (content, _) = line.cut('#')
    reader.take_line(content.trim())
  }

  Parsed { sequence: reader.finish(), rounded: reader.rounded }
}

fn Reader.mistake(self, message: Str) -> Mistake { Mistake { line: @line, message } }

fn Reader.take_line(edit self, line: Str) {
  words = line.words().list()
  first = words.first() else return
  rest = line[first.size..].trim()
  match first.lower_ascii() {
    "name" => if not rest.is_empty() { @name = rest.first_bytes(60) }
    "repeat" => @take_repeats(rest)
    "period" => @take_period(rest)
    word if word.starts_with("time") => @take_header(cells_of(line.lower_ascii()))
    else => @take_corner(cells_of(line))
  }
}

// A line has just one kind of separator, so a decimal comma is never taken for a new column.
fn cells_of(line: Str) -> List<Str> {
  cells = if line.has(';') {
    line.split(';').list()
  } else if line.has(',') {
    line.split(',').list()
  } else {
    line.words().list()
  }

  cells.map(cell => cell.trim())
}

fn Reader.take_repeats(edit self, text: Str) {
  if @repeats is not none { fail @mistake("There's already a repeat line.") }
  count = text.to_int() else 0
  if count < 1 {
    fail @mistake("Give repeat a whole number from 1 up, as in “repeat 500”.")
  }

  @repeats = Given { value: count, line: @line }
}

fn Reader.take_period(edit self, text: Str) {
  if @period is not none { fail @mistake("There's already a period line.") }
  advice = @mistake("Give period a number and a unit (us, ms or s), as in “period 20 ms”.")
  [number, unit] = text.words().list() else fail advice
  @period = Given { value: @time(number, microseconds_in(unit) else fail advice), line: @line }
}

// The columns' names are checked, since in another order they'd be played on the wrong coils.
fn Reader.take_header(edit self, cells: [Str]) {
  advice = @mistake("A header is time_us, time_ms or time_s, and then read, phase and slice.")
  axes = cells[1..].join(" ")
  if axes is not ("read phase slice" | "x y z" | "gx gy gz") { fail advice }
  unit = microseconds_in(cells[0].strip_prefix("time_") else "") else fail advice
  if @time_unit is some(settled) and settled != unit {
    fail @mistake("Every time has to be in one unit, so give just one header, above the corners.")
  }

  @time_unit = unit
}

table microseconds_in(unit: Str) -> Int? {
  "us" or "µs" => 1
  "ms"         => 1000
  "s"          => 1_000_000
  else         => none
}

fn Reader.take_corner(edit self, cells: [Str]) {
  [time, readout, phase, slice] =
    cells else fail @mistake("A corner needs four numbers: time, read, phase and slice.")
  unit = @time_unit else 1
  @time_unit = unit
  corner = Corner {
    time: @time(time, unit),
    readout: @strength(readout),
    phase: @strength(phase),
    slice: @strength(slice),
  }

  if @corners.last() is some(previous) and corner.time <= previous.time {
    fail @mistake("Each corner has to be later than the last. Even a jump takes at least 1 µs.")
  }

  if corner.time == 0 and not corner.is_at_rest() {
    fail @mistake("Every axis has to start from 0, or its slew rate would be infinite.")
  }

  if @corners.size == most_corners {
    fail @mistake("The text can list up to {most_corners.with_commas()} corners.")
  }

  @corners.push(corner)
  @last_corner_line = @line
}

fn Reader.number(self, text: Str) -> F64 {
  text.replace("−", "-").to_float() else fail @mistake("“{text.first_bytes(24)}” isn't a number.")
}

fn Reader.time(self, text: Str, unit: Int) -> Time {
  exact = @number(text) * F64(unit)
  whole =
    exact.round().to_int(0, longest_time) else fail @mistake("A time has to be from 0 to 1 hour.")
  if not is_whole(exact) {
    fail @mistake("A time has to be a whole number of microseconds.")
  }

  whole
}

fn Reader.strength(edit self, text: Str) -> Strength {
  exact = @number(text) * 1000.0
  if not is_whole(exact) { @rounded += 1 }
  exact.round().to_int(-strongest, strongest)
    else fail @mistake("A strength has to be within ±1,000 mT/m.")
}

// This allows for the error in a float such as 0.007 × 1000.
fn is_whole(number: F64) -> Bool { (number - number.round()).abs() < 1e-5 }

// Adds the corners at rest that the text may leave out, at the start and at the end of the period.
fn Reader.finish(self) -> Sequence {
  last = @corners.last() else Corner { time: 0 }
  if last.time == 0 {
    fail @mistake("There has to be at least one corner after time 0.")
  }

  if not last.is_at_rest() {
    fail Mistake {
      line: @last_corner_line,
      message: "The last corner has to bring every axis back to 0.",
    }
  }

  var corners = copy @corners
  if corners[0].time > 0 { corners.insert(0, Corner { time: 0 }) }
  if @period is some(period) and period.value != last.time {
    if period.value < last.time {
      fail Mistake { line: period.line, message: "The period ends before the last corner." }
    }

    corners.push(Corner { time: period.value })
  }

  repeats = @repeats else Given { value: 1, line: @line }
  Sequence.from_corners(@name, corners, repeats.value) else fail Mistake {
    line: repeats.line,
    message: "That many repetitions would take over an hour.",
  }
}

pub fn write(sequence: Sequence) -> Text {
  var text = "name {sequence.name}\nrepeat {sequence.repeats}\n"
  text.add(row(["time_us", "read", "phase", "slice"]))
  for corner in sequence.corners {
    strengths =
      [corner.readout, corner.phase, corner.slice].map(strength => "{Thousandths.units(strength)}")
    text.add(row(["{corner.time}"] + strengths))
  }

  text
}

fn row(cells: [Text]) -> Text { cells.map(cell => cell.pad_start(10)).join("") + "\n" }
