// Corner points as text, as they come from a spreadsheet or a script:
//
//     name One pulse
//     repeat 100
//     period 5 ms
//     table pe -20 to 30 in 6
//     time_us  read  phase  slice
//     200      20    pe     0
//     1200     20    pe     0
//     1400     0     0      0
//
// This file goes through the lines and builds the sequence. Those in notation/ read the parts.
import ./notation/cells { cells_of, is_table_keyword, split_table }
import ./notation/headers { Headers }
import ./notation/listing { ListedCorner, ListedStrength, Listing }
import ./notation/mistakes { BadLine, Given, Mistake }
import ./notation/named_tables { NamedTables }
import ./notation/numbers { microseconds_in, strength_in, time_in }
import ./sequence { Sequence, Time }

// `rounded` counts the strengths that had digits finer than 0.001 mT/m, in all the steps.
pub data Parsed { sequence: Sequence, rounded: Int }

type Reader {
  line: Size = 1,
  name: Text = "Pasted sequence",
  repeats: Given<Int>? = none,
  period: Given<Time>? = none,
  headers: Headers = Headers(),
  tables: NamedTables = NamedTables(),
  listing: Listing = Listing(),
  rounded: Int = 0,
}

// Fails with a Mistake.
pub fn parse(text: Str) -> Parsed {
  var reader = Reader {}
  stopped_by = reader.take_lines(text)

  // This comes first, since a time may have been refused only for being read in the wrong unit.
  reader.headers.check_hidden()
  if stopped_by is some(mistake) { fail mistake }
  Parsed { sequence: reader.finish(), rounded: reader.rounded }
}

// Reads as far as the first line that has a mistake, and returns that mistake.
fn Reader.take_lines(edit self, text: Str) -> Mistake? {
  for index, line in text.lines() {
    @line = index + 1
    (content, comment) = line.cut('#')
    if content.is_blank() and comment is some(words) { @headers.take_comment(words, @line) }
    @take_line(content.trim()) catch bad { return Mistake { line: @line, message: bad.message } }
  }

  none
}

fn Reader.take_line(edit self, line: Str) {
  var words = line.words()
  first = words.next() else return
  rest = line[first.size..].trim()
  match first.lower_ascii() {
    "name" => if not rest.is_empty() { @name = rest.first_bytes(60) }
    "repeat" => @take_repeats(rest)
    "period" => @take_period(rest)
    word if is_table_keyword(word) => @take_table(line)
    word if word.starts_with("time") => @headers.take_header(line)
    else => @take_corner(line)
  }
}

fn Reader.take_repeats(edit self, text: Str) {
  if @repeats is not none { fail BadLine("There's already a repeat line.") }
  count = text.to_int() else 0
  if count < 1 {
    fail BadLine("Give repeat a whole number from 1 up, as in “repeat 500”.")
  }

  @repeats = Given { value: count, line: @line }
}

fn Reader.take_period(edit self, text: Str) {
  if @period is not none { fail BadLine("There's already a period line.") }
  advice = BadLine("Give period a number and a unit (us, ms or s), as in “period 20 ms”.")
  [number, unit] = text.words().list() else fail advice
  @period = Given { value: time_in(number, microseconds_in(unit) else fail advice), line: @line }
}

fn Reader.take_table(edit self, line: Str) {
  if @listing.last_time() is not none { fail BadLine("A table has to be above the corners.") }
  @tables.define(split_table(line), @line)
}

fn Reader.take_corner(edit self, line: Str) {
  [time, readout, phase, slice] =
    cells_of(line) else fail BadLine("A corner needs four numbers: time, read, phase and slice.")
  corner = ListedCorner {
    line: @line,
    time: time_in(time, @headers.settle_unit()),
    readout: @take_strength(readout),
    phase: @take_strength(phase),
    slice: @take_strength(slice),
  }

  @listing.add(corner, @tables.steps)
}

fn Reader.take_strength(edit self, cell: Str) -> ListedStrength {
  if @tables.multiple_in(cell) is some(multiple) {
    @rounded += multiple.rounded
    return :stepped(multiple.strengths)
  }

  (strength, is_changed) = strength_in(cell)
  if is_changed { @rounded += @tables.steps }
  :fixed(strength)
}

fn Reader.finish(self) -> Sequence {
  last_time: Time = @listing.last_time() else 0
  if last_time == 0 {
    fail Mistake { line: @line, message: "There has to be at least one corner after time 0." }
  }

  @listing.check_at_end(@tables.steps)
  period = @period else Given { value: last_time, line: @line }
  if period.value < last_time {
    fail period.mistake("The period ends before the last corner.")
  }

  @tables.check_at_end(period.value)

  steps = List.filled_by(@tables.steps, index => @listing.in_step(index, period.value))
  repeats = @repeats else Given { value: 1, line: @line }
  Sequence.from_steps(@name, steps, repeats.value)
    else fail repeats.mistake("That many repetitions would take over an hour.")
}
