// Corner points as text, as they come from a spreadsheet or a script:
//
//     name One pulse
//     repeat 100
//     period 5 ms
//     table pe -20 to 30 in 6
//     time_us  read  phase  slice
//     200      20    pe     0
//     1200     20    pe     0
//     1400     0     0      0
import unicode
import ./notation/cells { TableLine, cells_of, is_table_keyword, split_table }
import ./notation/headers { Headers }
import ./notation/mistakes { BadLine, Given, Mistake, quoted }
import ./notation/numbers {
  exact_in, factor_and_name, microseconds_in, strength_in, strength_rule, time_in,
}
import ./sequence { Corner, Sequence, Strength, Time, longest_time }
import ./tables { Table }

// With more corners than this, the page would stall at each change of tilt.
pub const most_corners = 20_000
const most_corners_in_all_steps = 50_000

// `rounded` counts the strengths that had digits finer than 0.001 mT/m, in all the steps.
pub data Parsed { sequence: Sequence, rounded: Int }

type Reader {
  line: Size = 1,
  name: Text = "Pasted sequence",
  repeats: Given<Int>? = none,
  period: Given<Time>? = none,
  headers: Headers = Headers(),
  tables: Map<Text, Given<Table>> = Map(),  // By their names in lower case.
  steps: List<List<Corner>> = [[]],         // The corners so far, as each step plays them.
  last_corner_line: Size = 1,
  rounded: Int = 0,
}

// Fails with a Mistake.
pub fn parse(text: Str) -> Parsed {
  var reader = Reader {}
  stopped_by = reader.take_lines(text)

  // This comes first, since a time may have been refused only for being read in the wrong unit.
  reader.headers.check_hidden()
  if stopped_by is some(mistake) { fail mistake }
  Parsed { sequence: reader.finish(), rounded: reader.rounded }
}

// Reads as far as the first line that has a mistake, and returns that mistake.
fn Reader.take_lines(edit self, text: Str) -> Mistake? {
  for index, line in text.lines() {
    @line = index + 1
    (content, comment) = line.cut('#')
    if content.is_blank() and comment is some(words) { @headers.take_comment(words, @line) }
    @take_line(content.trim()) catch bad { return Mistake { line: @line, message: bad.message } }
  }

  none
}

fn Reader.take_line(edit self, line: Str) {
  words = line.words().list()
  first = words.first() else return
  rest = line[first.size..].trim()
  match first.lower_ascii() {
    "name" => if not rest.is_empty() { @name = rest.first_bytes(60) }
    "repeat" => @take_repeats(rest)
    "period" => @take_period(rest)
    word if is_table_keyword(word) => @take_table(split_table(line))
    word if word.starts_with("time") => @headers.take_header(line)
    else => @take_corner(cells_of(line))
  }
}

fn Reader.take_repeats(edit self, text: Str) {
  if @repeats is not none { fail BadLine("There's already a repeat line.") }
  count = text.to_int() else 0
  if count < 1 {
    fail BadLine("Give repeat a whole number from 1 up, as in “repeat 500”.")
  }

  @repeats = Given { value: count, line: @line }
}

fn Reader.take_period(edit self, text: Str) {
  if @period is not none { fail BadLine("There's already a period line.") }
  advice = BadLine("Give period a number and a unit (us, ms or s), as in “period 20 ms”.")
  [number, unit] = text.words().list() else fail advice
  @period = Given { value: time_in(number, microseconds_in(unit) else fail advice), line: @line }
}

fn Reader.take_table(edit self, line: TableLine) {
  if not @steps[0].is_empty() { fail BadLine("A table has to be above the corners.") }
  name = line.name
  if not is_name(name) {
    fail BadLine("Give a table a name of letters alone, as in “table pe 30 0 -30”.")
  }

  if @tables.has(unicode.fold_simple(name)) {
    fail BadLine("There's already a table named {quoted(name)}.")
  }

  given = @table_of(line.values) else fail BadLine("A table has to have from 2 to 4,096 steps.")
  if @tables.size == 0 { @steps = List.filled(given.steps, List<Corner>()) }
  if given.steps != @steps.size {
    fail BadLine("Every table has to have {@steps.size.with_commas()} steps, as the first does.")
  }

  @tables[unicode.fold_simple(name)] = Given { value: given, line: @line }
}

fn is_name(text: Str) -> Bool {
  not text.is_empty() and text.chars.all(it => unicode.is_letter(it))
}

// This is none if there are too few steps, or too many.
fn Reader.table_of(self, cells: [Text]) -> Table? {
  if not cells.any(cell => cell.lower_ascii() is "to" | "in") {
    return tables.listed(cells.map(cell => exact_in(cell)))
  }

  advice = BadLine("Give evenly spaced values as in “table pe -20 to 30 in 6”.")
  [from, to_word, to, in_word, count] = cells else fail advice
  if to_word.lower_ascii() != "to" or in_word.lower_ascii() != "in" { fail advice }
  tables.spaced(exact_in(from), exact_in(to), count.to_int() else fail advice)
}

// A corner's strength on one axis.
type Cell = fixed(Strength) | stepped(List<Strength>)

fn Cell.in_step(self, index: Int) -> Strength {
  match self {
    :fixed(strength) => strength
    :stepped(strengths) => strengths[index]
  }
}

fn Reader.take_corner(edit self, cells: [Str]) {
  [time, readout, phase, slice] =
    cells else fail BadLine("A corner needs four numbers: time, read, phase and slice.")
  at = time_in(time, @headers.settle_unit())
  (on_readout, on_phase, on_slice) = (@cell(readout), @cell(phase), @cell(slice))
  if @steps[0].last() is some(previous) and at <= previous.time {
    fail BadLine("Each corner has to be later than the last. Even a jump takes at least 1 µs.")
  }

  for index, edit step in @steps {
    step.push(Corner {
      time: at,
      readout: on_readout.in_step(index),
      phase: on_phase.in_step(index),
      slice: on_slice.in_step(index),
    })
  }

  @last_corner_line = @line
  if at == 0 and @restless_step() is some(step) {
    fail BadLine(
      @broken("Every axis has to start from 0, or its slew rate would be infinite.", step)
    )
  }

  if @steps[0].size > most_corners {
    fail BadLine("The text can list up to {most_corners.with_commas()} corners.")
  }

  if @steps[0].size * @steps.size > most_corners_in_all_steps {
    fail BadLine("Corners times steps can be up to {most_corners_in_all_steps.with_commas()}.")
  }
}

// The first step in which the latest corner isn't at rest, counting from 1.
fn Reader.restless_step(self) -> Int? {
  (try @steps.find_where(step => not step[step.size - 1].is_at_rest())) + 1
}

fn Reader.broken(self, rule: Str, step: Int) -> Text {
  if @steps.size == 1 { rule } else { "{rule} Step {step.with_commas()} breaks that rule." }
}

// A number, or a table's name, which may have a minus sign or a factor before it.
fn Reader.cell(edit self, text: Str) -> Cell {
  if @tables.size == 0 { return @fixed_cell(text) }
  (factor, name) = factor_and_name(text.replace("−", "-"))
  if not is_name(name) { return @fixed_cell(text) }

  (exact, unknown) = (exact_in(factor), BadLine("There's no table named {quoted(name)}."))
  edit given = @tables.get(unicode.fold_simple(name)) else fail unknown
  multiple = given.value.times(exact) catch e { fail BadLine(@broken(strength_rule, e.step)) }
  @rounded += multiple.rounded
  :stepped(multiple.strengths)
}

fn Reader.fixed_cell(edit self, text: Str) -> Cell {
  (strength, is_changed) = strength_in(text)
  if is_changed { @rounded += @steps.size }
  :fixed(strength)
}

// Adds the corners at rest that the text may leave out, at the start and at the end of the period.
fn Reader.finish(self) -> Sequence {
  last = @steps[0].last() else Corner { time: 0 }
  if last.time == 0 {
    fail Mistake { line: @line, message: "There has to be at least one corner after time 0." }
  }

  if @restless_step() is some(step) {
    message = @broken("The last corner has to bring every axis back to 0.", step)
    fail Mistake { line: @last_corner_line, message }
  }

  period = @period else Given { value: last.time, line: @line }
  if period.value < last.time {
    fail Mistake { line: period.line, message: "The period ends before the last corner." }
  }

  for name, given in @tables {
    if not given.value.is_used() {
      fail Mistake { line: given.line, message: "No corner uses the table {quoted(name)}." }
    }

    if period.value * given.value.steps > longest_time {
      fail Mistake { line: given.line, message: "That many steps would take over an hour." }
    }
  }

  var steps = copy @steps
  for edit corners in steps {
    if corners[0].time > 0 { corners.insert(0, Corner { time: 0 }) }
    if period.value > last.time { corners.push(Corner { time: period.value }) }
  }

  repeats = @repeats else Given { value: 1, line: @line }
  Sequence.from_steps(@name, steps, repeats.value) else fail Mistake {
    line: repeats.line,
    message: "That many repetitions would take over an hour.",
  }
}
