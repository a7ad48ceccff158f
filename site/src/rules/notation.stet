// Corner points as text, as they come from a spreadsheet or a script:
//
//     name One pulse
//     repeat 100
//     period 5 ms
//     table pe -20 to 30 in 6
//     time_us  read  phase  slice
//     200      20    pe     0
//     1200     20    pe     0
//     1400     0     0      0
import unicode
import ./exact { Exact, read_exact, read_written }
import ./notation/cells { TableLine, cells_of, is_table_keyword, split_table }
import ./sequence { Corner, Sequence, Strength, Time, longest_time }
import ./tables { Table }

// With more corners than this, the page would stall at each change of tilt.
pub const most_corners = 20_000
const most_corners_in_all_steps = 50_000

// Lines count from 1.
pub data Mistake { line: Size, message: Text }

// `rounded` counts the strengths that had digits finer than 0.001 mT/m, in all the steps.
pub data Parsed { sequence: Sequence, rounded: Int }

// A value, and the line to blame for it.
data Given<T> { value: T, line: Size }

type Reader {
  line: Size = 1,
  name: Text = "Pasted sequence",
  repeats: Given<Int>? = none,
  period: Given<Time>? = none,
  time_unit: Int? = none,                   // The first header or corner settles this.
  tables: Map<Text, Given<Table>> = Map(),  // By their names in lower case.
  steps: List<List<Corner>> = [[]],         // The corners so far, as each step plays them.
  last_corner_line: Size = 1,
  rounded: Int = 0,

  // The unit of each header that's behind a #, or none if it would be refused as a header.
  hidden_units: List<Given<Int?>> = [],
}

pub fn parse(text: Str) -> Parsed {
  var reader = Reader {}
  for index, line in text.lines() {
    reader.line = index + 1
    (content, comment) = line.cut('#')
    if content.is_blank() and comment is some(words) { reader.take_comment(words) }
    reader.take_line(content.trim()) catch mistake {
      // A time that was read in the wrong unit may be refused, and then the header is to blame.
      reader.check_hidden_headers()
      fail mistake
    }
  }

  reader.check_hidden_headers()
  Parsed { sequence: reader.finish(), rounded: reader.rounded }
}

fn Reader.mistake(self, message: Str) -> Mistake { Mistake { line: @line, message } }

fn Reader.take_line(edit self, line: Str) {
  words = line.words().list()
  first = words.first() else return
  rest = line[first.size..].trim()
  match first.lower_ascii() {
    "name" => if not rest.is_empty() { @name = rest.first_bytes(60) }
    "repeat" => @take_repeats(rest)
    "period" => @take_period(rest)
    word if is_table_keyword(word) => @take_table(split_table(line))
    word if word.starts_with("time") => @take_header(line)
    else => @take_corner(cells_of(line))
  }
}

fn Reader.take_repeats(edit self, text: Str) {
  if @repeats is not none { fail @mistake("There's already a repeat line.") }
  count = text.to_int() else 0
  if count < 1 {
    fail @mistake("Give repeat a whole number from 1 up, as in “repeat 500”.")
  }

  @repeats = Given { value: count, line: @line }
}

fn Reader.take_period(edit self, text: Str) {
  if @period is not none { fail @mistake("There's already a period line.") }
  advice = @mistake("Give period a number and a unit (us, ms or s), as in “period 20 ms”.")
  [number, unit] = text.words().list() else fail advice
  @period = Given { value: @time(number, microseconds_in(unit) else fail advice), line: @line }
}

fn Reader.take_header(edit self, line: Str) {
  advice = @mistake("A header is time_us, time_ms or time_s, and then read, phase and slice.")
  unit = header_unit(line) else fail advice
  if @time_unit is some(settled) and settled != unit {
    fail @mistake("Every time has to be in one unit, so give just one header, above the corners.")
  }

  @time_unit = unit
}

// The columns' names are checked, since in another order they'd be played on the wrong coils.
fn header_unit(line: Str) -> Int? {
  lowered = line.lower_ascii()
  cells = cells_of(lowered)
  if cells[1..].join(" ") is not ("read phase slice" | "x y z" | "gx gy gz") { return none }
  microseconds_in(try cells[0].strip_prefix("time_"))
}

// A script may write its header behind a #, as NumPy does.
fn Reader.take_comment(edit self, comment: Str) {
  if not unicode.trim(comment).lower_ascii().starts_with("time_") { return }
  @hidden_units.push(Given { value: header_unit(comment.cut('#').0), line: @line })
}

// A header changes nothing only if it's well formed, and gives the unit that the text has anyway.
fn Reader.check_hidden_headers(self) {
  for unit in @hidden_units {
    if unit.value is none or (@time_unit is not none and unit.value != @time_unit) {
      fail Mistake {
        line: unit.line,
        message: "This looks like a header behind a #. Remove the #, or the whole line.",
      }
    }
  }
}

table microseconds_in(unit: Str) -> Int? {
  "us" or "µs" => 1
  "ms"         => 1000
  "s"          => 1_000_000
  else         => none
}

fn Reader.take_table(edit self, line: TableLine) {
  if not @steps[0].is_empty() { fail @mistake("A table has to be above the corners.") }
  name = line.name
  if not is_name(name) {
    fail @mistake("Give a table a name of letters alone, as in “table pe 30 0 -30”.")
  }

  if @tables.has(unicode.fold_simple(name)) {
    fail @mistake("There's already a table named {quoted(name)}.")
  }

  given = @table_of(line.values) else fail @mistake("A table has to have from 2 to 4,096 steps.")
  if @tables.size == 0 { @steps = List.filled(given.steps, List<Corner>()) }
  if given.steps != @steps.size {
    fail @mistake("Every table has to have {@steps.size.with_commas()} steps, as the first does.")
  }

  @tables[unicode.fold_simple(name)] = Given { value: given, line: @line }
}

fn is_name(text: Str) -> Bool {
  not text.is_empty() and text.chars.all(it => unicode.is_letter(it))
}

// This is none if there are too few steps, or too many.
fn Reader.table_of(self, cells: [Text]) -> Table? {
  if not cells.any(cell => cell.lower_ascii() is "to" | "in") {
    return tables.listed(cells.map(cell => @exact(cell)))
  }

  advice = @mistake("Give evenly spaced values as in “table pe -20 to 30 in 6”.")
  [from, to_word, to, in_word, count] = cells else fail advice
  if to_word.lower_ascii() != "to" or in_word.lower_ascii() != "in" { fail advice }
  tables.spaced(@exact(from), @exact(to), count.to_int() else fail advice)
}

// A corner's strength on one axis.
type Cell = fixed(Strength) | stepped(List<Strength>)

fn Cell.in_step(self, index: Int) -> Strength {
  match self {
    :fixed(strength) => strength
    :stepped(strengths) => strengths[index]
  }
}

fn Reader.take_corner(edit self, cells: [Str]) {
  [time, readout, phase, slice] =
    cells else fail @mistake("A corner needs four numbers: time, read, phase and slice.")
  unit = @time_unit else 1
  @time_unit = unit
  at = @time(time, unit)
  (on_readout, on_phase, on_slice) = (@cell(readout), @cell(phase), @cell(slice))
  if @steps[0].last() is some(previous) and at <= previous.time {
    fail @mistake("Each corner has to be later than the last. Even a jump takes at least 1 µs.")
  }

  for index, edit step in @steps {
    step.push(Corner {
      time: at,
      readout: on_readout.in_step(index),
      phase: on_phase.in_step(index),
      slice: on_slice.in_step(index),
    })
  }

  @last_corner_line = @line
  if at == 0 {
    @check_at_rest("Every axis has to start from 0, or its slew rate would be infinite.")
  }

  if @steps[0].size > most_corners {
    fail @mistake("The text can list up to {most_corners.with_commas()} corners.")
  }

  if @steps[0].size * @steps.size > most_corners_in_all_steps {
    fail @mistake("Corners times steps can be up to {most_corners_in_all_steps.with_commas()}.")
  }
}

// Fails with this rule unless the latest corner is at rest in every step.
fn Reader.check_at_rest(self, rule: Str) {
  index = @steps.find_where(step => not step[step.size - 1].is_at_rest()) else return
  fail Mistake { line: @last_corner_line, message: @broken(rule, index + 1) }
}

fn Reader.broken(self, rule: Str, step: Int) -> Text {
  if @steps.size == 1 { rule } else { "{rule} Step {step.with_commas()} breaks that rule." }
}

// A number, or a table's name, which may have a minus sign or a factor before it.
fn Reader.cell(edit self, text: Str) -> Cell {
  if @tables.size == 0 { return :fixed(@strength(text)) }
  (factor, name) = factor_and_name(text.replace("−", "-"))
  if not is_name(name) { return :fixed(@strength(text)) }

  (exact, unknown) = (@exact(factor), @mistake("There's no table named {quoted(name)}."))
  edit given = @tables.get(unicode.fold_simple(name)) else fail unknown
  multiple = given.value.times(exact) catch e { fail @mistake(@broken(strength_rule, e.step)) }
  @rounded += multiple.rounded
  :stepped(multiple.strengths)
}

fn factor_and_name(text: Str) -> (Text, Text) {
  if text.cut('*') is (factor, some(name)) { return (factor.trim(), name.trim()) }
  if text.strip_prefix("-") is some(name) { ("-1", name) } else { ("1", text) }
}

fn quoted(text: Str) -> Text { "“{text.first_bytes(24)}”" }

fn Reader.not_a_number(self, text: Str) -> Mistake { @mistake("{quoted(text)} isn't a number.") }

fn Reader.number(self, text: Str) -> F64 {
  text.replace("−", "-").to_float() else fail @not_a_number(text)
}

fn Reader.exact(self, text: Str) -> Exact {
  read_exact(text.replace("−", "-")) else fail @not_a_number(text)
}

fn Reader.time(self, text: Str, unit: Int) -> Time {
  exact = @number(text) * F64(unit)
  whole =
    exact.round().to_int(0, longest_time) else fail @mistake("A time has to be from 0 to 1 hour.")
  if not is_whole(exact) {
    fail @mistake("A time has to be a whole number of microseconds.")
  }

  whole
}

const strength_rule = "A strength has to be within ±1,000 mT/m."

fn Reader.strength(edit self, text: Str) -> Strength {
  written = read_written(text.replace("−", "-")) else fail @not_a_number(text)
  (value, is_changed) = written.thousandths() else fail @mistake(strength_rule)
  if is_changed { @rounded += @steps.size }
  Strength.of(value) else fail @mistake(strength_rule)
}

// This allows for the error in a float such as 0.007 × 1000.
fn is_whole(number: F64) -> Bool { (number - number.round()).abs() < 1e-5 }

// Adds the corners at rest that the text may leave out, at the start and at the end of the period.
fn Reader.finish(self) -> Sequence {
  last = @steps[0].last() else Corner { time: 0 }
  if last.time == 0 {
    fail @mistake("There has to be at least one corner after time 0.")
  }

  @check_at_rest("The last corner has to bring every axis back to 0.")
  period = @period else Given { value: last.time, line: @line }
  if period.value < last.time {
    fail Mistake { line: period.line, message: "The period ends before the last corner." }
  }

  for name, given in @tables {
    if not given.value.is_used() {
      fail Mistake { line: given.line, message: "No corner uses the table {quoted(name)}." }
    }

    if period.value * given.value.steps > longest_time {
      fail Mistake { line: given.line, message: "That many steps would take over an hour." }
    }
  }

  var steps = copy @steps
  for edit corners in steps {
    if corners[0].time > 0 { corners.insert(0, Corner { time: 0 }) }
    if period.value > last.time { corners.push(Corner { time: period.value }) }
  }

  repeats = @repeats else Given { value: 1, line: @line }
  Sequence.from_steps(@name, steps, repeats.value) else fail Mistake {
    line: repeats.line,
    message: "That many repetitions would take over an hour.",
  }
}
