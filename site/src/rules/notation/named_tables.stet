// The tables that a text defines.
import unicode
import ../sequence { Time, longest_time }
import ../tables { Multiple, Table }
import ./cells { TableLine }
import ./mistakes { BadLine, Given, broken_in_step, quoted }
import ./numbers { exact_in, factor_and_name, strength_rule }

// The names are in lower case. Every table has this many `steps`, and a text with none has one.
pub type NamedTables { by_name: Map<Text, Given<Table>> = Map(), pub readonly steps: Int = 1 }

pub fn NamedTables.new() -> NamedTables { NamedTables {} }

pub fn NamedTables.define(edit self, cells: TableLine, line: Size) {
  if not is_name(cells.name) {
    fail BadLine("Give a table a name of letters alone, as in “table pe 30 0 -30”.")
  }

  folded = unicode.fold_simple(cells.name)
  if @by_name.has(folded) {
    fail BadLine("There's already a table named {quoted(cells.name)}.")
  }

  defined = table_of(cells.values) else fail BadLine("A table has to have from 2 to 4,096 steps.")
  if @by_name.size == 0 { @steps = defined.steps }
  if defined.steps != @steps {
    fail BadLine("Every table has to have {@steps.with_commas()} steps, as the first does.")
  }

  @by_name[folded] = Given { value: defined, line }
}

fn is_name(text: Str) -> Bool {
  not text.is_empty() and text.chars.all(it => unicode.is_letter(it))
}

// This is none if there are too few steps, or too many.
fn table_of(cells: [Text]) -> Table? {
  if not cells.any(cell => cell.lower_ascii() is "to" | "in") {
    return tables.listed(cells.map(cell => exact_in(cell)))
  }

  advice = BadLine("Give evenly spaced values as in “table pe -20 to 30 in 6”.")
  [from, to_word, to, in_word, count] = cells else fail advice
  if to_word.lower_ascii() != "to" or in_word.lower_ascii() != "in" { fail advice }
  tables.spaced(exact_in(from), exact_in(to), count.to_int() else fail advice)
}

// What a cell such as "-0.5*pe" stands for, or none if it's to be read as a number.
pub fn NamedTables.multiple_in(edit self, cell: Str) -> Multiple? {
  if @by_name.size == 0 { return none }
  (factor_text, name) = factor_and_name(cell)
  if not is_name(name) { return none }

  factor = exact_in(factor_text)
  edit given = @by_name.get(unicode.fold_simple(name))
    else fail BadLine("There's no table named {quoted(name)}.")
  given.value.times(factor) catch e { fail BadLine(broken_in_step(strength_rule, e.step)) }
}

// These rules have to wait for the last corner and the period.
pub fn NamedTables.check_at_end(self, period: Time) {
  for name, given in @by_name {
    if not given.value.is_used() {
      fail given.mistake("No corner uses the table {quoted(name)}.")
    }

    if period * @steps > longest_time {
      fail given.mistake("That many steps would take over an hour.")
    }
  }
}
