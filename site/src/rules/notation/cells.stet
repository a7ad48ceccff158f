// Splits a line of a sequence's text into its cells.

// A line has just one kind of separator, so a decimal comma is never taken for a new column.
pub fn cells_of(line: Str) -> List<Str> {
  cells = if line.has(';') {
    line.split(';').list()
  } else if line.has(',') {
    line.split(',').list()
  } else {
    line.words().list()
  }

  cells.map(cell => cell.trim())
}

// A line's first word may run on into the cells after it, as in "table,pe,1,2".
pub fn is_table_keyword(word: Str) -> Bool {
  word.starts_with("table") and cells_of(word)[0] == "table"
}

// `name` is empty if the line has none.
pub data TableLine { name: Text, values: List<Text> }

// The name may have spaces round it even if the values have commas, as in "table dx 30, 0". So the
// keyword's cell may hold the name too, and the first value.
pub fn split_table(line: Str) -> TableLine {
  var values = cells_of(line).map(cell => "{cell}")
  keyword_cell = values.remove(0)
  var after_keyword = keyword_cell.words().list()[1..].map(word => "{word}")
  name = take_first(edit after_keyword) else take_first(edit values) else ""
  if not after_keyword.is_empty() { values.insert(0, after_keyword.join(" ")) }
  TableLine { name, values }
}

fn take_first(edit texts: List<Text>) -> Text? {
  if texts.is_empty() { none } else { texts.remove(0) }
}
