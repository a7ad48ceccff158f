// The headers over a text's columns, and the unit of time that they settle.
import unicode
import ./cells { cells_of }
import ./mistakes { BadLine, Given, Mistake }
import ./numbers { microseconds_in }

// A unit is in microseconds.
type Header = gives_unit(Int) | malformed

// `unit` is none until the first header or corner settles it. The `hidden` headers are behind a #.
pub type Headers { unit: Int? = none, hidden: List<Given<Header>> = [] }

pub fn Headers.new() -> Headers { Headers {} }

// The columns' names are checked, since in another order they'd be played on the wrong coils.
fn header_in(line: Str) -> Header {
  lowered = line.lower_ascii()
  cells = cells_of(lowered)
  if cells[1..].join(" ") is not ("read phase slice" | "x y z" | "gx gy gz") { return :malformed }
  unit_name = cells[0].strip_prefix("time_") else return :malformed
  :gives_unit(microseconds_in(unit_name) else return :malformed)
}

pub fn Headers.take_header(edit self, line: Str) {
  :gives_unit(unit) = header_in(line)
    else fail BadLine("A header is time_us, time_ms or time_s, and then read, phase and slice.")
  if @unit is some(settled) and settled != unit {
    fail BadLine("Every time has to be in one unit, so give just one header, above the corners.")
  }

  @unit = unit
}

// Returns the unit for a corner's time. With no header above it, that's microseconds from then on.
pub fn Headers.settle_unit(edit self) -> Int {
  unit = @unit else 1
  @unit = unit
  unit
}

// A script may write its header behind a #, as NumPy does.
pub fn Headers.take_comment(edit self, comment: Str, line: Size) {
  if not unicode.trim(comment).lower_ascii().starts_with("time_") { return }
  @hidden.push(Given { value: header_in(comment.cut('#').0), line })
}

// Fails at the first hidden header that would change how the text so far reads.
pub fn Headers.check_hidden(self) {
  first = @hidden.first_where(it => @would_be_changed_by(it.value)) else return
  fail Mistake {
    line: first.line,
    message: "This looks like a header behind a #. Remove the #, or the whole line.",
  }
}

fn Headers.would_be_changed_by(self, header: Header) -> Bool {
  match header {
    :gives_unit(unit) => @unit is some(settled) and settled != unit
    :malformed => true
  }
}
