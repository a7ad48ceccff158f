// Cursors, which cut the sequence into selections whose areas are measured.
import ./sequence { Span, Time }

pub table Letter | label: Str {
  a              | "A"
  b              | "B"
  c              | "C"
  d              | "D"
  e              | "E"
  f              | "F"
}

// A cursor keeps its letter, even when it's moved past another.
pub data Cursor { key letter: Letter, time: Time }

pub data Selection { first: Cursor, last: Cursor } where first.time <= last.time

pub fn Selection.span(self) -> Span { Span { from: @first.time, to: @last.time } }

pub fn free_letter(cursors: [Cursor]) -> Letter? {
  Letter.all.first_where(letter => cursors.all(cursor => cursor.letter != letter))
}

// The selections between neighboring cursors, from left to right.
pub fn selections(cursors: [Cursor]) -> List<Selection> {
  claim result.size == max(cursors.size - 1, 0)

  // Each begins just where the last one ended, so nothing is left out or counted twice.
  claim every i in 1..result.size { result[i - 1].last == result[i].first }

  ordered = cursors.sorted_by(cursor => cursor.time)
  var found = List<Selection>()
  for i in 1..ordered.size {
    found.push(Selection { first: ordered[i - 1], last: ordered[i] })
  }

  found
}
