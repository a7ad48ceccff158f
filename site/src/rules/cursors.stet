// Cursors, which cut the sequence into selections whose areas are measured.
import ./sequence { Span, Time }

pub table Letter | label: Str {
  a              | "A"
  b              | "B"
  c              | "C"
  d              | "D"
  e              | "E"
  f              | "F"
}

// A cursor keeps its letter, even when it's moved past another.
pub data Cursor { key letter: Letter, time: Time }

pub data Selection { first: Cursor, last: Cursor } where first.time <= last.time

pub fn Selection.span(self) -> Span { Span { from: @first.time, to: @last.time } }

pub fn free_letter(cursors: [Cursor]) -> Letter? {
  claim every cursor in cursors { result != cursor.letter }
  claim if result is none {
    every letter: Letter {
      any cursor in cursors { cursor.letter == letter }
    }
  }

  Letter.all.first_where(letter => cursors.all(cursor => cursor.letter != letter))
}

// The selections between neighboring cursors, from left to right.
pub fn selections(cursors: [Cursor]) -> List<Selection> {
  claim result.size == max(cursors.size - 1, 0)

  // Each begins just where the last one ended, so nothing is left out or counted twice.
  claim every i in 1..result.size { result[i - 1].last == result[i].first }

  // They go through every cursor, once each.
  claim if cursors.size >= 2 {
    is_permutation([result[0].first] + result.map(part => part.last), cursors)
  }

  // Together they run from the earliest cursor to the latest.
  claim if cursors.size >= 2 {
    are_outermost(cursors, result[0].first.time, result[result.size - 1].last.time)
  }

  ordered = cursors.sorted_by(cursor => cursor.time)
  var found = List<Selection>()
  for i in 1..ordered.size {
    found.push(Selection { first: ordered[i - 1], last: ordered[i] })
  }

  found
}

pub fn whole_span(cursors: [Cursor]) -> Span? {
  claim (result is none) == (cursors.size < 2)
  claim if result is some(span) { are_outermost(cursors, span.from, span.to) }

  parts = selections(cursors)
  if parts.is_empty() { return none }
  Span { from: parts[0].first.time, to: parts[parts.size - 1].last.time }
}

pub spec fn are_outermost(cursors: [Cursor], from: Int, to: Int) -> Bool {
  opaque

  (every cursor in cursors { from <= cursor.time <= to })
    and (any cursor in cursors { cursor.time == from })
    and any cursor in cursors { cursor.time == to }
}
