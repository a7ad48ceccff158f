fn placed_at(times: [Time]) -> List<Cursor> {
  List.filled_by(times.size, i => Cursor { letter: Letter.all[i], time: times[i] })
}

test "selections go from left to right, whatever the order of placing, and through a tie" {
  cursors = placed_at([70, 10, 70, 40])
  expect selections(cursors)
      .map(part => (part.first.letter, part.last.letter, part.span().length()))
    == [(:b, :d, 30), (:d, :a, 30), (:a, :c, 0)]
  expect whole_span(cursors) == Span { from: 10, to: 70 }
}

test "it takes two cursors to select anything" {
  for cursors in [placed_at([]), placed_at([5])] {
    expect selections(cursors).is_empty() and whole_span(cursors) is none
  }
}
