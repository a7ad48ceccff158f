const triangle: List<Corner> = [
  Corner { time: 0 },
  Corner { time: 40, phase: 5 },
  Corner { time: 100 },
]

test "a sequence lasts for all of its repetitions, up to an hour" {
  expect Sequence.from_corners("", triangle, 3)?.duration() == 300
  expect Sequence.from_corners("", triangle, 36_000_000)?.duration() == longest_time
  expect Sequence.from_corners("", triangle, 36_000_001) is none
  expect Sequence.from_corners("", triangle, 0) is none
}

test "corners that jump or go back in time are refused" {
  expect Sequence.from_corners("", [], 1) is none
  expect Sequence.from_corners("", triangle[..2], 1) is none
  expect Sequence.from_corners("", triangle[1..], 1) is none
  expect Sequence.from_corners("", triangle + [Corner { time: 100 }], 1) is none
  expect Sequence.from_corners("", triangle + [Corner { time: 90 }], 1) is none
}

test "a span that ends on a seam doesn't reach into the next repetition" {
  sequence = Sequence.from_corners("", triangle, 3) else panic("the triangle is valid")
  expect sequence.repetitions_of(Span { from: 0, to: 100 }) == (1, 1)
  expect sequence.repetitions_of(Span { from: 99, to: 101 }) == (1, 2)
  expect sequence.repetitions_of(Span { from: 300, to: 300 }) == (3, 3)
}

test "the nearest corner is found in any repetition" {
  sequence = Sequence.from_corners("", triangle, 3) else panic("the triangle is valid")
  expect [0, 21, 169, 171, 300].map(time => sequence.nearest_corner(time)) == [0, 40, 140, 200, 300]
}
