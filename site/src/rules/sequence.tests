import ./sketches { SteppedSketch, by_hand, in_steps }

const triangle: List<Corner> = [
  Corner { time: 0 },
  Corner { time: 40, phase: 5 },
  Corner { time: 100 },
]

test "a sequence lasts for all of its repetitions, up to an hour" {
  expect Sequence.from_corners("", triangle, 3)?.duration() == 300
  expect Sequence.from_corners("", triangle, 36_000_000)?.duration() == longest_time
  expect Sequence.from_corners("", triangle, 36_000_001) is none
  expect Sequence.from_corners("", triangle, 0) is none
}

test "corners that jump or go back in time are refused" {
  expect Sequence.from_corners("", [], 1) is none
  expect Sequence.from_corners("", triangle[..2], 1) is none
  expect Sequence.from_corners("", triangle[1..], 1) is none
  expect Sequence.from_corners("", triangle + [Corner { time: 100 }], 1) is none
  expect Sequence.from_corners("", triangle + [Corner { time: 90 }], 1) is none
}

test "a span that ends on a seam doesn't reach into the next repetition" {
  sequence = Sequence.from_corners("", triangle, 3) else panic("the triangle is valid")
  expect sequence.repetitions_of(Span { from: 0, to: 100 }) == (1, 1)
  expect sequence.repetitions_of(Span { from: 99, to: 101 }) == (1, 2)
  expect sequence.repetitions_of(Span { from: 300, to: 300 }) == (3, 3)
}

test "the nearest corner is found in any repetition" {
  sequence = Sequence.from_corners("", triangle, 3) else panic("the triangle is valid")
  expect [0, 21, 169, 171, 300].map(time => sequence.nearest_corner(time)) == [0, 40, 140, 200, 300]
}

test "steps are played as if they'd been written out by hand" (stepped: SteppedSketch) {
  (sequence, plain) = (in_steps(stepped), by_hand(stepped))
  expect sequence.corners == plain.corners and sequence.duration() == plain.duration()
  expect sequence.steps == stepped.count and sequence.period * stepped.count == plain.period
}

test "all the passes through the steps have to fit in an hour" {
  expect Sequence.from_steps("", [triangle, triangle], 18_000_000)?.duration() == longest_time
  expect Sequence.from_steps("", [triangle, triangle], 18_000_001) is none
  slow: List<Corner> = [Corner { time: 0 }, Corner { time: longest_time / 2 + 1 }]
  expect Sequence.from_steps("", [slow, slow], 1) is none
}

test "a step that jumps at a seam, or has its corners at other times, is refused" {
  for (i, corner) in [
    (0, Corner { time: 0, phase: 1 }),
    (1, Corner { time: 41, phase: 5 }),
    (2, Corner { time: 100, phase: 1 }),
  ] {
    var odd = triangle
    odd[i] = corner
    expect Sequence.from_steps("", [triangle, odd, triangle], 1) is none
  }

  expect Sequence.from_steps("", [], 1) is none
  expect Sequence.from_steps("", [triangle, []], 1) is none
}

test "repetitions are numbered on through the passes, and each step has its corners" {
  sequence = Sequence.from_steps("", [triangle, triangle, triangle], 2) else panic("it's valid")
  expect sequence.repetitions_of(Span { from: 250, to: 450 }) == (3, 5)
  expect sequence.repetitions_of(Span { from: 600, to: 600 }) == (6, 6)
  expect [169, 221, 471, 600].map(time => sequence.nearest_corner(time)) == [140, 240, 500, 600]
}
