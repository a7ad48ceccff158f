import ./drive { Drive }
import ./limits { Check, Limits }
import ./tilt { Coil, Tilt }

// What's over the limits that the page starts with.
fn trips(sequence: Sequence, tilt: Tilt) -> List<(Coil, Check)> {
  usual = Limits {}
  Coil.all.flat_map(coil => {
    driven = Drive(sequence, tilt, coil, usual.window)
    over = Check.all.filter(check => driven.is_over(check, usual.rating(coil).limit(check)))
    over.map(check => (coil, check))
  })
}

test "with no tilt, only the hot seam and the staircase trip" (sample: Sample) {
  expect trips(sample.sequence(), Tilt {}).is_empty() == (sample is not (:hot_seam | :staircase))
}

test "each sample does what its story says" {
  turned = Tilt { in_plane: 30 }
  expect trips(Sample.echo_planar.sequence(), turned) == [(:x, :slew), (:y, :slew)]
  expect trips(Sample.diffusion.sequence(), turned).has((:y, :strength))
  expect trips(Sample.spiral.sequence(), turned) == []
  expect trips(Sample.gradient_echo.sequence(), Tilt { in_plane: -30 }) == [(:y, :slew)]
  expect trips(Sample.staircase.sequence(), Tilt {}) == [(:y, :slew)]

  seam = Sample.hot_seam.sequence()
  once = Sequence.from_corners("", seam.corners, 1) else panic("the corners are valid")
  expect trips(seam, Tilt {}) == [(:z, :heating)] and trips(once, Tilt {}) == []
}

test "a sample's text reads back as that sample" (sample: Sample) {
  expect notation.parse(sample.text()).sequence == sample.sequence()
  expect sample.sequence().name == sample.title
}
