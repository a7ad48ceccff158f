fn mixes(tilt: Tilt) -> List<Mix> { Coil.all.map(coil => tilt.mix(coil)) }

test "with no tilt, each coil plays one axis" {
  expect mixes(Tilt {})
    == [Mix { readout: 1_000_000 }, Mix { phase: 1_000_000 }, Mix { slice: 1_000_000 }]
}

test "each hinge turns by the right-hand rule" {
  expect Tilt { in_plane: 30 }.mix(:x) == Mix { readout: 866_025, phase: -500_000 }
  expect Tilt { about_x: 30 }.mix(:y) == Mix { phase: 866_025, slice: -500_000 }
  expect Tilt { about_y: 30 }.mix(:z) == Mix { slice: 866_025, readout: -500_000 }
}

test "the plane is turned first, then tilted about X, and then about Y" {
  // Read goes from X to Y, to Z, and back to X. Phase goes to -X, stays, and goes to Z.
  expect mixes(Tilt { in_plane: 90, about_x: 90, about_y: 90 })
    == [Mix { readout: 1_000_000 }, Mix { slice: -1_000_000 }, Mix { phase: 1_000_000 }]
}

test "at any tilt, the shares are those of the rotation matrix, to the nearest millionth" (
  tilt: Tilt,
) {
  (z, x, y) = (
    F64(tilt.in_plane).to_radians(),
    F64(tilt.about_x).to_radians(),
    F64(tilt.about_y).to_radians(),
  )
  (sx, cx, sy, cy, sz, cz) = (x.sin(), x.cos(), y.sin(), y.cos(), z.sin(), z.cos())

  // This is Ry × Rx × Rz, multiplied out by hand, with a row for each coil.
  matrix = [
    [cy * cz + sy * sx * sz, sy * sx * cz - cy * sz, sy * cx],
    [cx * sz, cx * cz, -sx],
    [cy * sx * sz - sy * cz, sy * sz + cy * sx * cz, cy * cx],
  ]
  for coil in Coil.all {
    for axis in Axis.all {
      expect (F64(tilt.share(axis, coil)) - 1e6 * matrix[Int(coil)][Int(axis)]).abs() <= 0.500001
    }
  }
}

test "a tilt moves strength among the coils, and neither adds nor loses any" (
  tilt: Tilt,
  corner: Corner,
) {
  on_coils = mixes(tilt).sum(mix => (F64(mix.level(corner)) / 1e6).powi(2)).sqrt()
  on_axes = F64(corner.readout).hypot(F64(corner.phase)).hypot(F64(corner.slice))
  expect (on_coils - on_axes).abs() <= on_axes * 2e-6
}

test "setting one angle leaves the others alone" (tilt: Tilt, hinge: Hinge, angle: Degrees) {
  for other in Hinge.all {
    expected = if other == hinge { angle } else { tilt.angle(other) }
    expect tilt.with_angle(hinge, angle).angle(other) == expected
  }
}
