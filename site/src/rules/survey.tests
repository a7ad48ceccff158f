import ./limits { Rating }
import ./sketches { readout_only }

test "each coil's curve goes by its own nearest limit, the entered window and the other angles" {
  pulse = readout_only([(0, 0), (200, 20), (1200, 20), (1400, 0)])
  limits = Limits {
    x: Rating { strength: 5 },
    y: Rating { slew: 50 },
    z: Rating { heating: 4 },
    window: 500,
  }

  curves = loads_by_angle(pulse, Tilt { in_plane: 30, about_x: 77 }, :about_x, limits)
  expect curves.map(curve => curve.size) == [37, 37, 37]

  // X keeps cos 30° of the pulse. The other half is on Z at -90°, on Y at 0°, and shared at 60°.
  expect curves.map(curve => (curve[0].round_to(3), curve[18].round_to(3), curve[30].round_to(3)))
    == [(3.464, 3.464, 3.464), (0.0, 1.0, 0.5), (2.5, 0.0, 2.165)]
}
