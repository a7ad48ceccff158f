// How the load on each coil would change as one angle is turned through its whole reach.
import ./drive { Drive }
import ./limits { Limits }
import ./loads { loads_on }
import ./sequence { Sequence }
import ./tilt { Coil, Hinge, Tilt }

const degrees_per_step = 5

// For each coil and each step, its load as a share of whichever limit it's nearest to.
pub fn loads_by_angle(
  sequence: Sequence,
  tilt: Tilt,
  hinge: Hinge,
  limits: Limits,
) -> List<List<F64>> {
  Coil.all.map(coil => {
    var ratios = List<F64>()
    for angle in -hinge.reach..=hinge.reach by degrees_per_step {
      driven = Drive(sequence, tilt.with_angle(hinge, angle), coil, limits.window)
      ratios.push(loads_on(driven, limits).map(load => load.ratio).max() else 0.0)
    }

    ratios
  })
}
