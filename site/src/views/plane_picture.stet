// The imaging plane inside the magnet's bore, which runs along Z.
import math { tau }
import ../plot/outline { closed_path }
import ../rules/tilt { Axis, Coil, Tilt, Vector }

pub view PlanePicture(tilt: Tilt) {
  <svg viewBox="-72 -58 144 116" role="img" aria-label="The imaging plane in the magnet">
    for i in -2..=2 { <path class="bore" d={closed(ring(0.4 * F64(i)))}/> }
    <Arrow class="coil coil-x" label={Coil.x.label} toward={Vector { x: 1.0 }} length={1.5}/>
    <Arrow class="coil coil-y" label={Coil.y.label} toward={Vector { y: 1.0 }} length={1.15}/>
    <Arrow class="coil coil-z" label={Coil.z.label} toward={Vector { z: 1.0 }} length={2.3}/>
    <path class="plane" d={closed(square(tilt))}/>
    for axis in Axis.all {
      <Arrow
        class="axis"
        label={axis.label.lower_ascii()}
        toward={tilt.direction(axis)}
        length={0.85}
      />
    }
  </svg>
}

view Arrow(label: Str, toward: Vector, length: F64, ...g) {
  (x, y) = on_screen(toward)
  <g ...>
    <line x2={x * length} y2={y * length}/>
    <circle cx={x * length} cy={y * length} r="1.4"/>
    <text x={x * length} y={y * length + if y > 0.0 { 10.0 } else { -4.0 }}>
      {label}
    </text>
  </g>
}

// The magnet is seen from 35° to one side and 20° above.
fn on_screen(point: Vector) -> (F64, F64) {
  across = 0.819 * point.x - 0.574 * point.z
  up = 0.94 * point.y - 0.196 * point.x - 0.28 * point.z
  ((40.0 * across).round_to(1), (-40.0 * up).round_to(1))
}

fn closed(points: [Vector]) -> Text { closed_path(points.map(point => on_screen(point))) }

fn ring(z: F64) -> List<Vector> {
  List.filled_by(48, i => {
    angle = tau * F64(i) / 48.0
    Vector { x: 1.2 * angle.cos(), y: 1.2 * angle.sin(), z }
  })
}

fn square(tilt: Tilt) -> List<Vector> {
  (a, b) = (tilt.direction(:readout), tilt.direction(:phase))
  [(0.65, 0.65), (-0.65, 0.65), (-0.65, -0.65), (0.65, -0.65)].map(((u, v)) => Vector {
    x: u * a.x + v * b.x,
    y: u * a.y + v * b.y,
    z: u * a.z + v * b.z,
  })
}
