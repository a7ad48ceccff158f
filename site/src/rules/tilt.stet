// How the tilt of the imaging plane shares the image's three axes among the three coils.
import ./sequence { Corner, strongest }

pub table Coil | label: Str {
  x            | "X"
  y            | "Y"
  z            | "Z"
}

pub table Axis | label: Str {
  readout      | "Read"
  phase        | "Phase"
  slice        | "Slice"
}

// The plane turns about these, in this order and by the right-hand rule. `reach` is in degrees.
pub table Hinge | label: Str      | reach: Int {
  in_plane      | "Turn in plane" | 180
  about_x       | "Tilt about X"  | 90
  about_y       | "Tilt about Y"  | 90
}

pub type Degrees = Int where -180 <= it <= 180

// With no tilt, read is on the X coil, phase on Y and slice on Z.
pub data Tilt { in_plane: Degrees = 0, about_x: Degrees = 0, about_y: Degrees = 0 }

pub fn Tilt.angle(self, hinge: Hinge) -> Degrees {
  match hinge {
    :in_plane => @in_plane
    :about_x => @about_x
    :about_y => @about_y
  }
}

pub fn Tilt.with_angle(self, hinge: Hinge, angle: Degrees) -> Tilt {
  match hinge {
    :in_plane => Tilt { ..self, in_plane: angle }
    :about_x => Tilt { ..self, about_x: angle }
    :about_y => Tilt { ..self, about_y: angle }
  }
}

// A direction in the magnet.
pub data Vector { x: F64 = 0.0, y: F64 = 0.0, z: F64 = 0.0 }

// Where one of the image's axes points after the tilt.
pub fn Tilt.direction(self, axis: Axis) -> Vector {
  var arrow = match axis {
    :readout => Vector { x: 1.0 }
    :phase => Vector { y: 1.0 }
    :slice => Vector { z: 1.0 }
  }

  (arrow.x, arrow.y) = turned(arrow.x, arrow.y, @in_plane)
  (arrow.y, arrow.z) = turned(arrow.y, arrow.z, @about_x)
  (arrow.z, arrow.x) = turned(arrow.z, arrow.x, @about_y)
  arrow
}

fn turned(across: F64, up: F64, degrees: Degrees) -> (F64, F64) {
  angle = F64(degrees).to_radians()
  (across * angle.cos() - up * angle.sin(), across * angle.sin() + up * angle.cos())
}

// A share is rounded to a millionth, once. Mixing is exact after that, so pulses that cancel each
// other before a tilt still cancel after it.
pub const whole_share = 1_000_000

pub type Share = Int where -whole_share <= it <= whole_share

// How much of each axis a coil plays.
pub data Mix { readout: Share = 0, phase: Share = 0, slice: Share = 0 }

pub fn Tilt.mix(self, coil: Coil) -> Mix {
  Mix { readout: @share(:readout, coil), phase: @share(:phase, coil), slice: @share(:slice, coil) }
}

pub fn Tilt.share(self, axis: Axis, coil: Coil) -> Share {
  arrow = @direction(axis)
  along_coil = match coil {
    :x => arrow.x
    :y => arrow.y
    :z => arrow.z
  }

  (along_coil * F64(whole_share)).round().to_int_clamped(-whole_share, whole_share)
}

// The part of the mix that comes from one axis.
pub fn Mix.only(self, axis: Axis) -> Mix {
  match axis {
    :readout => Mix { readout: @readout }
    :phase => Mix { phase: @phase }
    :slice => Mix { slice: @slice }
  }
}

pub const highest_level = 3 * strongest * whole_share

// A strength in pT/m, which is a Strength times a Share.
pub type Level = Int where -highest_level <= it <= highest_level

pub fn Mix.level(self, corner: Corner) -> Level {
  @readout * corner.readout + @phase * corner.phase + @slice * corner.slice
}

// Each coil plays its own share of each of the three axes, and nothing else.
pub proof fn coils_play_their_shares(tilt: Tilt, coil: Coil, corner: Corner) {
  claim tilt.mix(coil).level(corner)
    == corner.readout * tilt.share(:readout, coil)
      + corner.phase * tilt.share(:phase, coil)
      + corner.slice * tilt.share(:slice, coil)
}
