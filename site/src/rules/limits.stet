// The limits that a technician enters for each coil's amplifier.
import json { Json }
import ./sequence { Time }
import ./tilt { Coil }

// A figure is usually written to this many `places`.
pub table Check | label: Str  | unit: Str  | places: Int {
  strength      | "Strength"  | "mT/m"     | 2
  slew          | "Slew rate" | "T/m/s"    | 1
  heating       | "Heating"   | "mT/m rms" | 2
}

pub type Thousandths = Decimal(3)

// A limit is in its check's unit. A coil that just reaches it is still within it.
pub type Limit = Thousandths where 0.001 <= it <= 100_000

// The length of the heating window.
pub type WindowLength = Time where it >= 1

// No amplifier is rated over less than 0.1 ms. The arithmetic takes any window, but the page
// doesn't.
pub const shortest_rated_window = 100
pub type RatedWindow = WindowLength where it >= shortest_rated_window

pub data Rating { strength: Limit = 40, slew: Limit = 150, heating: Limit = 24 }

pub fn Rating.limit(self, check: Check) -> Limit {
  match check {
    :strength => @strength
    :slew => @slew
    :heating => @heating
  }
}

fn Rating.set(edit self, check: Check, limit: Limit) {
  match check {
    :strength => @strength = limit
    :slew => @slew = limit
    :heating => @heating = limit
  }
}

pub data Limits {
  x: Rating = Rating {},
  y: Rating = Rating {},
  z: Rating = Rating {},
  window: WindowLength = 20_000,
}

pub Limits is Json

pub fn Limits.rating(self, coil: Coil) -> Rating {
  match coil {
    :x => @x
    :y => @y
    :z => @z
  }
}

// Claims look a limit up here, so that they don't share a slip in `rating` or `limit`.
pub spec fn Limits.entered(self, coil: Coil, check: Check) -> Limit {
  claim result == @rating(coil).limit(check)

  own = [@x, @y, @z][Int(coil)]
  [own.strength, own.slew, own.heating][Int(check)]
}

// Saved limits may have a window that's too short, since earlier versions took any.
pub fn Limits.with_rated_window(self) -> Limits {
  claim result.window == if @window < 100 { 100 } else { @window }
  claim (result.x, result.y, result.z) == (@x, @y, @z)

  Limits { ..self, window: max(@window, shortest_rated_window) }
}

pub fn Limits.are_shared(self) -> Bool { @x == @y and @y == @z }

pub fn Limits.set(edit self, coils: [Coil], check: Check, limit: Limit) {
  claim @window == old @window
  claim every coil: Coil {
    every other: Check {
      @rating(coil).limit(other)
        == if coils.has(coil) and other == check {
          limit
        } else {
          (old self).rating(coil).limit(other)
        }
    }
  }

  if coils.has(:x) { @x.set(check, limit) }
  if coils.has(:y) { @y.set(check, limit) }
  if coils.has(:z) { @z.set(check, limit) }
}
