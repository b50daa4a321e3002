// The nozzle, and the jet of grit that it blows.
import math { tau }
import shading { Vec2, Vec3, clamp, direction, exp, mix, sqrt, vec2 }
import ./dice { Dice }
import ./flight { Flight }

pub type Pressure = Int where 10 <= it <= 100  // This is a percentage.
pub type Tilt = Int where 20 <= it <= 85  // This is in degrees from the face.
pub type Spread = Int where 2 <= it <= 20  // This is the radius of the spot that's hit, in cells.

pub data Jet { pressure: Pressure = 80, tilt: Tilt = 55, spread: Spread = 9 }

// The mouth is held this many cells from the spot that it's aimed at.
const standoff: F32 = 80

// A straight pull arrives as a staircase of pixels or key presses, so its way is averaged over
// about this many cells.
const pull_memory: F32 = 20

// The jet turns by 6° at most for each cell that it's pulled.
const swing_per_cell: F32 = tau / 60

// `heading` is the way across the face that the jet blows, and `pull` is the way that the aim has
// been moving lately.
pub data Nozzle {
  aim: Vec2,
  heading: Vec2 = vec2(-0.8, -0.6),
  pull: Vec2 = Vec2.zero(),
  jet: Jet = Jet {},
}

// Moves the aim, and swings the jet toward the way that it's pulled.
pub fn Nozzle.pull_to(edit self, aim: Vec2) {
  move = aim - @aim
  @aim = aim
  way = move.normalize() else return
  @pull = way.mix(@pull, exp(-move.length() / pull_memory))

  wanted = @heading.cross(@pull).atan2(@heading.dot(@pull))
  most = move.length() * swing_per_cell
  @heading = direction(@heading.y.atan2(@heading.x) + clamp(wanted, -most, most))
}

fn Nozzle.axis(self) -> Vec3 {
  tilt = direction(F32(@jet.tilt).to_radians())
  Vec3.of(@heading * tilt.x, tilt.y)
}

pub fn Nozzle.mouth(self) -> Vec3 { Vec3.of(@aim, 0) - @axis() * standoff }

// One step's worth of grit.
pub fn Nozzle.puff(self, edit dice: Dice) -> List<Flight> {
  mouth = @mouth()
  List.filled_by(20 + @jet.pressure * min(@jet.spread, 10) / 5, _ => @fire(mouth, edit dice))
}

fn Nozzle.fire(self, mouth: Vec3, edit dice: Dice) -> Flight {
  spot = @aim + direction(dice.roll() * tau) * (sqrt(dice.roll()) * F32(@jet.spread))
  path = Vec3.of(spot, 0) - mouth

  // The grain leaves fast and high enough to make up for drag and gravity on its way.
  arriving_speed = mix(140, 390, F32(@jet.pressure) / 100) * mix(0.85, 1, dice.roll())
  leaving_speed = arriving_speed + flight.drag * standoff
  var velocity = path.normalize_or_zero() * leaving_speed
  velocity.y -= flight.gravity * standoff / (arriving_speed + leaving_speed)

  // Each leaves at its own moment in the step, or the jet would come in pulses.
  Flight { at: mouth + velocity * (-dice.roll() * flight.step_seconds), velocity }
}
