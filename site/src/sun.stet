// The sun, which stands high while there's work to do, and sinks to show the carving.
import math { tau }
import shading { Vec2, mix, saturate, smoothstep }
import ./rules/flight { step_seconds }
import ./rules/slab

const working_bearing: F32 = -2.3
const sunset_seconds: F32 = 2.5

// `bearing` is the way across the face that the sun lies, and -tau / 4 is straight above it.
pub type Sun {
  pub readonly bearing: F32 = working_bearing,
  sunk: F32 = 0,
  wandered: F32 = 0,
  held_bearing: F32? = none,
}

pub fn Sun.new() -> Sun { Sun {} }

// This runs from 0 by day to 1 in raking light.
pub fn Sun.dusk(self) -> F32 { smoothstep(0, 1, @sunk) }

// Keeps the sun in line with a place, as that's seen from the foot of the cliff.
pub fn Sun.hold(edit self, at: Vec2) {
  @held_bearing = min(at.y - slab.height, -10).atan2(at.x - slab.width / 2)
}

// Unless it's held, a low sun wanders from side to side, so that each edge catches it in turn.
pub fn Sun.step(edit self, is_showing: Bool) {
  if not is_showing { (@wandered, @held_bearing) = (0, none) }
  @wandered += step_seconds
  @sunk = saturate(@sunk + (if is_showing { step_seconds } else { -step_seconds }) / sunset_seconds)

  wandering = (@wandered * 0.22 - 1).sin() * 1.25 - tau / 4
  goal = if is_showing { @held_bearing else wandering } else { working_bearing }
  @bearing = mix(@bearing, goal, 0.08)
}
