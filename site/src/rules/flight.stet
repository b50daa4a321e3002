// How one grain flies and ricochets. It reports the blows that it strikes, and changes no rock.
import shading { Vec3, abs, saturate, vec3 }
import ./cliff { Bit, Blow, Cliff }
import ./contact
import ./dice { Dice }
import ./shield { Shield }
import ./wear

pub const step_seconds: F32 = 1.0 / 60

// Gravity over drag is the fastest that a grain can fall, which is too slow to chip anything.
pub const gravity: F32 = 140
pub const drag: F32 = 1.6

// A grain that meets rock at less than this speed trickles off it, and doesn't bounce.
const trickle_speed: F32 = 26

// The shares of its speed that a grain keeps, away from a surface and along it.
data Surface { spring: F32, slip: F32 }

const stone = Surface { spring: 0.66, slip: 0.86 }
const rubber = Surface { spring: 0.2, slip: 0.3 }

pub data Flight { at: Vec3, velocity: Vec3 }

// Moves a grain on by one step, or up to the first thing that it hits.
pub fn Flight.advance(edit self, rock: Cliff, shields: [Shield], edit dice: Dice) -> Blow? {
  @velocity *= 1 - drag * step_seconds
  @velocity.y += gravity * step_seconds
  path = @velocity * step_seconds
  if @at.z < 0 and @at.z + path.z < 0 {
    @at += path
    return none
  }

  // Near the rock it goes less than a cell at a time, so that it can't jump through a thin wall.
  strides = path.length().to_int_clamped(0, 15) + 1
  stride = path / F32(strides)
  for _ in 0..strides {
    next = @at + stride
    if crosses_rubber(@at, next, shields) {
      @bounce(vec3(0, 0, -stride.z.sign()), rubber, dice.jitter())
      return none
    }

    if contact.touched_bit(rock, next) is some(bit) { return @hit(rock, bit, dice.jitter()) }
    @at = next
  }

  none
}

// The shields lie in the plane of the cliff's first face.
fn crosses_rubber(from: Vec3, to: Vec3, shields: [Shield]) -> Bool {
  (from.z < 0) != (to.z < 0)
    and contact.cell_under(to) is some(cell)
    and cliff.is_shielded(shields, cell)
}

fn Flight.hit(edit self, rock: Cliff, bit: Bit, jitter: Vec3) -> Blow? {
  speed = @velocity.length()
  if speed < trickle_speed {
    @trickle(jitter)
    return none
  }

  // A lone bit faces no way in particular, so it's taken to face the grain.
  heading = @velocity / speed
  normal = (contact.outward(rock, bit) - heading * 0.001).normalize_or_zero()
  angle = saturate(abs(heading.dot(normal))).asin().to_degrees()
  @bounce(normal, stone, jitter)
  Blow {
    bit,
    speed: speed.to_int_clamped(0, wear.top_speed),
    angle: angle.round().to_int_clamped(0, 90),
  }
}

// No surface is quite smooth, so `jitter` turns the grain a little, but never speeds it up.
fn Flight.bounce(edit self, normal: Vec3, surface: Surface, jitter: Vec3) {
  inward = @velocity.dot(normal)
  rebound = (@velocity - normal * inward) * surface.slip + normal * (abs(inward) * surface.spring)
  speed = rebound.length()
  @velocity = (rebound + jitter * (speed * 0.4)).normalize_or_zero() * speed
}

// A spent grain works its way to the face, through the cracks if need be, so no hollow can trap it.
fn Flight.trickle(edit self, jitter: Vec3) {
  @at.z -= 0.6
  @velocity = vec3(jitter.x * 5, 0, -8)
}
