// Cheap random numbers that a seed repeats. A step needs tens of thousands of them.
import shading { Vec3, random, vec3 }

pub type Dice { rolls: u32 }

pub fn Dice.new(seed: u32) -> Dice { Dice { rolls: seed } }

// A number from 0 up to 1.
pub fn Dice.roll(edit self) -> F32 {
  @rolls = @rolls +% 1
  random(@rolls)
}

// A vector whose parts are each from -1 up to 1.
pub fn Dice.jitter(edit self) -> Vec3 { vec3(@roll() * 2 - 1, @roll() * 2 - 1, @roll() * 2 - 1) }
