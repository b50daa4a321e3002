// Everything that a person can do, and what it does. There's no page or GPU in here.
import shading { Vec2, vec2 }
import ./rules/flight
import ./rules/nozzle { Nozzle }
import ./rules/quarry { Quarry }
import ./rules/strata { Strata }

// Places are in the slab's cells.
pub type Order = point(at: Vec2) | press(at: Vec2) | release

pub type Workshop {
  pub readonly quarry: Quarry,
  pub readonly nozzle: Nozzle = Nozzle { aim: vec2(192, 120) },
  is_pressed: Bool = false,
  steps: Int = 0,
}

pub fn Workshop.new(seed: u8) -> Workshop { Workshop { quarry: Quarry(Strata { seed }) } }

pub fn Workshop.seconds(self) -> F32 { F32(@steps) * flight.step_seconds }

pub fn Workshop.obey(edit self, order: Order) {
  match order {
    :point(at) => @nozzle.pull_to(at)
    :press(at) => (@nozzle.aim, @is_pressed) = (at, true)
    :release => @is_pressed = false
  }
}

pub fn Workshop.step(edit self) {
  @steps += 1
  if @is_pressed { @quarry.blow(@nozzle) }
  @quarry.step()
}
