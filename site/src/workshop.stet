// Everything that a person can do, and what it does. There's no page or GPU in here.
import shading { Vec2, vec2 }
import ./arranging { Change, Grip }
import ./rules/flight
import ./rules/nozzle { Jet, Nozzle }
import ./rules/quarry { Quarry }
import ./rules/strata { Strata }
import ./sun { Sun }

// What the pointer holds.
pub table Tool | label: Str {
  nozzle       | "Nozzle"
  shields      | "Shields"
  light        | "Raking light"
}

// Places are in the slab's cells.
pub type Order =
  | point(at: Vec2)
  | press(at: Vec2)
  | release
  | pick(Tool)
  | set_jet(Jet)
  | arrange(Change)

// What the pointer is doing while it's pressed.
type Hand = resting | blowing | holding(Grip) | leading_the_sun

pub type Workshop {
  pub readonly quarry: Quarry,
  pub readonly nozzle: Nozzle = Nozzle { aim: vec2(192, 120) },
  pub readonly tool: Tool = :nozzle,
  pub readonly sun: Sun = Sun(),
  hand: Hand = :resting,
  steps: Int = 0,
}

pub fn Workshop.new(seed: u8) -> Workshop { Workshop { quarry: Quarry(Strata { seed }) } }

pub fn Workshop.seconds(self) -> F32 { F32(@steps) * flight.step_seconds }

pub fn Workshop.obey(edit self, order: Order) {
  match order {
    :point(at) => @point(at)
    :press(at) => @press(at)
    :release => @hand = :resting
    :pick(tool) => (@tool, @hand) = (tool, :resting)
    :set_jet(jet) => @nozzle.jet = jet
    :arrange(change) => {
      @hand = :resting
      arranging.apply(edit @quarry.shields, change)
    }
  }
}

fn Workshop.point(edit self, at: Vec2) {
  @nozzle.pull_to(at)
  if @hand is :holding(grip) { arranging.drag(edit @quarry.shields, grip, at) }
  if @hand is :leading_the_sun { @sun.hold(at) }
}

fn Workshop.press(edit self, at: Vec2) {
  // A finger that lands somewhere new hasn't pulled the nozzle there, so its heading stays.
  @nozzle.aim = at
  @hand = match @tool {
    :nozzle => :blowing
    :shields => if arranging.grab(edit @quarry.shields, at) is some(grip) {
      :holding(grip)
    } else {
      :resting
    }
    :light => {
      @sun.hold(at)
      :leading_the_sun
    }
  }
}

pub fn Workshop.step(edit self) {
  @steps += 1
  if @hand is :blowing { @quarry.blow(@nozzle) }
  @quarry.step()
  @sun.step(@tool == :light)
}

// What the page's controls need to know.
pub data Status { tool: Tool = :nozzle, shield_count: Int = 0 }

pub fn Workshop.status(self) -> Status {
  Status { tool: @tool, shield_count: @quarry.shields.size }
}
