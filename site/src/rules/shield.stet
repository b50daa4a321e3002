// A piece of rubber that lies flat against the cliff.
import shading { Vec2, direction, vec2 }
import ./shapes { Shape }

// A stencil is a sheet with its shape cut out, and this much rubber is left around the hole.
pub const stencil_margin: F32 = 13

// A shield belongs to whoever laid it, no matter who moves it afterward.
pub type Owner = person | mason

// `half` is half of the shape's width and height, and `turn` is clockwise, in radians.
pub data Shield {
  shape: Shape,
  center: Vec2,
  half: Vec2,
  turn: F32 = 0,
  is_stencil: Bool = false,
  owner: Owner = :person,
}

pub fn Shield.new(shape: Shape, center: Vec2) -> Shield {
  Shield { shape, center, half: vec2(shape.width, shape.height) / 2 }
}

// Half the width and height of the whole piece of rubber.
pub fn Shield.reach(self) -> Vec2 {
  if @is_stencil { @half + stencil_margin } else { @half }
}

// A place on the cliff, measured from the shield's center along its own sides.
pub fn Shield.to_local(self, at: Vec2) -> Vec2 {
  if @turn == 0 { at - @center } else { (at - @center).rotate(direction(-@turn)) }
}

pub fn Shield.from_local(self, local: Vec2) -> Vec2 { @center + local.rotate(direction(@turn)) }

// About how far a place is from the rubber, or a negative number if it's under it.
pub fn Shield.distance_to(self, at: Vec2) -> F32 {
  local = @to_local(at)
  to_sheet = shapes.box(local, @reach())

  // Most grains land nowhere near most shields, and this spares them the shape's formula.
  if to_sheet > 4 { return to_sheet }
  to_shape = @shape.distance_to(local, @half)
  if @is_stencil { max(to_sheet, -to_shape) } else { to_shape }
}

pub fn Shield.covers(self, at: Vec2) -> Bool { @distance_to(at) <= 0 }

pub fn laid_by_person(shields: [Shield]) -> List<Shield> {
  shields.filter(piece => piece.owner == :person)
}
