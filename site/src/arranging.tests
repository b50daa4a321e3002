fn pull(edit shields: List<Shield>, from: Vec2, to: Vec2) {
  grip = grab(edit shields, from) else panic("there's nothing to hold")
  drag(edit shields, grip, to)
}

test "a shield is dragged from where it's held, and comes to the top" {
  var shields: List<Shield> = [Shield(:disc, vec2(60, 60)), Shield(:urn, vec2(300, 200))]
  pull(edit shields, vec2(65, 70), vec2(105, 90))
  expect shields == [Shield(:urn, vec2(300, 200)), Shield(:disc, vec2(100, 80))]
  expect grab(edit shields, vec2(200, 20)) is none
}

test "a shield falls into line with another, and can't be lost off the slab" {
  var shields: List<Shield> = [Shield(:column, vec2(60, 150)), Shield(:column, vec2(300, 60))]
  pull(edit shields, vec2(300, 60), vec2(9000, 152))
  expect shields[1].center == vec2(384, 150)
}

test "a shield is reached through the hole in a stencil" {
  stencil = Shield { ..Shield(:arch, vec2(99, 99)), is_stencil: true }
  var shields: List<Shield> = [Shield(:urn, vec2(99, 99)), stencil]
  _ = grab(edit shields, vec2(99, 99))
  expect shields[1].shape == :urn
}

test "the handles stretch and turn a shield" {
  var shields: List<Shield> = [Shield(:disc, vec2(100, 100))]
  pull(edit shields, vec2(126, 124), vec2(136, 0))
  expect shields[0].half == vec2(30, 2)
  pull(edit shields, vec2(100, 88), vec2(150, 102))
  expect shields[0].turn.is_near(tau / 4, 0.001)
}

test "the chosen shield can be copied, cut out and removed" {
  var shields: List<Shield> = [Shield(:column, vec2(100, 100))]
  apply(edit shields, :duplicate)
  apply(edit shields, :invert)
  expect shields.map(laid => (laid.center.x, laid.is_stencil)) == [(100, false), (130, true)]
  apply(edit shields, :remove)
  expect shields == [Shield(:column, vec2(100, 100))]
}
