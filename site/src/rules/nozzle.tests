test "the nozzle comes round to blow the way that it's pulled" {
  var nozzle = Nozzle { aim: vec2(0, 100) }
  for x in 1..=300 { nozzle.pull_to(vec2(F32(x), 100)) }
  expect nozzle.heading.x > 0.99
  expect nozzle.mouth().x < 270 and nozzle.mouth().z < -50
}

test "a pull that goes nowhere, or exactly backward, leaves the nozzle a heading" {
  var nozzle = Nozzle { aim: vec2(40, 0), heading: vec2(1, 0) }
  nozzle.pull_to(vec2(40, 0))
  expect nozzle.heading == vec2(1, 0)
  nozzle.pull_to(vec2(0, 0))
  expect nozzle.heading.x.is_near(-1, 0.0001)
}

fn degrees_between(a: Vec2, b: Vec2) -> F32 { a.cross(b).atan2(a.dot(b)).abs().to_degrees() }

// Pulls by `way` in equal moves.
fn pull(edit nozzle: Nozzle, way: Vec2, moves: Int) {
  start = nozzle.aim
  for move in 1..=moves { nozzle.pull_to(start + way * F32(move) / F32(moves)) }
}

test "pulled straight back, the jet swings round within 60 cells" {
  var nozzle = Nozzle { aim: vec2(0, 100) }
  pull(edit nozzle, vec2(300, 0), 300)
  var nudged = copy nozzle
  pull(edit nudged, vec2(-2, 0), 2)
  expect degrees_between(nudged.heading, nozzle.heading) <= 15

  pull(edit nozzle, vec2(-60, 0), each(60, 1, 15))
  expect degrees_between(nozzle.heading, vec2(-1, 0)) <= 30
}

// There are 256 bearings, so each has an exact opposite.
fn toward(bearing: u8) -> Vec2 { direction(F32(bearing) * tau / 256) }

// A nozzle that has been pulled about, and may be in the middle of a swing.
fn used_nozzle(facing: u8, earlier: [(i8, i8)]) -> Nozzle {
  var nozzle = Nozzle { aim: vec2(192, 120), heading: toward(facing) }
  for (right, down) in earlier { pull(edit nozzle, vec2(F32(right), F32(down)), 1) }
  nozzle
}

test "any pull of 60 cells brings the jet round" (facing: u8, earlier: List<(i8, i8)>, pauses: u8) {
  for bearing in 0..256 {
    var nozzle = used_nozzle(facing, earlier)
    way = nozzle.heading.rotate(toward(u8(bearing)))
    pull(edit nozzle, way * 60, Int(pauses) + 1)
    expect degrees_between(nozzle.heading, way) <= 30
    expect nozzle.heading.length().is_near(1, 0.001)
  }
}

// A pointer goes from pixel to pixel, and the arrows go four cells at a time.
test "so does a slanting pull that comes as a staircase" (bearing: u8, is_by_keys: Bool) {
  (way, stride) = (toward(bearing), F32(if is_by_keys { 4 } else { 1 }))
  arrows = [vec2(stride, 0), vec2(-stride, 0), vec2(0, stride), vec2(0, -stride)]
  onward = arrows.filter(step => step.dot(way) > 0)
  for earlier in 0..256 by 8 {
    var nozzle = Nozzle { aim: way.rotate(toward(u8(earlier))) * 300 }
    pull(edit nozzle, -nozzle.aim, 75)
    while nozzle.aim.length() < 60 {
      nearest_the_line = onward.map(step => nozzle.aim + step).min_by(at => at.cross(way).abs())
      nozzle.pull_to(nearest_the_line else panic("no arrow leads that way"))
    }

    expect degrees_between(nozzle.heading, way) <= 30
  }
}

test "no move of two cells turns the jet by over 15°" (facing: u8, earlier: List<(i8, i8)>) {
  before = used_nozzle(facing, earlier)
  for bearing in 0..256 {
    for moves in [1, 2, 8] {
      var nozzle = copy before
      pull(edit nozzle, toward(u8(bearing)) * 2, moves)
      expect degrees_between(nozzle.heading, before.heading) <= 15
    }
  }
}
