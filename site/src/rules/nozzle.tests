test "the nozzle comes round to blow the way that it's pulled" {
  var nozzle = Nozzle { aim: vec2(0, 100) }
  for x in 1..=300 { nozzle.pull_to(vec2(F32(x), 100)) }
  expect nozzle.heading.x > 0.99
  expect nozzle.mouth().x < 270 and nozzle.mouth().z < -50
}

test "pulling the aim onto the nozzle itself leaves it a heading" {
  var nozzle = Nozzle { aim: vec2(40, 0), heading: vec2(1, 0) }
  nozzle.pull_to(vec2(0, 0))
  expect nozzle.heading == vec2(1, 0)
}

fn degrees_between(a: Vec2, b: Vec2) -> F32 { a.cross(b).atan2(a.dot(b)).abs().to_degrees() }

// Pulls by `way` in equal moves.
fn pull(edit nozzle: Nozzle, way: Vec2, moves: Int) {
  start = nozzle.aim
  for move in 1..=moves { nozzle.pull_to(start + way * F32(move) / F32(moves)) }
}

test "pulled straight back, the jet swings round within 60 cells" {
  var nozzle = Nozzle { aim: vec2(0, 100) }
  pull(edit nozzle, vec2(300, 0), 300)
  var nudged = copy nozzle
  pull(edit nudged, vec2(-2, 0), 2)
  expect degrees_between(nudged.heading, nozzle.heading) <= 15

  pull(edit nozzle, vec2(-60, 0), each(60, 1, 15))
  expect degrees_between(nozzle.heading, vec2(-1, 0)) <= 30
}
