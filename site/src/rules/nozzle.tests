test "the nozzle comes round to blow the way that it's pulled" {
  var nozzle = Nozzle { aim: vec2(0, 100) }
  for x in 1..=300 { nozzle.pull_to(vec2(F32(x), 100)) }
  expect nozzle.heading.x > 0.99
  expect nozzle.mouth().x < 270 and nozzle.mouth().z < -50
}

test "pulling the aim onto the nozzle itself leaves it a heading" {
  var nozzle = Nozzle { aim: vec2(40, 0), heading: vec2(1, 0) }
  nozzle.pull_to(vec2(0, 0))
  expect nozzle.heading == vec2(1, 0)
}
