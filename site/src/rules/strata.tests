import shading { vec3 }

test "every cliff has several bands of each kind from top to bottom" (seed: u8, x: u8) {
  strata = Strata { seed }
  bands = List.filled_by(240, y => band_of(strata.level_at(vec3(F32(x), F32(y), 0))))
  var changes = 0
  for y in 1..bands.size {
    if bands[y] != bands[y - 1] { changes += 1 }
  }

  expect 8 <= changes <= 24
}

test "pale rock is brittle, and dark rock is soft" (hundredths: u16) {
  level = F32(hundredths) / 100
  expect (tone_of(level) > 0.6) == (band_of(level) == :brittle)
}
