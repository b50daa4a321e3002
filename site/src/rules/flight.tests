import shading { direction, vec2 }
import ./strata { Strata }

// Follows a grain for a number of steps, and returns the blows that it strikes.
fn follow(edit grain: Flight, shields: [Shield], steps: Int) -> List<Blow> {
  rock = Cliff(Strata { seed: 1 })
  var dice = Dice(1), blows = List<Blow>()
  for _ in 0..steps {
    if grain.advance(rock, shields, edit dice) is some(blow) { blows.push(blow) }
  }

  blows
}

test "a grain that's fired straight in strikes the face head on, and comes back slower" {
  var grain = Flight { at: vec3(200.5, 100.5, -2), velocity: vec3(0, 0, 300) }
  bit = Bit { cell: 100 * 384 + 200, layer: 0 }
  expect follow(edit grain, [], 1) == [Blow { bit, speed: 292, angle: 90 }]
  expect grain.velocity.z < 0 and 185 < grain.velocity.length() < 200
}

test "a glancing grain strikes at a shallow angle, and skips onward" {
  var grain = Flight { at: vec3(200, 100, -1), velocity: vec3(260, 0, 150) }
  expect follow(edit grain, [], 1).map(blow => blow.angle) == [30]
  expect grain.velocity.x > 150
}

// A cliff with a square room cut into it, 20 cells each way, around (200, 100, 10).
fn cliff_with_room() -> Cliff {
  var rock = Cliff(Strata { seed: 1 })
  for y in 90..110 {
    for x in 190..210 {
      for layer in 0..20 {
        bit = Bit { cell: y * 384 + x, layer }
        while rock.has(bit) { _ = rock.strike(Blow { bit, speed: 400, angle: 45 }, []) }
      }
    }
  }

  rock
}

test "a blow's angle is measured from the wall that it hits, whichever way that faces" {
  to_wall = each(vec3(1, 0, 0), vec3(-1, 0, 0), vec3(0, 1, 0), vec3(0, -1, 0))
  angle = each(30, 60, 90)
  slant = direction(F32(angle).to_radians())
  velocity = (to_wall * slant.y + vec3(0, 0, slant.x)) * 300
  var grain = Flight { at: vec3(200, 100, 8) + to_wall * 8, velocity }, dice = Dice(1)
  blow = grain.advance(cliff_with_room(), [], edit dice) else panic("it missed the wall")
  expect blow.angle == angle
  expect grain.velocity.dot(to_wall) < 0
}

test "a grain that has got behind a shield can't fly out through it" {
  var grain = Flight { at: vec3(200, 100, 2), velocity: vec3(0, 0, -300) }, dice = Dice(1)
  expect grain.advance(cliff_with_room(), [Shield(:disc, vec2(200, 100))], edit dice) is none
  expect grain.at.z >= 0 and grain.velocity.z > 0

  // Rubber deadens a grain, so that it can't harm the rock that it's thrown back at.
  expect grain.velocity.length() < wear.harmless_speed
}

test "rubber stops a grain short of the rock" {
  var grain = Flight { at: vec3(200, 100, -2), velocity: vec3(0, 0, 300) }
  expect follow(edit grain, [Shield(:disc, vec2(200, 100))], 30).is_empty()
  expect grain.at.z < -2
}

test "a grain that only falls is harmless" {
  var grain = Flight { at: vec3(200, 0, -5), velocity: Vec3.zero() }
  _ = follow(edit grain, [], 1000)
  expect 50 < grain.velocity.y < wear.harmless_speed
}

test "even a buried grain finds its way out" {
  var grain = Flight { at: vec3(200, 100, 30), velocity: vec3(0, 0, 300) }
  _ = follow(edit grain, each([], [Shield(:disc, vec2(200, 100))]), 120)
  expect grain.at.z < 0
}

fn vector(parts: (i8, i8, i8)) -> Vec3 { vec3(F32(parts.0), F32(parts.1), F32(parts.2)) }

test "every bounce loses energy" (velocity: (i8, i8, i8), facing: (i8, i8, i8), seed: u32) {
  var grain = Flight { at: Vec3.zero(), velocity: vector(velocity) }, dice = Dice(seed)
  grain.bounce(vector(facing).normalize_or_zero(), each(stone, rubber), dice.jitter())
  expect grain.velocity.length_squared() <= vector(velocity).length_squared() * 0.75
}
