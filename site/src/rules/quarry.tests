import shading { Vec2, Vec3, vec2, vec3 }
import ./cliff { Blow }
import ./contact
import ./nozzle { Jet }
import ./wear { Band }

const beds = Strata { seed: 1 }
const middle = vec2(192, 120)

fn blast(edit quarry: Quarry, nozzle: Nozzle, steps: Int) {
  for _ in 0..steps {
    quarry.blow(nozzle)
    quarry.step()
  }
}

// The bits that are missing from around the middle, which was solid to begin with.
fn missing_bits(rock: Cliff) -> List<Bit> {
  var missing = List<Bit>()
  for cell in 0..slab.cell_count {
    if (slab.center_of(cell) - middle).length() > 70 { continue }
    for layer in 0..slab.depth {
      if not rock.has(Bit { cell, layer }) { missing.push(Bit { cell, layer }) }
    }
  }

  missing
}

test "the jet digs where it's aimed, and all that it frees ends up in the drift" {
  var quarry = Quarry(beds)
  blast(edit quarry, Nozzle { aim: middle }, 30)
  expect quarry.tally().airborne > 200

  for _ in 0..360 { quarry.step() }
  missing = missing_bits(quarry.cliff)
  expect quarry.grains.is_empty()
  expect missing.size == quarry.carved() == quarry.drift.piles.sum()
  expect missing.count(bit => (slab.center_of(bit.cell) - middle).length() < 12)
    > missing.size * 9 / 10
}

// Sweeps the jet down across several beds, and returns how deep it cuts a band on average.
fn depth_cut(tilt: nozzle.Tilt, band: Band) -> F64 {
  var quarry = Quarry(beds)
  for y in 50..190 {
    blast(edit quarry, Nozzle { aim: vec2(192, F32(y)), heading: vec2(1, 0), jet: Jet { tilt } }, 1)
  }

  line = List.filled_by(110, y => Bit { cell: (y + 55) * slab.width + 192, layer: 0 })
  rows = line.count(bit => quarry.cliff.band_at(bit) == band)
  F64(missing_bits(quarry.cliff).count(bit => quarry.cliff.band_at(bit) == band)) / F64(rows)
}

test "a square jet cuts brittle bands deepest, and a glancing one soft bands" {
  expect depth_cut(85, :brittle) > depth_cut(85, :soft) * 1.5
  expect depth_cut(25, :soft) > depth_cut(25, :brittle) * 1.5
}

fn is_hidden_from(rock: Cliff, bit: Bit, eye: Vec3) -> Bool {
  start = Vec3.of(slab.center_of(bit.cell), F32(bit.layer) + 0.5)
  for k in 1..100 {
    at = start + (eye - start).normalize_or_zero() * (F32(k) / 2)
    layer = at.z.floor().to_int(0, slab.bedrock) else break
    if contact.cell_under(at) is some(cell) and rock.has(Bit { cell, layer }) { return true }
  }

  false
}

// A grain is wider than a bit and flies in a curve, so even a direct hit can land just out of
// sight. A bit is only out of its reach if all that lies within two cells of it is hidden too.
fn is_out_of_reach(rock: Cliff, bit: Bit, mouth: Vec3) -> Bool {
  for down in -2..=2 {
    for right in -2..=2 {
      nearby = Bit { ..bit, cell: bit.cell + down * slab.width + right }
      if not is_hidden_from(rock, nearby, mouth) { return false }
    }
  }

  true
}

fn undercut_bits(rock: Cliff, held: Nozzle) -> Int {
  missing_bits(rock).count(bit => is_out_of_reach(rock, bit, held.mouth()))
}

// What a jet would carve if each grain vanished at its first blow.
fn carved_by_direct_hits(held: Nozzle, steps: Int) -> Cliff {
  var rock = Cliff(beds), dice = Dice(1)
  for _ in 0..steps {
    var puff = held.puff(edit dice)
    for edit grain in puff {
      for _ in 0..45 {
        blow = grain.advance(rock, [], edit dice) else continue
        _ = rock.strike(blow, [])
        break
      }
    }
  }

  rock
}

test "ricochets hollow out rock that the nozzle can't see" {
  var quarry = Quarry(beds)
  held = Nozzle { aim: middle, jet: Jet { pressure: 100, spread: 5 } }
  blast(edit quarry, held, 180)
  expect undercut_bits(quarry.cliff, held) > 200
  expect undercut_bits(carved_by_direct_hits(held, 180), held) == 0
}

test "one grain that's fired into a pit harms the rock again and again" {
  var quarry = Quarry(beds)
  blast(edit quarry, Nozzle { aim: middle, jet: Jet { pressure: 100, tilt: 85, spread: 3 } }, 60)
  while not quarry.grains.is_empty() { quarry.step() }

  shot = Flight { at: Vec3.of(middle, -1), velocity: vec3(200, 0, 340) }
  quarry.grains.push(Grain { flight: shot, is_rock: false })
  var harmful_steps = 0
  while not quarry.grains.is_empty() {
    before = quarry.cliff
    quarry.step()
    if quarry.cliff != before { harmful_steps += 1 }
  }

  expect harmful_steps >= 3
}

test "freed rock flies on fast enough to chip more" {
  var quarry = Quarry(beds)
  blast(edit quarry, Nozzle { aim: middle, jet: Jet { pressure: 100 } }, 30)
  expect quarry.grains.count(grain => grain.is_rock and grain.flight.velocity.length() > 110) > 10
}

test "a freed bit starts where its striker is, and slower" (x: i8, y: i8, z: i8, seed: u32) {
  striker = Flight { at: Vec3.of(middle, 3), velocity: vec3(F32(x), F32(y), F32(z)) }
  var dice = Dice(seed)
  freed = knocked_on(striker, edit dice)
  expect freed.at == striker.at
  expect freed.velocity.length() <= striker.velocity.length() * 0.75
}

test "freed rock keeps its band's color, and falls below where it was cut" {
  (band, rock) = (each(Band.brittle, Band.soft), Cliff(beds))
  cells = List.filled_by(100, y => (y + 60) * slab.width + 192)
  cell = cells.first_where(it => rock.band_at(Bit { cell: it, layer: 0 }) == band)
    else panic("every cliff has both bands")

  var quarry = Quarry(beds)
  shot = Flight { at: Vec3.of(slab.center_of(cell), -2), velocity: vec3(0, 0, 400) }
  while quarry.carved() == 0 {
    quarry.grains.push(Grain { flight: shot, is_rock: false })
    quarry.step()
  }

  while not quarry.grains.is_empty() { quarry.step() }
  pile = quarry.drift.piles.find(1) else panic("the bit never landed")
  expect (pile - drift.pile_at(192)).abs() < 40
  expect (quarry.drift.tones[pile] > Drift().tones[pile]) == (band == :brittle)
}

// How many bits the next step would free if all the grit were taken out of the air.
fn freed_by_rock_alone(take quarry: Quarry) -> Int {
  quarry.grains.retain(grain => grain.is_rock)
  before = quarry.carved()
  quarry.step()
  quarry.carved() - before
}

test "freed rock frees more, with no grit to help it" {
  var quarry = Quarry(beds), freed = 0
  for _ in 0..120 {
    blast(edit quarry, Nozzle { aim: middle, jet: Jet { pressure: 100 } }, 1)
    freed += freed_by_rock_alone(quarry)
  }

  expect freed > 10
}

test "a grain of rock strikes the same blow as a speck of grit" {
  var quarry = Quarry(beds), expected = Cliff(beds)
  shot = Flight { at: Vec3.of(middle, -2), velocity: vec3(0, 0, 300) }
  quarry.grains.push(Grain { flight: shot, is_rock: each(false, true) })
  quarry.step()

  bit = Bit { cell: 120 * slab.width + 192, layer: 0 }
  _ = expected.strike(Blow { bit, speed: 292, angle: 90 }, [])
  expect quarry.cliff == expected and expected != Cliff(beds)
}

test "the rock under a shield stands while all around it is cut away" {
  var quarry = Quarry(beds)
  quarry.shields = [Shield { shape: :disc, center: middle, half: vec2(5, 5) }]
  blast(edit quarry, Nozzle { aim: middle, jet: Jet { pressure: 100 } }, 120)
  distances = missing_bits(quarry.cliff).map(bit => (slab.center_of(bit.cell) - middle).length())
  expect distances.all(distance => distance > 5)
  expect distances.count(distance => distance < 7) > 200
}

test "a nozzle that's held low, in front of the ground, still carves the foot of the cliff" {
  var quarry = Quarry(beds)
  blast(edit quarry, Nozzle { aim: vec2(192, 228), heading: vec2(0, -1) }, 30)
  expect quarry.carved() > 500
}

test "a sweep leaves the sand that's in the air, which lands in front of the cliff" {
  var quarry = Quarry(beds)
  blast(edit quarry, Nozzle { aim: middle }, 150)
  before = quarry
  quarry.sweep()
  expect quarry.tally() == before.tally() and quarry.grains == before.grains
  expect before.drift.can_be_swept() and not quarry.drift.can_be_swept()

  while not quarry.grains.is_empty() { quarry.step() }
  expect drift.spread(quarry.drift).1 == quarry.carved() - before.tally().settled > 1000
}
