import random
import shading { vec2 }
import ../mason/designs { Design }

const middle = 120 * slab.width + 192
const sky = 0

// The Treasury, two seconds in, with sand in the air and a disc of the person's.
pub fn busy_site() -> Site {
  var quarry = Quarry(Strata { seed: 1 }), mason = Mason(:treasury)
  quarry.shields = [Shield(:disc, vec2(192, 80))]
  for _ in 0..120 {
    mason.step(edit quarry)
    quarry.step()
  }

  Site { quarry, mason }
}

test "a site comes back with its rock, its shields and its mason, and all of its sand landed" {
  site = busy_site()
  back = Carving.of(site).restore() else panic("it was refused")
  expect back.quarry.cliff == site.quarry.cliff and back.quarry.shields == site.quarry.shields
  expect site.quarry.tally().airborne > 1000 and back.quarry.grains.is_empty()
  expect back.quarry.tally().settled == site.quarry.carved() == back.quarry.carved()
  expect back.mason?.doing() == "freeing six columns"
  expect Carving.of(back) == Carving.of(site)
}

test "whatever the mason has got to comes back, on any cliff" {
  set_time_limit(5m)
  (design, seed) = each((Design.treasury, 0), (Design.arcade, 77), (Design.rose_gate, 255))
  var quarry = Quarry(Strata { seed: u8(seed) }), mason = Mason(design), steps = 0
  while mason.doing() is not none {
    if steps % 200 == 0 {
      back = Carving.of(Site { quarry, mason }).restore() else panic("it was refused")
      expect back.mason?.doing() == mason.doing() and back.quarry.cliff == quarry.cliff
    }

    mason.step(edit quarry)
    quarry.step()
    steps += 1
  }

  while not quarry.grains.is_empty() { quarry.step() }
  expect Carving.of(Site { quarry, mason: none }).restore()?.quarry.drift == quarry.drift

  // No two banks can hold a whole facade's sand, and a file has to account for the rest.
  quarry.sweep()
  var swept = Carving.of(Site { quarry, mason: none })
  expect quarry.drift.swept_away > 0 and swept.restore()?.quarry.drift == quarry.drift
  swept.piles_and_swept[swept.piles_and_swept.size - 1] -= 1
  expect swept.restore() is none
}

test "swept sand is one more number after the piles, and only if there's some" {
  var sand = Drift(), carving = Carving.of(busy_site())
  x = each(F32(10), F32(374))
  for _ in 0..50_000 { sand.add(x, 0.3) }
  expect piles_and_swept_of(sand) == sand.piles

  sand.sweep()
  (carving.piles_and_swept, carving.tones) = (piles_and_swept_of(sand), sand.tones)
  expect carving.piles_and_swept[576..] == [sand.swept_away] and carving.drift() == sand
  expect carving.bits_carved() == 50_000
  for forged in [sand.piles + [0], sand.piles + [1 << 56], sand.piles + [sand.swept_away, 1]] {
    carving.piles_and_swept = forged
    expect carving.drift() is none
  }
}

test "a carving is like itself with its shields in any order" (seed: u8) {
  var first = Carving {
    beds: Strata { seed },
    cores: [1],
    scars: [2],
    piles_and_swept: [3],
    tones: [0.5],
    shields: [],
    plan: none,
  }

  first.shields = [
    Shield(:disc, vec2(9, 9)), Shield(:disc, vec2(9, 9)), Shield(:urn, vec2(9, 9)),
    Shield(:disc, vec2(50, 9)),
  ]
  var second = copy first, dice = random.new(seed)
  dice.shuffle(edit second.shields)
  expect first.is_like(second)
}

test "but any other difference is a change" {
  first = Carving.of(busy_site())
  var second = copy first
  match each(0..9) {
    0 => second.cores[middle] ^= 1
    1 => second.scars[middle * slab.depth] += 1
    2 => second.piles_and_swept[0] += 1
    3 => second.tones[0] = 0
    4 => second.plan = none
    5 => second.shields[0].center.x += 1
    6 => second.shields[0].owner = :person
    7 => second.shields.push(second.shields[0])
    else => second.shields[0] = second.shields[1]
  }

  expect not first.is_like(second) and not second.is_like(first)
}

test "any shield of the mason's could have been laid" {
  expect Design.all.all(design => design.cuts().all(cut => cut.shields.all(could_be_laid)))
}

type Forgery =
  | extra_grain
  | missing_grain
  | swept_with_no_bank
  | tower_of_sand
  | endless_sand
  | unearthly_color
  | few_piles
  | few_tones
  | holed_bedrock
  | rock_in_the_sky
  | scarred_sky
  | scarred_bedrock
  | fatal_scar
  | few_cores
  | few_scars
  | eleven_shields
  | extra_masons_shield
  | ownerless_shields
  | lost_shield
  | flat_shield
  | spun_shield
  | finished_design
  | overlong_design

// Each breaks one rule, and makes up the sand where that would break another.
fn forge(edit carving: Carving, forgery: Forgery) {
  tallest = carving.piles_and_swept.find(carving.piles_and_swept.max() else 0) else 0
  match forgery {
    :extra_grain => carving.piles_and_swept[tallest] += 1
    :missing_grain => carving.piles_and_swept[tallest] -= 1
    :swept_with_no_bank => {
      carving.piles_and_swept[tallest] -= 1
      carving.piles_and_swept.push(1)
    }
    :tower_of_sand => (carving.piles_and_swept[0], carving.piles_and_swept[tallest]) =
      (9, carving.piles_and_swept[tallest] - 9)
    :endless_sand => carving.piles_and_swept.fill(1 << 56)
    :unearthly_color => carving.tones[5] = F32.nan()
    :few_piles => _ = carving.piles_and_swept.pop()
    :few_tones => _ = carving.tones.pop()
    :holed_bedrock => (carving.cores[middle], carving.piles_and_swept[0]) = (0x7fff_ffff, 1)
    :rock_in_the_sky => (carving.cores[sky], carving.cores[middle]) = (1, 0xffff_fffe)
    :scarred_sky => carving.scars[sky] = 1
    :scarred_bedrock => carving.scars[middle * slab.depth + slab.bedrock] = 1
    :fatal_scar => carving.scars[middle * slab.depth] = 160
    :few_cores => _ = carving.cores.pop()
    :few_scars => _ = carving.scars.pop()
    :eleven_shields => carving.shields += List.filled(10, Shield(:urn, vec2(9, 9)))
    :extra_masons_shield => carving.shields.push(carving.shields[0])
    :ownerless_shields => carving.plan = none
    :lost_shield => carving.shields[0].center.x = 385
    :flat_shield => carving.shields[0].half.y = 0
    :spun_shield => carving.shields[0].turn = F32.nan()
    :finished_design =>
      (carving.plan, carving.shields) = (Plan { design: :treasury, cuts_left: 0 }, [])
    :overlong_design => carving.plan = Plan { design: :treasury, cuts_left: 10 }
  }
}

test "a cliff that the rules couldn't have made is refused" {
  var carving = Carving.of(busy_site())
  forge(edit carving, Forgery.all[each(0..Forgery.all.size)])
  expect carving.restore() is none
}

test "a cliff that's at the very edge of the rules is not" {
  var carving = Carving.of(busy_site())
  (carving.cores[middle], carving.piles_and_swept[0]) = (0xbfff_ffff, 1)
  carving.scars[middle * slab.depth] = 159
  carving.shields += List.filled(9, Shield(:urn, vec2(384, 0)))
  expect carving.restore() is not none
}
