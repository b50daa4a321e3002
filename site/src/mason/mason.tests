import ../arranging
import ../rules/cliff
import ../rules/strata { Strata }

const beds = Strata { seed: 1 }

// Lets the mason finish, which should never take more than four minutes.
fn carve(design: Design, around: [Shield] = []) -> Quarry {
  var quarry = Quarry(beds), mason = Mason(design)
  quarry.shields = around
  for _ in 0..4 * 60 * 60 {
    mason.step(edit quarry)
    quarry.step()
    expect quarry.shields.size - around.size <= arranging.most_shields
    if mason.doing() is none { return quarry }
  }

  panic("the mason never finished")
}

fn fingerprint(rock: Cliff) -> u32 {
  var hash: u32 = 0
  for core in rock.cores { hash = (hash.rotate_left(5) ^ core) *% 16_777_619 }
  hash
}

// What the mason carves when it has the cliff to itself, to the last bit.
table known_fingerprint(design: Design) -> u32 {
  :treasury  => 1_764_619_004
  :arcade    => 4_149_849_946
  :rose_gate => 3_738_073_659
}

test "the mason finishes each design, and only the odd ricochet marks rock outside its stencils" {
  set_time_limit(2m)
  design = each(Design.treasury, Design.arcade, Design.rose_gate)
  (quarry, untouched, cuts) = (carve(design), Cliff(beds), design.cuts())
  expect quarry.carved() > 150_000 and quarry.shields.is_empty()
  expect fingerprint(quarry.cliff) == known_fingerprint(design)
  var strays = 0
  for cell in 0..slab.cell_count {
    if quarry.cliff.cores[cell] == untouched.cores[cell] { continue }
    at = slab.center_of(cell)
    was_bared =
      cuts.any(cut => is_framed(at, cut.shields) and not cliff.is_shielded(cut.shields, cell))
    if not was_bared { strays += 1 }
  }

  expect strays < 20
}

test "the treasury has columns that stand proud, a wall behind them and a deep doorway" {
  set_time_limit(2m)
  quarry = carve(:treasury)
  expect [108, 138, 168, 216, 246, 276].all(x => depth_at(quarry.cliff, vec2(F32(x), 190)) == 0)
  expect [153, 231].all(x => 8 <= depth_at(quarry.cliff, vec2(F32(x), 190)) <= 18)
  expect depth_at(quarry.cliff, vec2(192, 200)) >= 26
}

fn stencil(center: Vec2, half: Vec2) -> Shield {
  Shield { shape: :disc, center, half, is_stencil: true }
}

test "a person's stencil beside the facade is no place to carve" {
  set_time_limit(2m)
  theirs = stencil(vec2(48, 170), vec2(10, 10))
  (quarry, untouched) = (carve(:treasury, around: [theirs]), Cliff(beds))
  for cell in 0..slab.cell_count {
    is_within_sheet = shapes.box(slab.center_of(cell) - theirs.center, theirs.reach()) < 0
    if is_within_sheet { expect quarry.cliff.cores[cell] == untouched.cores[cell] }
  }
}

test "the mason finishes among shields that leave only slits and pinholes" {
  set_time_limit(3m)
  theirs: List<Shield> = [
    Shield { shape: :comb, center: vec2(120, 130), half: vec2(60, 96), turn: tau / 24 },
    stencil(vec2(192.5, 201.5), vec2(2, 2)),
    stencil(vec2(240.5, 90.5), vec2(2, 2)),
  ]

  quarry = carve(Design.all[each(0..Design.all.size)], around: theirs)
  expect quarry.shields == theirs and quarry.carved() > 100_000
}
