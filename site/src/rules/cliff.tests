// A bit on the face, halfway across the cliff.
fn bit_in(cliff: Cliff, band: Band) -> Bit {
  bits = List.filled_by(150, y => Bit { cell: (y + 60) * slab.width + 192, layer: 0 })
  bits.first_where(bit => cliff.band_at(bit) == band) else panic("every cliff has both bands")
}

// How many blows it takes to free a bit, or none if a hundred don't.
fn blows_to_free(edit cliff: Cliff, bit: Bit, angle: Angle, shields: [Shield]) -> Int? {
  for count in 1..=100 {
    if cliff.strike(Blow { bit, speed: 300, angle }, shields) { return count }
  }

  none
}

test "damage adds up until the bit comes free" {
  (band, angle, expected) =
    each((Band.brittle, 90, 2), (Band.brittle, 25, 4), (Band.soft, 90, 4), (Band.soft, 25, 2))
  var cliff = Cliff(Strata { seed: 1 })
  (bit, before) = (bit_in(cliff, band), cliff.bit_count())
  expect blows_to_free(edit cliff, bit, angle, []) == expected
  expect not cliff.has(bit) and cliff.bit_count() == before - 1

  // It can't come free a second time.
  expect blows_to_free(edit cliff, bit, angle, []) is none
}

test "a blow feels the band at its own depth, which needn't be the one on the face" {
  var cliff = Cliff(Strata { seed: 1 }), bands = Set<Band>()
  cell = bit_in(cliff, :brittle).cell
  for layer in 0..bedrock {
    band = strata.band_of(cliff.beds.level_at(Vec3.of(slab.center_of(cell), F32(layer))))
    blows = if band == :brittle { 2 } else { 4 }
    expect blows_to_free(edit cliff, Bit { cell, layer }, 90, []) == blows
    bands.add(band)
  }

  expect bands.size == 2
}

test "a shield guards the whole depth of the rock behind it" {
  var cliff = Cliff(Strata { seed: 1 })
  bit = Bit { ..bit_in(cliff, :soft), layer: each(0, 20) }
  disc = Shield(:disc, slab.center_of(bit.cell))
  expect blows_to_free(edit cliff, bit, 45, [disc]) is none
  expect blows_to_free(edit cliff, bit, 45, [Shield { ..disc, is_stencil: true }]) is not none
}

test "bedrock can't be chipped" {
  var cliff = Cliff(Strata { seed: 1 })
  bit = Bit { ..bit_in(cliff, :soft), layer: bedrock }
  expect blows_to_free(edit cliff, bit, 45, []) is none
}

test "a new cliff is solid in the middle, and has sky at its top corners" {
  cliff = Cliff(Strata { seed: each(0, 7, 255) })
  expect cliff.cores[120 * slab.width + 192] == u32.max_value()
  expect cliff.cores[0] == 0 and cliff.cores[slab.width - 1] == 0
}
