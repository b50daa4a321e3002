// The rock that's still standing. `Cliff.strike` is the only way to change it.
import shading { Vec3 }
import ./shield { Shield }
import ./slab { Cell, Layer, bedrock, cell_count }
import ./strata { Strata }
import ./wear { Angle, Band, Speed, toughness }

// The smallest piece of rock.
pub data Bit { cell: Cell, layer: Layer }

pub data Blow { bit: Bit, speed: Speed, angle: Angle }

// A core is the run of rock behind one cell, with a 1 for each bit that's standing and the nearest
// layer lowest. It can have gaps, which is how rock comes to overhang.
pub type Cliff {
  pub readonly beds: Strata,
  pub readonly cores: List<u32>,
  pub readonly scars: List<u8>,
} where cores.size == cell_count and scars.size == cell_count * slab.depth

pub fn Cliff.new(beds: Strata) -> Cliff {
  claim result.beds == beds
  claim every bit: Bit { result.scar_on(bit) == 0 }

  cores = List.filled_by(cell_count, cell => match slab.first_layer(beds, slab.center_of(cell)) {
    some(layer) => u32.max_value() <<% layer
    none => 0
  })

  Cliff { beds, cores, scars: List.filled(cell_count * slab.depth, u8(0)) }
}

// The cliff that has these cores and scars, if blows could have worn this new one down to it.
pub fn Cliff.worn_to(self, take cores: List<u32>, take scars: List<u8>) -> Cliff? {
  claim if result is some(worn) {
    worn.cores == cores and worn.scars == scars and worn.beds == @beds
  }

  claim if result is some(worn) {
    every bit: Bit { could_wear(self, worn, bit) }
  }

  if cores.size != cell_count or scars.size != cell_count * slab.depth { return none }
  worn = Cliff { beds: @beds, cores, scars }
  for cell in 0..cell_count {
    invariant every bit: Bit { bit.cell >= cell or could_wear(self, worn, bit) }

    for layer in 0..slab.depth {
      if not could_wear(self, worn, Bit { cell, layer }) { return none }
    }
  }

  worn
}

fn could_wear(whole: Cliff, worn: Cliff, bit: Bit) -> Bool {
  if whole.has(bit) and bit.layer != bedrock {
    worn.scar_on(bit) < toughness
  } else {
    worn.has(bit) == whole.has(bit) and worn.scar_on(bit) == 0
  }
}

pub fn Cliff.bit_count(self) -> Int { @cores.sum(bits_in) }

fn bits_in(core: u32) -> Int { core.count_ones() }

pub fn Cliff.has(self, bit: Bit) -> Bool { has_layer(@cores[bit.cell], bit.layer) }

pub fn has_layer(core: u32, layer: Layer) -> Bool { ((core >> layer) & 1) == 1 }

fn without_layer(core: u32, layer: Layer) -> u32 {
  claim every other in 0..32 {
    has_layer(result, other) == (has_layer(core, other) and other != layer)
  }

  claim if has_layer(core, layer) { bits_in(result) == bits_in(core) - 1 }

  core & ~(u32(1) << layer)
}

pub fn Cliff.level_at(self, bit: Bit) -> F32 {
  @beds.level_at(Vec3.of(slab.center_of(bit.cell), F32(bit.layer)))
}

pub fn Cliff.band_at(self, bit: Bit) -> Band { strata.band_of(@level_at(bit)) }

pub fn is_shielded(shields: [Shield], cell: Cell) -> Bool {
  claim result == any piece in shields { piece.covers(slab.center_of(cell)) }

  center = slab.center_of(cell)
  shields.any(shield => shield.covers(center))
}

fn Bit.number(self) -> Size { @cell * slab.depth + @layer }

// The damage that a bit has taken so far.
pub fn Cliff.scar_on(self, bit: Bit) -> Int { @scars[bit.number()] }

// Damages a bit, and returns true if that frees it.
pub fn Cliff.strike(edit self, blow: Blow, shields: [Shield]) -> Bool {
  spec is_bare =
    old @has(blow.bit) and blow.bit.layer != bedrock and not is_shielded(shields, blow.bit.cell)
  spec harm = wear.damage(blow.speed, blow.angle, old @band_at(blow.bit))
  spec total = old @scar_on(blow.bit) + harm

  // Bare rock takes just the damage that `wear` decides, and other rock takes none.
  claim result == (is_bare and total >= toughness)
  claim if not is_bare { identical(self, old self) }
  claim if is_bare and not result { @scar_on(blow.bit) == total }

  // The bands stay where they were, and no other bit is harmed.
  claim @beds == old @beds and every bit: Bit { @band_at(bit) == old @band_at(bit) }
  claim every bit: Bit { bit == blow.bit or @scar_on(bit) == old @scar_on(bit) }
  claim every bit: Bit {
    @has(bit) == (old @has(bit) and not (result and bit == blow.bit))
  }

  claim every cell: Cell { cell == blow.bit.cell or @cores[cell] == (old @cores)[cell] }
  claim @bit_count() == old @bit_count() - Int(result)

  bit = blow.bit
  if not @has(bit) or bit.layer == bedrock or is_shielded(shields, bit.cell) { return false }

  scar = @scar_on(bit) + wear.damage(blow.speed, blow.angle, @band_at(bit))
  if scar < toughness {
    @scars[bit.number()] = u8(scar)
    return false
  }

  @cores[bit.cell] = without_layer(@cores[bit.cell], bit.layer)
  true
}

// No rock has grown back, no scar has healed, no band has moved, and the bedrock is all there.
pub spec fn Cliff.is_worn_from(self, earlier: Cliff) -> Bool {
  @beds == earlier.beds and every bit: Bit {
    @scar_on(bit) >= earlier.scar_on(bit)
      and if @has(bit) != earlier.has(bit) { not @has(bit) and bit.layer != bedrock }
  }
}

// The rock behind the shields, to its whole depth, has neither lost a bit nor taken a scar.
pub spec fn Cliff.is_kept_behind(self, shields: [Shield], earlier: Cliff) -> Bool {
  every bit: Bit {
    if is_shielded(shields, bit.cell) {
      @cores[bit.cell] == earlier.cores[bit.cell] and @scar_on(bit) == earlier.scar_on(bit)
    }
  }
}
