// The sand that gathers at the foot of the cliff. It's a row of piles, and each is striped by the
// bands in the order that they were carved.
import ./slab

// The piles go this far past each side of the slab.
pub const margin = 96
pub const pile_count = slab.width + 2 * margin
pub const row_count = 96

// The ground lies a little below the slab, since the sand falls in front of it.
pub const ground: F32 = slab.height + 14
pub const row_height: F32 = 0.5

const steepest_slope: F32 = 0.4

pub type Pile = Int where 0 <= it < pile_count

// `tones` has the color of each pile's rows, with the bottom row first.
pub type Drift { pub readonly piles: List<Size>, pub readonly tones: List<F32> }
  where piles.size == pile_count and tones.size == pile_count * row_count

pub fn Drift.new() -> Drift {
  Drift { piles: List.filled(pile_count, 0), tones: List.filled(pile_count * row_count, F32(0.55)) }
}

// The drift that has these piles and tones, if sand could lie so.
pub fn Drift.restore(take piles: List<Size>, take tones: List<F32>) -> Drift? {
  claim if result is some(sand) { sand.piles == piles and identical(sand.tones, tones) }

  if piles.size != pile_count or tones.size != pile_count * row_count { return none }
  if not tones.all(tone => 0 <= tone <= 1) { return none }
  if piles.any(pile => pile > slab.cell_count * slab.depth) { return none }

  // A grain stays on a slope that's just gentle enough, and adds a row to it at most.
  for pile in 1..pile_count {
    slope = (height_of(piles[pile]) - height_of(piles[pile - 1])).abs()
    if slope > steepest_slope + row_height { return none }
  }

  Drift { piles, tones }
}

// A pile is a wedge that leans on the cliff, so it takes four times the sand to be twice as high.
pub fn height_of(grains: Size) -> F32 { F32(grains).sqrt() * row_height }

pub fn Drift.surface_at(self, x: F32) -> F32 { ground - height_of(@piles[pile_at(x)]) }

pub fn pile_at(x: F32) -> Pile { (x + margin).to_int_clamped(0, pile_count - 1) }

// Takes in a grain that lands at `x`. One that has flown past the last pile joins that pile.
pub fn Drift.add(edit self, x: F32, tone: F32) {
  claim @piles.sum() == old @piles.sum() + 1

  pile = @resting_place(pile_at(x))
  row = min(@piles[pile].isqrt(), row_count - 1)
  @piles[pile] += 1

  // The grains that came last lie in front, so they count for most.
  edit shown = @tones[row * pile_count + pile]
  shown += (tone - shown) * 0.2
}

// A grain rolls downhill until the slope is gentle enough to hold it.
fn Drift.resting_place(self, landing: Pile) -> Pile {
  var pile = landing
  for _ in 0..pile_count {
    (left, right) = (max(pile - 1, 0), min(pile + 1, pile_count - 1))
    lower = if @piles[left] < @piles[right] { left } else { right }
    if height_of(@piles[pile]) - height_of(@piles[lower]) < steepest_slope { break }
    pile = lower
  }

  pile
}
