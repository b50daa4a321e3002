// The sand that gathers at the foot of the cliff. It's a row of piles, and each is striped by the
// bands in the order that they were carved. A sweep moves it into a bank beyond each end.
import ./slab

// The piles go this far past each side of the slab.
pub const margin = 96
pub const pile_count = slab.width + 2 * margin
pub const row_count = 96

// The ground lies a little below the slab, since the sand falls in front of it.
pub const ground: F32 = slab.height + 14
pub const row_height: F32 = 0.5

const steepest_slope: F32 = 0.4
const bare_tone: F32 = 0.55

// A full bank stops a cell below the cliff's foot, since sand is drawn with a rough edge.
const bank_rows = 26

pub type Pile = Int where 0 <= it < pile_count

// `tones` has the color of each pile's rows, with the bottom row first. `swept_away` counts the
// grains that have been swept out of the picture.
pub type Drift {
  pub readonly piles: List<Size>,
  pub readonly tones: List<F32>,
  pub readonly swept_away: Size = 0,
} where piles.size == pile_count and tones.size == pile_count * row_count

pub fn Drift.new() -> Drift {
  Drift { piles: List.filled(pile_count, 0), tones: List.filled(pile_count * row_count, bare_tone) }
}

pub spec fn Drift.grain_count(self) -> Int { @piles.sum() + @swept_away }

// All the sand that has landed, wherever it has been swept since.
pub fn Drift.total(self) -> Int {
  claim result == @grain_count()

  @piles.sum() + @swept_away
}

// The drift that has these parts, if sand could lie so.
pub fn Drift.restore(piles: [Size], take tones: List<F32>, swept_away: Size) -> Drift? {
  claim if result is some(sand) {
    sand.piles == piles and identical(sand.tones, tones) and sand.swept_away == swept_away
  }

  if piles.size != pile_count or tones.size != pile_count * row_count { return none }
  if not tones.all(tone => 0 <= tone <= 1) { return none }

  whole_slab = slab.cell_count * slab.depth
  if swept_away > whole_slab or piles.any(pile => pile > whole_slab) { return none }
  if swept_away > 0 and not End.all.any(end => is_bank_full(piles, end)) { return none }

  // A grain stays on a slope that's just gentle enough, and adds a row to it at most.
  for pile in 1..pile_count {
    slope = (height_of(piles[pile]) - height_of(piles[pile - 1])).abs()
    if slope > steepest_slope + row_height { return none }
  }

  Drift { piles, tones, swept_away }
}

// A pile is a wedge that leans on the cliff, so it takes four times the sand to be twice as high.
pub fn height_of(grains: Size) -> F32 { F32(grains).sqrt() * row_height }

pub fn Drift.surface_at(self, x: F32) -> F32 { ground - height_of(@piles[pile_at(x)]) }

pub fn pile_at(x: F32) -> Pile { (x + margin).to_int_clamped(0, pile_count - 1) }

// Takes in a grain that lands at `x`. One that has flown past the last pile joins that pile.
pub fn Drift.add(edit self, x: F32, tone: F32) {
  claim @piles.sum() == old @piles.sum() + 1 and @has_only_grown(old self)

  @lay(@resting_place(pile_at(x)), tone)
}

fn Drift.lay(edit self, pile: Pile, tone: F32) {
  row = min(@piles[pile].isqrt(), row_count - 1)
  @piles[pile] += 1

  // The grains that came last lie in front, so they count for most.
  edit shown = @tones[row * pile_count + pile]
  shown += (tone - shown) * 0.2
}

// A grain rolls downhill until the slope is gentle enough to hold it.
fn Drift.resting_place(self, landing: Pile) -> Pile {
  var pile = landing
  for _ in 0..pile_count {
    (left, right) = (max(pile - 1, 0), min(pile + 1, pile_count - 1))
    lower = if @piles[left] < @piles[right] { left } else { right }
    if height_of(@piles[pile]) - height_of(@piles[lower]) < steepest_slope { break }
    pile = lower
  }

  pile
}

type End = left | right

// How many piles lie between one and the nearer end of the cliff. Below 0, it's in front of it.
type Beyond = Int where -slab.width / 2 <= it < margin
type BankWidth = Int where 1 <= it <= margin

fn End.pile(self, beyond: Beyond) -> Pile {
  match self {
    :left => margin - 1 - beyond
    :right => margin + slab.width + beyond
  }
}

spec fn End.beyond(self, pile: Int) -> Int {
  match self {
    :left => margin - 1 - pile
    :right => pile - margin - slab.width
  }
}

spec fn End.is_nearer(self, pile: Int) -> Bool { @beyond(pile) >= -slab.width / 2 }

// How many grains a pile has in a bank of this width. Each side rises by 4 rows in 5 piles, which
// is the steepest slope.
fn bank_pile(beyond: Beyond, width: BankWidth = margin) -> Size {
  inside = max(min(beyond, width - beyond), 0)
  min(inside * inside * 16 / 25, bank_rows * bank_rows)
}

fn is_bank_full(piles: [Size], end: End) -> Bool {
  require piles.size == pile_count
  claim never panics
  claim result == every beyond in 0..margin { piles[end.pile(beyond)] >= bank_pile(beyond) }

  for beyond in 0..margin {
    if piles[end.pile(beyond)] < bank_pile(beyond) { return false }
  }

  true
}

pub fn Drift.can_be_swept(self) -> Bool {
  @piles[margin..margin + slab.width].any(pile => pile > 0)
}

// No sand lies from x = 0 to x = 384.
pub spec fn Drift.is_bare_in_front(self) -> Bool {
  every pile in margin..margin + 384 { @piles[pile] == 0 }
}

// Nothing is as high as the cliff's foot, which is 28 rows above the ground.
pub spec fn Drift.is_low(self) -> Bool {
  every pile in @piles { pile < 28 * 28 }
}

// No sand has been moved or taken away.
pub spec fn Drift.has_only_grown(self, earlier: Drift) -> Bool {
  @swept_away == earlier.swept_away
    and every pile in 0..pile_count { @piles[pile] >= earlier.piles[pile] }
}

pub fn Drift.sweep(edit self) {
  claim @grain_count() == old @grain_count()
  claim @is_bare_in_front() and @is_low()

  // Each half of the ground keeps its own sand, for as long as its bank has room.
  spec middle = margin + 192
  claim @piles[..middle].sum() == old @piles[..middle].sum() or is_bank_full(@piles, :left)
  claim @piles[middle..].sum() == old @piles[middle..].sum() or is_bank_full(@piles, :right)

  @sweep_to(:left)
  spec halfway = @piles
  spec swept_left = @swept_away
  prove halfway[middle..] == old @piles[middle..]
  prove halfway[..middle].sum() == old @piles[..middle].sum() or is_bank_full(halfway, :left)
  @sweep_to(:right)
  prove @piles[..middle] == halfway[..middle]
  prove @piles[middle..].sum() == halfway[middle..].sum() or @swept_away != swept_left
}

fn Drift.sweep_to(edit self, end: End) {
  claim @grain_count() == old @grain_count()
  claim @swept_away == old @swept_away or is_bank_full(@piles, end)
  claim is_swept_from(@piles, old @piles, end)

  @bank_up(end, @take_up(end))
}

// Takes up the sand on this end's half of the ground, except for what already lies where a bank
// may. Gives the tone of each grain, with the bottom row first.
fn Drift.take_up(edit self, end: End) -> List<F32> {
  claim @piles.sum() + result.size == old @piles.sum() and @swept_away == old @swept_away
  claim is_swept_from(@piles, old @piles, end)

  var loose = List<F32>()
  for row in reverse 0..row_count {
    invariant @piles.sum() + loose.size == old @piles.sum()
    invariant every other in 0..pile_count {
      if end.is_nearer(other) {
        row >= 0 or @piles[other] <= bank_pile(end.beyond(other))
      } else {
        @piles[other] == (old @piles)[other]
      }
    }

    for beyond in -slab.width / 2..margin {
      invariant every other in 0..pile_count {
        if end.is_nearer(other) {
          row > 0 or end.beyond(other) >= beyond or @piles[other] <= bank_pile(end.beyond(other))
        } else {
          @piles[other] == (old @piles)[other]
        }
      }

      pile = end.pile(beyond)
      staying = min(@piles[pile], max(row * row, bank_pile(beyond)))
      edit tone = @tones[row * pile_count + pile]
      loose.grow_by(@piles[pile] - staying, tone)
      @piles[pile] = staying
      if staying <= row * row { tone = bare_tone }
    }
  }

  loose.reverse()
  loose
}

// A bank grows away from the cliff, a layer at a time. Each is laid from its toe up, so there's no
// step wherever the sand runs out.
fn Drift.bank_up(edit self, end: End, loose: [F32]) {
  claim @grain_count() == old @grain_count() + loose.size
  claim @swept_away == old @swept_away or is_bank_full(@piles, end)
  claim is_banked_from(@piles, old @piles, end)

  room = List.filled_by(margin, beyond => bank_pile(beyond) - @piles[end.pile(beyond)]).sum()
  var laid = 0
  for width in 1..=margin {
    invariant @piles.sum() == old @piles.sum() + laid and laid <= loose.size

    for beyond in reverse 0..width {
      invariant laid == loose.size or every done in beyond + 1..width {
        @piles[end.pile(done)] >= bank_pile(done, width: width)
      }

      pile = end.pile(beyond)
      while laid < loose.size and @piles[pile] < bank_pile(beyond, width: width) {
        invariant @piles.sum() == old @piles.sum() + laid and laid <= loose.size
        invariant laid == loose.size or every done in beyond + 1..width {
          @piles[end.pile(done)] >= bank_pile(done, width: width)
        }

        // If there's too much, the bank gets a fair sample, and so has all of its colors.
        @lay(pile, loose[laid * max(loose.size, room) / room])
        laid += 1
      }
    }
  }

  @swept_away += loose.size - laid
}

// Only this end's half has changed, and all that's left there lies where a bank may.
spec fn is_swept_from(piles: [Size], earlier: [Size], end: End) -> Bool {
  every pile in 0..pile_count {
    if end.is_nearer(pile) {
      piles[pile] <= bank_pile(end.beyond(pile))
    } else {
      piles[pile] == earlier[pile]
    }
  }
}

// Only this end's piles have changed, and none of those has outgrown a full bank.
spec fn is_banked_from(piles: [Size], earlier: [Size], end: End) -> Bool {
  every pile in 0..pile_count {
    piles[pile] == earlier[pile]
      or (end.is_nearer(pile) and piles[pile] <= bank_pile(end.beyond(pile)))
  }
}
