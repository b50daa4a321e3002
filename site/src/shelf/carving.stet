// What's kept of a work, and the check that the rules could have made it.
import bytes { Bytes }
import math { tau }
import ../arranging { most_shields }
import ../mason/mason { Mason, Plan }
import ../rules/cliff { Cliff }
import ../rules/drift { Drift, pile_count }
import ../rules/quarry { Quarry }
import ../rules/shield { Shield, laid_by_person }
import ../rules/slab
import ../rules/strata { Strata }
import ../workshop/site { Site }

// This may have come from anywhere, so only `restore` turns it back into a site.
pub data Carving {
  beds: Strata,
  cores: List<u32>,
  scars: List<u8>,
  piles_and_swept: List<Size>,
  tones: List<F32>,
  shields: List<Shield>,
  plan: Plan?,
}

pub Carving is Bytes { piles_and_swept as "piles" }

// The grains in each pile, and then one more number if any have been swept away. Those have no
// field of their own, since that would change the bytes of every older work, and a save tells by
// its bytes whether a work has changed. Only this function and the next two know of that.
fn piles_and_swept_of(sand: Drift) -> List<Size> {
  claim result.sum() == sand.grain_count()

  if sand.swept_away == 0 { sand.piles } else { sand.piles + [sand.swept_away] }
}

fn Carving.drift(self) -> Drift? {
  claim if result is some(sand) {
    piles_and_swept_of(sand) == @piles_and_swept and identical(sand.tones, @tones)
  }

  if @piles_and_swept.size < pile_count { return none }
  swept_away = match @piles_and_swept[pile_count..] {
    [] => 0
    [count] if count > 0 => count
    else => return none
  }

  Drift.restore(@piles_and_swept[..pile_count], @tones, swept_away)
}

// Each bit that's carved is one grain, in a pile or swept away.
pub fn Carving.bits_carved(self) -> Size { @piles_and_swept.sum() }

// Sand that's in the air is kept in the drift, so nothing moves when a work is opened.
pub fn Carving.of(site: Site) -> Carving {
  claim result.cores == site.quarry.cliff.cores and result.scars == site.quarry.cliff.scars
  claim result.piles_and_swept.sum() == site.quarry.carved()
  claim if result.bits_carved() returns count { count == site.quarry.carved() }

  (rock, sand) = (site.quarry.cliff, site.quarry.drift_at_rest())
  Carving {
    beds: rock.beds,
    cores: rock.cores,
    scars: rock.scars,
    piles_and_swept: piles_and_swept_of(sand),
    tones: sand.tones,
    shields: site.quarry.shields,
    plan: site.mason?.plan(),
  }
}

// Whether this is the same state of a work as `other`. Choosing a shield brings it to the top and
// is no change, so their order doesn't count.
pub fn Carving.is_like(self, other: Carving) -> Bool {
  Carving { ..self, shields: other.shields } == other and (@shields + other.shields).all(piece => {
    @shields.count(it => it == piece) == other.shields.count(it => it == piece)
  })
}

pub fn Carving.restore(self) -> Site? {
  // Nothing is lost or made up, and no sand is left to move.
  claim if result is some(site) {
    site.quarry.cliff.beds == @beds
      and site.quarry.cliff.cores == @cores
      and site.quarry.cliff.scars == @scars
      and piles_and_swept_of(site.quarry.drift) == @piles_and_swept
      and identical(site.quarry.drift.tones, @tones)
      and identical(site.quarry.shields, @shields)
      and site.mason?.plan() == @plan
      and site.quarry.grains.is_empty()
  }

  // No file can put back or hole what the rules couldn't, make or lose sand, or lay an eleventh
  // shield.
  claim if result is some(site) {
    site.quarry.cliff.is_worn_from(Cliff(@beds))
      and Cliff(@beds).bit_count() - site.quarry.cliff.bit_count() == @piles_and_swept.sum()
      and laid_by_person(@shields).size <= 10
  }

  var mason: Mason? = none
  if @plan is some(plan) { mason = try Mason.resume(plan) }

  own_count = laid_by_person(@shields).size
  if own_count > most_shields or @shields.size - own_count > (mason?.most_shields() else 0) {
    return none
  }

  if not @shields.all(could_be_laid) { return none }
  var quarry = try Quarry.restore(@beds, @cores, @scars, try @drift())
  quarry.shields = @shields
  Site { quarry, mason }
}

// These bounds take in the mason's shields, since a person can copy those.
fn could_be_laid(piece: Shield) -> Bool {
  0 <= piece.center.x <= slab.width
    and 0 <= piece.center.y <= slab.height
    and 1 <= piece.half.x <= slab.width / 2
    and 1 <= piece.half.y <= slab.height / 2
    and piece.turn.abs() <= tau
}
