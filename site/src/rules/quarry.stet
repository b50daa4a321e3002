// The cliff, the sand in the air and the sand on the ground. Other modules can move the shields,
// blow grit and sweep, but can't touch the rest, so the rules here hold whatever they do.
import ./cliff { Bit, Cliff }
import ./dice { Dice }
import ./drift { Drift }
import ./flight { Flight }
import ./nozzle { Nozzle }
import ./shield { Shield }
import ./slab { Cell }
import ./strata { Strata }

// The nozzle's own grit is so fine that it blows away after this long.
pub const grit_seconds: F32 = 0.75

// A grain is either a bit of the cliff or a speck of the nozzle's grit. Both strike the same blows.
pub data Grain { flight: Flight, is_rock: Bool, tone: F32 = 1, age: F32 = 0 }

fn rock_among(grains: [Grain]) -> Int { grains.count(grain => grain.is_rock) }

// `whole` is how many bits the cliff had before it was carved.
pub type Quarry {
  pub readonly cliff: Cliff,
  pub readonly grains: List<Grain> = [],
  pub readonly drift: Drift,
  pub shields: List<Shield> = [],
  whole: Int,
  dice: Dice,
}
  // Every bit that has left the cliff is exactly one loose grain, in the air or in the drift.
  claim @whole - @cliff.bit_count() == rock_among(@grains) + @drift.grain_count()

pub fn Quarry.new(beds: Strata) -> Quarry {
  claim result.carved() == 0

  cliff = Cliff(beds)
  Quarry { whole: cliff.bit_count(), cliff, drift: Drift(), dice: Dice(beds.seed) }
}

// A quarry at rest, if its rock could have been carved from a new cliff and has left just this
// sand.
pub fn Quarry.restore(
  beds: Strata,
  take cores: List<u32>,
  take scars: List<u8>,
  take sand: Drift,
) -> Quarry? {
  var quarry = Quarry(beds)
  worn = try quarry.cliff.worn_to(cores, scars)
  if quarry.whole - worn.bit_count() != sand.total() { return none }
  Quarry { ..quarry, cliff: worn, drift: sand }
}

// The drift as it would be if the rock in the air dropped straight into it, and chipped no more.
pub fn Quarry.drift_at_rest(self) -> Drift {
  claim result.grain_count() == @carved()
  claim if @grains.is_empty() { identical(result, @drift) }

  var sand = @drift
  for at, grain in @grains {
    invariant sand.grain_count() == @drift.grain_count() + rock_among(@grains[..at])

    if grain.is_rock { sand.add(grain.flight.at.x, grain.tone) }
  }

  sand
}

pub fn Quarry.carved(self) -> Int { @whole - @cliff.bit_count() }

pub data Tally { carved: Int = 0, airborne: Int = 0, settled: Int = 0 }

// Each figure is counted afresh, and none is worked out from the others.
pub fn Quarry.tally(self) -> Tally {
  claim @carved() == result.carved == result.airborne + result.settled

  Tally { carved: @carved(), airborne: rock_among(@grains), settled: @drift.total() }
}

// Adds one step's worth of grit to the air.
pub fn Quarry.blow(edit self, nozzle: Nozzle) {
  claim identical(@cliff, old @cliff) and @whole == old @whole

  for puffed in nozzle.puff(edit @dice) { @grains.push(Grain { flight: puffed, is_rock: false }) }
}

pub fn Quarry.sweep(edit self) {
  claim identical(self, Quarry { ..old self, drift: @drift })
  claim @drift.is_bare_in_front() and @drift.is_low()

  @drift.sweep()
}

pub fn Quarry.step(edit self) {
  claim @whole == old @whole and identical(@shields, old @shields)
  claim @cliff.is_worn_from(old @cliff) and @drift.has_only_grown(old @drift)
  claim if old @grains.is_empty() {
    identical(@cliff, old @cliff) and identical(@drift, old @drift) and @grains.is_empty()
  }

  // Rock that a shield covers is never harmed, even by a grain that gets behind the rubber.
  claim @cliff.is_kept_behind(old @shields, old @cliff)

  // Grit and rock are alike: each grain flies, and each blow that one reports lands on the cliff.
  claim Flight.advance.calls.size == old @grains.size
  claim after Flight.advance returned some(reported) { Cliff.strike(blow: reported) called }
  claim before Cliff.strike(blow: landed) {
    last Flight.advance returned some(reported) and reported == landed
  }

  var freed = List<Grain>()
  for edit grain in @grains {
    invariant @whole - @cliff.bit_count()
      == rock_among(@grains) + rock_among(freed) + @drift.grain_count()

    grain.age += flight.step_seconds
    blow = grain.flight.advance(@cliff, @shields, edit @dice) else continue
    if @cliff.strike(blow, @shields) {
      tone = strata.tone_of(@cliff.level_at(blow.bit))
      freed.push(Grain { flight: knocked_on(grain.flight, edit @dice), is_rock: true, tone })
    }
  }

  @grains.append(freed)
  settle(edit @grains, edit @drift)
}

// A freed bit joins the stream behind the grain that freed it, and may go on to chip more.
fn knocked_on(striker: Flight, edit dice: Dice) -> Flight {
  scatter = dice.jitter() * (striker.velocity.length() * 0.12)
  Flight { at: striker.at, velocity: (striker.velocity + scatter) * (0.1 + dice.roll() * 0.5) }
}

// Takes the grains that have finished flying out of the air.
fn settle(edit grains: List<Grain>, edit sand: Drift) {
  claim rock_among(grains) + sand.grain_count() == old (rock_among(grains) + sand.grain_count())
  claim sand.has_only_grown(old sand)
  claim if old grains.is_empty() { grains.is_empty() and identical(sand, old sand) }

  var index = 0
  while index < grains.size {
    invariant rock_among(grains) + sand.grain_count()
      == old (rock_among(grains) + sand.grain_count())

    if not grains[index].has_settled(sand) {
      index += 1
      continue
    }

    grain = grains.swap_remove(index)
    if grain.is_rock { sand.add(grain.flight.at.x, grain.tone) }
  }
}

fn Grain.has_settled(self, sand: Drift) -> Bool {
  if @is_rock { @flight.at.y >= sand.surface_at(@flight.at.x) } else { @age >= grit_seconds }
}
