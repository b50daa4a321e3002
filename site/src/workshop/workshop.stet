// Everything that a person can do, and what it does. There's no page or GPU in here.
import shading { Vec2, vec2 }
import extra/undo { History }
import ../arranging { Change, Grip }
import ../mason/designs { Design }
import ../mason/mason { Mason }
import ../rules/cliff { Cliff }
import ../rules/flight
import ../rules/nozzle { Jet, Nozzle }
import ../rules/quarry { Quarry }
import ../rules/shield { laid_by_person }
import ../rules/strata { Strata }
import ../sun { Sun }
import ./site { Site }

// The mason's finished work is shown for half a minute.
const showing_steps = 30 * 60

// Each is a copy of the whole cliff, so only a few are kept.
const undo_steps = 10

// What the pointer holds.
pub table Tool | label: Str {
  nozzle       | "Nozzle"
  shields      | "Shields"
  light        | "Raking light"
}

// Places are in the slab's cells.
pub type Order =
  | point(at: Vec2)
  | press(at: Vec2)
  | release
  | pick(Tool)
  | set_jet(Jet)
  | arrange(Change)
  | new_cliff
  | commission(Design)
  | recall_mason
  | keep
  | sweep
  | undo
  | redo
  | clear_history

type Activity =
  | idle
  | blowing
  | holding(grip: Grip, has_moved: Bool)
  | leading_the_sun
  | watching_the_mason
  | admiring(until: Int, next: Design)

// Tells a cliff from the others that this page has had, whatever is done to it or undone.
pub type CliffId = begun(Int) | opened(Int)

// A site, and which cliff it is. One that's left for the keeper to save is called a draft.
pub data Snapshot { cliff_id: CliffId, site: Site }

// `mason` is whoever has a design to finish on this cliff. `works` has the cliffs that the person
// has made their own, and undo doesn't reach it. `changes` counts those to this cliff that no draft
// has yet, and `drafts` are waiting to be saved.
pub type Workshop {
  pub readonly cliff_id: CliffId = :begun(0),
  pub readonly quarry: Quarry,
  pub readonly tool: Tool = :nozzle,
  pub readonly sun: Sun = Sun(),
  own_nozzle: Nozzle = Nozzle { aim: vec2(192, 120) },
  mason: Mason?,
  cliffs_begun: Int = 1,
  works: Set<CliffId> = Set(),
  changes: Size = 0,
  drafts: List<Snapshot> = [],
  activity: Activity = :watching_the_mason,
  history: History<Snapshot> = History<Snapshot>.new(undo_steps),
  steps: Int = 0,
}
  // Only a work is saved, or safe from the mason, so no stroke may fall on any other cliff.
  claim if @activity is :blowing { @works.has(@cliff_id) }
  claim if @activity is :holding(_, _) { @tool == :shields }

pub fn Workshop.new(seed: u8) -> Workshop {
  Workshop { quarry: Quarry(Strata { seed }), mason: Mason(:treasury) }
}

pub fn Workshop.seconds(self) -> F32 { F32(@steps) * flight.step_seconds }

pub fn Workshop.is_work(self) -> Bool { @works.has(@cliff_id) }

pub fn Workshop.unsaved_changes(self) -> Size {
  if @is_work() { @changes } else { 0 }
}

spec fn Workshop.is_saved(self) -> Bool { @is_work() and @unsaved_changes() == 0 }

// Leaves a draft of the work in hand, unless there's nothing new in it.
pub fn Workshop.draft(edit self) {
  claim identical(self, Workshop { ..old self, changes: 0, drafts: @drafts })
  claim @has_drafted(old self)

  if @unsaved_changes() > 0 { @drafts.push(@snapshot()) }
  @changes = 0
}

spec fn Workshop.has_drafted(self, earlier: Workshop) -> Bool {
  if earlier.unsaved_changes() > 0 {
    identical(@drafts, earlier.drafts + [earlier.snapshot()])
  } else {
    identical(@drafts, earlier.drafts)
  }
}

pub fn Workshop.take_drafts(edit self) -> List<Snapshot> { replace(edit @drafts, []) }

// Takes a work from the shelf in hand.
pub fn Workshop.open(edit self, take snapshot: Snapshot) {
  claim identical(@snapshot(), snapshot) and @is_saved()
  claim @activity is :idle and @has_drafted(old self)
  claim every id in old @works { @works.has(id) }

  @draft()
  @turn_to(snapshot)
  @works.add(@cliff_id)
  @tool = :nozzle
  @history.clear()
}

// The nozzle that's in use.
pub fn Workshop.nozzle(self) -> Nozzle {
  if @activity is :watching_the_mason and @mason is some(mason) {
    mason.nozzle
  } else {
    @own_nozzle
  }
}

pub fn Workshop.obey(edit self, order: Order) {
  // Only undo, redo and a new cliff can put rock back. No other order touches it at all.
  claim match order {
    :undo | :redo => true
    :new_cliff | :commission(_) => @has_new_cliff()
    else => identical(@quarry.cliff, old @quarry.cliff) and @cliff_id == old @cliff_id
  }

  // Just these three things make a cliff a work, and nothing that's done or undone unmakes one.
  claim every id: CliffId {
    @works.has(id)
      == ((old @works).has(id)
        or (id == @cliff_id and match order {
          :press(_) => old @tool == :nozzle
          :arrange(_) =>
            laid_by_person(@quarry.shields).size > laid_by_person(old @quarry.shields).size
          :keep => true
          else => false
        }))
  }

  // A work that's left is drafted first. Any other change to one, but for choosing a shield, is
  // counted as unsaved, and so is becoming one.
  claim if @cliff_id != old @cliff_id or order is :new_cliff | :commission(_) {
    @has_drafted(old self)
  } else {
    identical(@drafts, old @drafts)
      and if @is_saved() {
        old @is_saved()
          and identical(@quarry.cliff, old @quarry.cliff)
          and identical(@quarry.drift, old @quarry.drift)
          and (order is :press(_)
            or @quarry.shields == old @quarry.shields
            or identical(@quarry.shields, old @quarry.shields))
      }
  }

  // A sweep leaves no sand in front of the cliff, and no bank as high as its foot. It's offered
  // just when there's sand there, and touches nothing else, not even the time left for a showing.
  claim if order is :sweep {
    @quarry.drift.is_bare_in_front()
      and (old @status().can_sweep) == not (old @quarry.drift.is_bare_in_front())
      and (not old @status().can_sweep or @quarry.drift.is_low())
      and identical(@quarry.grains, old @quarry.grains)
      and identical(self, Workshop {
        ..old self,
        quarry: @quarry,
        history: @history,
        changes: @changes,
      })
  }

  // Keeping a cliff doesn't stop the mason.
  claim if order is :keep {
    identical(@activity, old @activity) and identical(@mason, old @mason)
  }

  // Working the nozzle or the sun never lifts or moves a shield, and one that's dragged doesn't
  // change hands.
  claim match order {
    :arrange(_) | :new_cliff | :commission(_) | :undo | :redo => true
    :point(_) | :press(_) if old @tool == :shields =>
      laid_by_person(@quarry.shields).size == laid_by_person(old @quarry.shields).size
    else => identical(@quarry.shields, old @quarry.shields)
  }

  // A click moves no shield, even if the pointer is reported again where it already is.
  claim match order {
    :press(at) =>
      is_permutation(@quarry.shields, old @quarry.shields) and identical(@own_nozzle.aim, at)
    :point(at) if at == old @own_nozzle.aim => identical(@quarry.shields, old @quarry.shields)
    else => true
  }

  // No order starts the mason unasked, or starts the showing that ends with a new cliff.
  claim if @activity is :watching_the_mason | :admiring(_, _) {
    identical(@activity, old @activity)
      or (@activity is :watching_the_mason and order is :commission(_) | :recall_mason)
  }

  // An order that starts no work, changes no shield and sweeps no sand leaves undo and redo as they
  // were.
  claim order is :undo | :redo | :new_cliff | :clear_history
    or (order is :sweep and old @quarry.drift.can_be_swept())
    or @activity is :blowing | :watching_the_mason
    or @quarry.shields != old @quarry.shields
    or identical(@history, old @history)

  match order {
    :point(at) => @point(at)
    :press(at) => @press(at)
    :release => if @activity is :blowing | :holding(_, _) | :leading_the_sun { @activity = :idle }
    :pick(tool) => (@tool, @activity) = (tool, :idle)
    :set_jet(jet) => @own_nozzle.jet = jet
    :arrange(change) => @arrange(change)
    :new_cliff => {
      @remember()
      @start_over(none)
    }
    :commission(design) => {
      @remember()
      @start_over(Mason(design))
    }
    :recall_mason => if @mason is not none {
      @remember()
      @recall_mason()
    }
    :keep => @keep()
    :sweep => if @quarry.drift.can_be_swept() {
      @remember()
      @quarry.sweep()
      @changes += 1
    }
    :undo => @travel((edit history, edit now) => history.undo(edit now))
    :redo => @travel((edit history, edit now) => history.redo(edit now))
    :clear_history => @history.clear()
  }
}

fn Workshop.keep(edit self) {
  if not @is_work() { @changes += 1 }
  @works.add(@cliff_id)
}

fn Workshop.point(edit self, at: Vec2) {
  // A shield that's dragged falls into line, but one that's only pressed on mustn't.
  if at == @own_nozzle.aim { return }
  @own_nozzle.pull_to(at)
  if @activity is :leading_the_sun { @sun.hold(at) }
  if @activity is :holding(grip, has_moved) {
    var shields = @quarry.shields
    arranging.drag(edit shields, grip, at)
    if shields == @quarry.shields { return }

    // A whole drag is one step of undo, and a click that only chooses a shield is none.
    if not has_moved { @remember() }
    (@quarry.shields, @activity) = (shields, :holding(grip, true))
    @changes += 1
  }
}

fn Workshop.arrange(edit self, change: Change) {
  var shields = @quarry.shields
  arranging.apply(edit shields, change)
  if shields != @quarry.shields {
    @remember()
    @changes += 1
  }

  if laid_by_person(shields).size > laid_by_person(@quarry.shields).size { @keep() }
  (@quarry.shields, @activity) = (shields, :idle)
}

fn Workshop.press(edit self, at: Vec2) {
  // A finger that lands somewhere new hasn't pulled the nozzle there, so its heading stays.
  @own_nozzle.aim = at
  match @tool {
    :nozzle => {
      @remember()
      @keep()
      @activity = :blowing
    }
    :shields => if arranging.grab(edit @quarry.shields, at) is some(grip) {
      @activity = :holding(grip, false)
    }
    :light => {
      @activity = :leading_the_sun
      @sun.hold(at)
    }
  }
}

fn Workshop.start_over(edit self, take mason: Mason?) {
  @draft()
  @quarry = Quarry(Strata { seed: @quarry.cliff.beds.seed +% 1 })
  (@cliff_id, @mason, @tool, @activity) = (:begun(@cliffs_begun), mason, :nozzle, :idle)
  @cliffs_begun += 1
  @recall_mason()
}

spec fn Workshop.has_new_cliff(self) -> Bool {
  identical(@quarry.cliff, Cliff(@quarry.cliff.beds))
    and @quarry.carved() == 0
    and @quarry.shields.is_empty()
}

fn Workshop.recall_mason(edit self) {
  if edit @mason is some(mason) {
    mason.return_to_work()
    (@tool, @activity) = (:nozzle, :watching_the_mason)
  }
}

fn Workshop.snapshot(self) -> Snapshot {
  Snapshot { cliff_id: @cliff_id, site: Site { quarry: @quarry, mason: @mason } }
}

fn Workshop.remember(edit self) { @history.record(@snapshot()) }

// Goes one step through the history, if `move` finds one.
fn Workshop.travel(edit self, move: fn(edit History<Snapshot>, edit Snapshot) -> Bool) {
  var snapshot = @snapshot()
  if not move(edit @history, edit snapshot) { return }

  // Another cliff comes back just as it was left, so that's no change to it.
  if snapshot.cliff_id == @cliff_id { @changes += 1 } else { @draft() }
  @turn_to(snapshot)
}

fn Workshop.turn_to(edit self, take snapshot: Snapshot) {
  @activity = :idle
  (@cliff_id, @quarry, @mason) =
    (snapshot.cliff_id, take snapshot.site.quarry, take snapshot.site.mason)
}

pub fn Workshop.step(edit self) {
  spec is_show_over = old (@activity is :admiring(until, _) and @steps + 1 >= until)
  spec mason_moves_on = is_show_over and not old @is_work()

  // Time only wears bare rock away, until the mason leaves a cliff that isn't a work.
  claim if mason_moves_on {
    @has_new_cliff()
  } else {
    @quarry.cliff.is_worn_from(old @quarry.cliff)
      and @quarry.cliff.is_kept_behind(@quarry.shields, old @quarry.cliff)
  }

  // Time only takes the mason from work to a showing and back, and never takes over from a person.
  claim match old @activity {
    :watching_the_mason =>
      @activity is :watching_the_mason or (@activity is :admiring(_, _) and @mason is none)
    else => if mason_moves_on {
      @activity is :watching_the_mason
    } else {
      identical(@activity, old @activity)
    }
  }

  // The mason never sweeps, and nor does time.
  claim mason_moves_on or @quarry.drift.has_only_grown(old @quarry.drift)

  // Only the mason moves shields unasked.
  claim mason_moves_on
    or old @activity is :watching_the_mason
    or identical(@quarry.shields, old @quarry.shields)

  // Time makes no cliff a work, and takes none out of the person's hands.
  claim identical(@works, old @works) and if old @is_work() { @cliff_id == old @cliff_id }

  // Time drafts nothing, and whatever it does to a work is counted as unsaved.
  claim identical(@drafts, old @drafts)
  claim if old @is_work() and @is_saved() {
    old @is_saved()
      and identical(@quarry.cliff, old @quarry.cliff)
      and identical(@quarry.drift, old @quarry.drift)
      and identical(@quarry.shields, old @quarry.shields)
      and identical(@mason, old @mason)
  }

  // While the cliff stands, time changes neither the person's shields nor the rock behind them.
  claim if not mason_moves_on {
    identical(laid_by_person(@quarry.shields), laid_by_person(old @quarry.shields))
      and @quarry.cliff.is_kept_behind(laid_by_person(old @quarry.shields), old @quarry.cliff)
  }

  // However long the page is left, undo and redo bring back what they would have.
  claim identical(@history, old @history)

  @steps += 1
  if @activity is :blowing | :watching_the_mason or not @quarry.grains.is_empty() { @changes += 1 }
  match @activity {
    :blowing => @quarry.blow(@own_nozzle)
    :watching_the_mason => @let_mason_work()
    // Left alone, the mason goes on to another cliff, but never walks off with a person's carving.
    :admiring(until, next) if @steps >= until and not @is_work() => @start_over(Mason(next))
    else => {}
  }

  @quarry.step()
  @sun.step(@tool == :light)
}

fn Workshop.let_mason_work(edit self) {
  var mason = @mason.take() else return
  mason.step(edit @quarry)
  if mason.doing() is none {
    (@tool, @activity) = (:light, :admiring(@steps + showing_steps, mason.design.next()))
  } else {
    @mason = mason
  }
}

pub type MasonStatus = away | waiting(Design) | working(design: Design, doing: Text)

// What the page's controls need to know.
pub data Status {
  cliff_id: CliffId = :begun(0),
  is_work: Bool = false,
  has_unsaved_changes: Bool = false,
  tool: Tool = :nozzle,
  shield_count: Int = 0,
  own_shield_count: Int = 0,
  mason: MasonStatus = :away,
  masons_jet: Jet? = none,
  can_undo: Bool = false,
  can_redo: Bool = false,
  can_sweep: Bool = false,
  is_blowing: Bool = false,
}

pub fn Workshop.status(self) -> Status {
  Status {
    cliff_id: @cliff_id,
    is_work: @is_work(),
    has_unsaved_changes: @unsaved_changes() > 0,
    tool: @tool,
    shield_count: @quarry.shields.size,
    own_shield_count: laid_by_person(@quarry.shields).size,
    mason: @mason_status(),
    masons_jet: if @activity is :watching_the_mason { @nozzle().jet } else { none },
    can_undo: @history.can_undo(),
    can_redo: @history.can_redo(),
    can_sweep: @quarry.drift.can_be_swept(),
    is_blowing: @is_blowing(),
  }
}

fn Workshop.is_blowing(self) -> Bool {
  @activity is :blowing or (@activity is :watching_the_mason and @mason?.is_blowing() == true)
}

fn Workshop.mason_status(self) -> MasonStatus {
  mason = @mason else return :away
  if @activity is not :watching_the_mason { return :waiting(mason.design) }
  :working(mason.design, mason.doing() else return :away)
}
