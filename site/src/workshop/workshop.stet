// Everything that a person can do, and what it does. There's no page or GPU in here. The claims
// name its rules, and promises.stet spells each one out.
import shading { Vec2, vec2 }
import extra/undo { History }
import ../arranging { Change, Grip }
import ../mason/designs { Design }
import ../mason/mason { Mason }
import ../rules/cliff { Cliff }
import ../rules/flight
import ../rules/nozzle { Jet, Nozzle }
import ../rules/quarry { Quarry }
import ../rules/shield { Shield, laid_by_person }
import ../rules/strata { Strata }
import ../sun { Sun }
import ./site { Site }

part promises

// The mason's finished work is shown for half a minute.
const showing_steps = 30 * 60

// Each is a copy of the whole cliff, so only a few are kept.
const undo_steps = 10

const slab_middle = vec2(192, 120)

// What the pointer holds.
pub table Tool | label: Str {
  nozzle       | "Nozzle"
  shields      | "Shields"
  light        | "Raking light"
}

// Places are in the slab's cells.
pub type Order =
  | point(at: Vec2)
  | press(at: Vec2)
  | release
  | pick(Tool)
  | set_jet(Jet)
  | arrange(Change)
  | new_cliff
  | commission(Design)
  | recall_mason
  | keep
  | sweep
  | undo
  | redo
  | clear_history

type Activity =
  | idle
  | blowing
  | holding(grip: Grip, has_moved: Bool)
  | leading_the_sun
  | watching_the_mason
  | admiring(until: Int, next: Design)

// Tells a cliff from the others that this page has had, whatever is done to it or undone.
pub type CliffId = begun(Int) | opened(Int)

// A site, and which cliff it is. One that's left for the keeper to save is called a draft.
pub data Snapshot { cliff_id: CliffId, site: Site }

// `mason` is whoever has a design to finish on this cliff. `works` has the cliffs that the person
// has made their own, and undo doesn't reach it. `touches` counts what may have changed this cliff
// since its last draft, and `drafts` are waiting to be saved. `pointer` is where the pointer last
// was, whichever tool it holds.
pub type Workshop {
  pub readonly cliff_id: CliffId = :begun(0),
  pub readonly quarry: Quarry,
  pub readonly tool: Tool = :nozzle,
  pub readonly sun: Sun = Sun(),
  pointer: Vec2 = slab_middle,
  own_nozzle: Nozzle = Nozzle { aim: slab_middle },
  mason: Mason?,
  cliffs_begun: Int = 1,
  works: Set<CliffId> = Set(),
  touches: Size = 0,
  drafts: List<Snapshot> = [],
  activity: Activity = :watching_the_mason,
  history: History<Snapshot> = History<Snapshot>.new(undo_steps),
  steps: Int = 0,
}
  // Only a work is saved, or safe from the mason, so no stroke may fall on any other cliff.
  claim if @activity is :blowing { @works.has(@cliff_id) }
  claim if @activity is :holding(_, _) { @tool == :shields }

pub fn Workshop.new(seed: u8) -> Workshop {
  Workshop { quarry: Quarry(Strata { seed }), mason: Mason(:treasury) }
}

pub fn Workshop.seconds(self) -> F32 { F32(@steps) * flight.step_seconds }

pub fn Workshop.is_work(self) -> Bool { @works.has(@cliff_id) }

pub fn Workshop.undrafted_touches(self) -> Size {
  if @is_work() { @touches } else { 0 }
}

// Leaves a draft of the work in hand, unless it's untouched since the last.
pub fn Workshop.draft(edit self) {
  claim identical(self, Workshop { ..old self, touches: 0, drafts: @drafts })
  claim @has_drafted(old self)

  if @undrafted_touches() > 0 { @drafts.push(@snapshot()) }
  @touches = 0
}

pub fn Workshop.take_drafts(edit self) -> List<Snapshot> { replace(edit @drafts, []) }

// Takes a work from the shelf in hand.
pub fn Workshop.open(edit self, take snapshot: Snapshot) {
  claim identical(@snapshot(), snapshot) and @is_drafted()
  claim @activity is :idle and @has_drafted(old self)
  claim every id in old @works { @works.has(id) }

  @draft()
  @turn_to(snapshot)
  @works.add(@cliff_id)
  @tool = :nozzle
  @history.clear()
}

// The nozzle that's in use.
pub fn Workshop.nozzle(self) -> Nozzle {
  if @activity is :watching_the_mason and @mason is some(mason) {
    mason.nozzle
  } else {
    @own_nozzle
  }
}

pub fn Workshop.obey(edit self, order: Order) {
  claim @puts_no_rock_back(old self, order)
  claim @sweeps_the_ground_bare(old self, order)
  claim @sweeps_only_the_drift(old self, order)
  claim @moves_shields_only_as_asked(old self, order)
  claim @moves_no_shield_at_a_click(old self, order)
  claim @starts_no_mason_unasked(old self, order)
  claim @keeps_without_stopping_the_mason(old self, order)
  claim @records_no_idle_order(old self, order)
  claim @makes_works_only_as_asked(old self, order)
  claim @drafts_a_work_as_it_is_left(old self, order)
  claim @marks_what_an_order_changes(old self, order)

  before = @glance()
  @carry_out(order)
  if @was_touched_by(order, before) { @touches += 1 }
}

// Enough of a workshop to tell afterward what an order did, with no copy of its rock or sand.
data Glance {
  cliff_id: CliffId,
  is_work: Bool,
  shields: List<Shield>,
  can_sweep: Bool,
  can_undo: Bool,
  can_redo: Bool,
}

fn Workshop.glance(self) -> Glance {
  Glance {
    cliff_id: @cliff_id,
    is_work: @is_work(),
    shields: @quarry.shields,
    can_sweep: @quarry.drift.can_be_swept(),
    can_undo: @history.can_undo(),
    can_redo: @history.can_redo(),
  }
}

// A touch is anything that may have changed the cliff in hand. It's quick to tell, and errs toward
// saving: a jet that misses is a touch, and so is undoing one, though neither is a change. The last
// word is with `keeper.take_in`, which compares each draft with the one before.
fn Workshop.was_touched_by(self, order: Order, before: Glance) -> Bool {
  // Another cliff is new, or has come back just as it was left.
  if @cliff_id != before.cliff_id { return false }

  match order {
    :press(_) | :keep => @is_work() and not before.is_work
    :point(_) | :arrange(_) => @quarry.shields != before.shields
    :sweep => before.can_sweep
    :undo => before.can_undo
    :redo => before.can_redo
    :release | :pick(_) | :set_jet(_) | :recall_mason | :clear_history => false
    :new_cliff | :commission(_) => false
  }
}

// Time touches the cliff whenever anything is going on there.
fn Workshop.is_in_motion(self) -> Bool {
  @activity is :blowing | :watching_the_mason or not @quarry.grains.is_empty()
}

fn Workshop.carry_out(edit self, order: Order) {
  match order {
    :point(at) => @point(at)
    :press(at) => @press(at)
    :release => if @activity is :blowing | :holding(_, _) | :leading_the_sun { @activity = :idle }
    :pick(tool) => (@tool, @activity) = (tool, :idle)
    :set_jet(jet) => @own_nozzle.jet = jet
    :arrange(change) => @arrange(change)
    :new_cliff => {
      @remember()
      @start_over(none)
    }
    :commission(design) => {
      @remember()
      @start_over(Mason(design))
    }
    :recall_mason => if @mason is not none {
      @remember()
      @recall_mason()
    }
    :keep => @keep()
    :sweep => if @quarry.drift.can_be_swept() {
      @remember()
      @quarry.sweep()
    }
    :undo => @travel((edit history, edit now) => history.undo(edit now))
    :redo => @travel((edit history, edit now) => history.redo(edit now))
    :clear_history => @history.clear()
  }
}

fn Workshop.keep(edit self) { @works.add(@cliff_id) }

fn Workshop.point(edit self, at: Vec2) {
  // A shield that's dragged falls into line, but one that's only pressed on mustn't.
  if at == @pointer { return }
  @pointer = at

  // The nozzle follows even while it's put away, so it's there when it's next picked up.
  @own_nozzle.pull_to(at)
  if @activity is :leading_the_sun { @sun.hold(at) }
  if @activity is :holding(grip, has_moved) {
    var shields = @quarry.shields
    arranging.drag(edit shields, grip, at)
    if shields == @quarry.shields { return }

    // A whole drag is one step of undo, and a click that only chooses a shield is none.
    if not has_moved { @remember() }
    (@quarry.shields, @activity) = (shields, :holding(grip, true))
  }
}

fn Workshop.arrange(edit self, change: Change) {
  var shields = @quarry.shields
  arranging.apply(edit shields, change)
  if shields != @quarry.shields { @remember() }
  if laid_by_person(shields).size > laid_by_person(@quarry.shields).size { @keep() }
  (@quarry.shields, @activity) = (shields, :idle)
}

fn Workshop.press(edit self, at: Vec2) {
  @pointer = at

  // A finger that lands somewhere new hasn't pulled the nozzle there, so its heading stays.
  @own_nozzle.aim = at
  match @tool {
    :nozzle => {
      @remember()
      @keep()
      @activity = :blowing
    }
    :shields => if arranging.grab(edit @quarry.shields, at) is some(grip) {
      @activity = :holding(grip, false)
    }
    :light => {
      @activity = :leading_the_sun
      @sun.hold(at)
    }
  }
}

fn Workshop.start_over(edit self, take mason: Mason?) {
  @draft()
  @quarry = Quarry(Strata { seed: @quarry.cliff.beds.seed +% 1 })
  (@cliff_id, @mason, @tool, @activity) = (:begun(@cliffs_begun), mason, :nozzle, :idle)
  @cliffs_begun += 1
  @recall_mason()
}

fn Workshop.recall_mason(edit self) {
  if edit @mason is some(mason) {
    mason.return_to_work()
    (@tool, @activity) = (:nozzle, :watching_the_mason)
  }
}

fn Workshop.snapshot(self) -> Snapshot {
  Snapshot { cliff_id: @cliff_id, site: Site { quarry: @quarry, mason: @mason } }
}

fn Workshop.remember(edit self) { @history.record(@snapshot()) }

// Goes one step through the history, if `move` finds one.
fn Workshop.travel(edit self, move: fn(edit History<Snapshot>, edit Snapshot) -> Bool) {
  var snapshot = @snapshot()
  if not move(edit @history, edit snapshot) { return }
  if snapshot.cliff_id != @cliff_id { @draft() }
  @turn_to(snapshot)
}

fn Workshop.turn_to(edit self, take snapshot: Snapshot) {
  @activity = :idle
  (@cliff_id, @quarry, @mason) =
    (snapshot.cliff_id, take snapshot.site.quarry, take snapshot.site.mason)
}

pub fn Workshop.step(edit self) {
  claim @only_wears_bare_rock(old self)
  claim @never_sweeps_unasked(old self)
  claim @lets_only_the_mason_move_shields(old self)
  claim @spares_the_persons_shields(old self)
  claim @never_takes_over(old self)
  claim @records_no_passing_time(old self)
  claim @leaves_works_in_hand(old self)
  claim @drafts_nothing_unasked(old self)
  claim @marks_what_time_changes(old self)

  @steps += 1
  if @is_in_motion() { @touches += 1 }
  match @activity {
    :blowing => @quarry.blow(@own_nozzle)
    :watching_the_mason => @let_mason_work()
    // Left alone, the mason goes on to another cliff, but never walks off with a person's carving.
    :admiring(until, next) if @steps >= until and not @is_work() => @start_over(Mason(next))
    else => {}
  }

  @quarry.step()
  @sun.step(@tool == :light)
}

fn Workshop.let_mason_work(edit self) {
  var mason = @mason.take() else return
  mason.step(edit @quarry)
  if mason.doing() is none {
    (@tool, @activity) = (:light, :admiring(@steps + showing_steps, mason.design.next()))
  } else {
    @mason = mason
  }
}

pub type MasonStatus = away | waiting(Design) | working(design: Design, doing: Text)

// What the page's controls need to know.
pub data Status {
  cliff_id: CliffId = :begun(0),
  is_work: Bool = false,
  needs_a_draft: Bool = false,
  tool: Tool = :nozzle,
  shield_count: Int = 0,
  own_shield_count: Int = 0,
  mason: MasonStatus = :away,
  masons_jet: Jet? = none,
  can_undo: Bool = false,
  can_redo: Bool = false,
  can_sweep: Bool = false,
  is_blowing: Bool = false,
}

pub fn Workshop.status(self) -> Status {
  Status {
    cliff_id: @cliff_id,
    is_work: @is_work(),
    needs_a_draft: @undrafted_touches() > 0,
    tool: @tool,
    shield_count: @quarry.shields.size,
    own_shield_count: laid_by_person(@quarry.shields).size,
    mason: @mason_status(),
    masons_jet: if @activity is :watching_the_mason { @nozzle().jet } else { none },
    can_undo: @history.can_undo(),
    can_redo: @history.can_redo(),
    can_sweep: @quarry.drift.can_be_swept(),
    is_blowing: @is_blowing(),
  }
}

fn Workshop.is_blowing(self) -> Bool {
  @activity is :blowing or (@activity is :watching_the_mason and @mason?.is_blowing() == true)
}

fn Workshop.mason_status(self) -> MasonStatus {
  mason = @mason else return :away
  if @activity is not :watching_the_mason { return :waiting(mason.design) }
  :working(mason.design, mason.doing() else return :away)
}
