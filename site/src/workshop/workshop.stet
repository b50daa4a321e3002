// Everything that a person can do, and what it does. There's no page or GPU in here. The claims
// name its rules, and promises.stet spells each one out.
import shading { Vec2, vec2 }
import extra/undo { History }
import ../arranging { Change, Grip }
import ../mason/designs { Design }
import ../mason/mason { Mason }
import ../rules/cliff { Cliff }
import ../rules/flight
import ../rules/nozzle { Jet, Nozzle }
import ../rules/quarry { Quarry }
import ../rules/shield { laid_by_person }
import ../rules/strata { Strata }
import ../sun { Sun }
import ./site { Site }

part promises

// The mason's finished work is shown for half a minute.
const showing_steps = 30 * 60

// Each is a copy of the whole cliff, so only a few are kept.
const undo_steps = 10

// What the pointer holds.
pub table Tool | label: Str {
  nozzle       | "Nozzle"
  shields      | "Shields"
  light        | "Raking light"
}

// Places are in the slab's cells.
pub type Order =
  | point(at: Vec2)
  | press(at: Vec2)
  | release
  | pick(Tool)
  | set_jet(Jet)
  | arrange(Change)
  | new_cliff
  | commission(Design)
  | recall_mason
  | keep
  | sweep
  | undo
  | redo
  | clear_history

type Activity =
  | idle
  | blowing
  | holding(grip: Grip, has_moved: Bool)
  | leading_the_sun
  | watching_the_mason
  | admiring(until: Int, next: Design)

// Tells a cliff from the others that this page has had, whatever is done to it or undone.
pub type CliffId = begun(Int) | opened(Int)

// A site, and which cliff it is. One that's left for the keeper to save is called a draft.
pub data Snapshot { cliff_id: CliffId, site: Site }

// `mason` is whoever has a design to finish on this cliff. `works` has the cliffs that the person
// has made their own, and undo doesn't reach it. `changes` counts those to this cliff that no draft
// has yet, and `drafts` are waiting to be saved.
pub type Workshop {
  pub readonly cliff_id: CliffId = :begun(0),
  pub readonly quarry: Quarry,
  pub readonly tool: Tool = :nozzle,
  pub readonly sun: Sun = Sun(),
  own_nozzle: Nozzle = Nozzle { aim: vec2(192, 120) },
  mason: Mason?,
  cliffs_begun: Int = 1,
  works: Set<CliffId> = Set(),
  changes: Size = 0,
  drafts: List<Snapshot> = [],
  activity: Activity = :watching_the_mason,
  history: History<Snapshot> = History<Snapshot>.new(undo_steps),
  steps: Int = 0,
}
  // Only a work is saved, or safe from the mason, so no stroke may fall on any other cliff.
  claim if @activity is :blowing { @works.has(@cliff_id) }
  claim if @activity is :holding(_, _) { @tool == :shields }

pub fn Workshop.new(seed: u8) -> Workshop {
  Workshop { quarry: Quarry(Strata { seed }), mason: Mason(:treasury) }
}

pub fn Workshop.seconds(self) -> F32 { F32(@steps) * flight.step_seconds }

pub fn Workshop.is_work(self) -> Bool { @works.has(@cliff_id) }

pub fn Workshop.unsaved_changes(self) -> Size {
  if @is_work() { @changes } else { 0 }
}

// Leaves a draft of the work in hand, unless there's nothing new in it.
pub fn Workshop.draft(edit self) {
  claim identical(self, Workshop { ..old self, changes: 0, drafts: @drafts })
  claim @has_drafted(old self)

  if @unsaved_changes() > 0 { @drafts.push(@snapshot()) }
  @changes = 0
}

pub fn Workshop.take_drafts(edit self) -> List<Snapshot> { replace(edit @drafts, []) }

// Takes a work from the shelf in hand.
pub fn Workshop.open(edit self, take snapshot: Snapshot) {
  claim identical(@snapshot(), snapshot) and @is_saved()
  claim @activity is :idle and @has_drafted(old self)
  claim every id in old @works { @works.has(id) }

  @draft()
  @turn_to(snapshot)
  @works.add(@cliff_id)
  @tool = :nozzle
  @history.clear()
}

// The nozzle that's in use.
pub fn Workshop.nozzle(self) -> Nozzle {
  if @activity is :watching_the_mason and @mason is some(mason) {
    mason.nozzle
  } else {
    @own_nozzle
  }
}

pub fn Workshop.obey(edit self, order: Order) {
  claim @puts_no_rock_back(old self, order)
  claim @sweeps_the_ground_bare(old self, order)
  claim @sweeps_only_the_drift(old self, order)
  claim @moves_shields_only_as_asked(old self, order)
  claim @moves_no_shield_at_a_click(old self, order)
  claim @starts_no_mason_unasked(old self, order)
  claim @keeps_without_stopping_the_mason(old self, order)
  claim @records_no_idle_order(old self, order)
  claim @makes_works_only_as_asked(old self, order)
  claim @drafts_a_work_as_it_is_left(old self, order)
  claim @marks_what_an_order_changes(old self, order)

  match order {
    :point(at) => @point(at)
    :press(at) => @press(at)
    :release => if @activity is :blowing | :holding(_, _) | :leading_the_sun { @activity = :idle }
    :pick(tool) => (@tool, @activity) = (tool, :idle)
    :set_jet(jet) => @own_nozzle.jet = jet
    :arrange(change) => @arrange(change)
    :new_cliff => {
      @remember()
      @start_over(none)
    }
    :commission(design) => {
      @remember()
      @start_over(Mason(design))
    }
    :recall_mason => if @mason is not none {
      @remember()
      @recall_mason()
    }
    :keep => @keep()
    :sweep => if @quarry.drift.can_be_swept() {
      @remember()
      @quarry.sweep()
      @changes += 1
    }
    :undo => @travel((edit history, edit now) => history.undo(edit now))
    :redo => @travel((edit history, edit now) => history.redo(edit now))
    :clear_history => @history.clear()
  }
}

fn Workshop.keep(edit self) {
  if not @is_work() { @changes += 1 }
  @works.add(@cliff_id)
}

fn Workshop.point(edit self, at: Vec2) {
  // A shield that's dragged falls into line, but one that's only pressed on mustn't.
  if at == @own_nozzle.aim { return }
  @own_nozzle.pull_to(at)
  if @activity is :leading_the_sun { @sun.hold(at) }
  if @activity is :holding(grip, has_moved) {
    var shields = @quarry.shields
    arranging.drag(edit shields, grip, at)
    if shields == @quarry.shields { return }

    // A whole drag is one step of undo, and a click that only chooses a shield is none.
    if not has_moved { @remember() }
    (@quarry.shields, @activity) = (shields, :holding(grip, true))
    @changes += 1
  }
}

fn Workshop.arrange(edit self, change: Change) {
  var shields = @quarry.shields
  arranging.apply(edit shields, change)
  if shields != @quarry.shields {
    @remember()
    @changes += 1
  }

  if laid_by_person(shields).size > laid_by_person(@quarry.shields).size { @keep() }
  (@quarry.shields, @activity) = (shields, :idle)
}

fn Workshop.press(edit self, at: Vec2) {
  // A finger that lands somewhere new hasn't pulled the nozzle there, so its heading stays.
  @own_nozzle.aim = at
  match @tool {
    :nozzle => {
      @remember()
      @keep()
      @activity = :blowing
    }
    :shields => if arranging.grab(edit @quarry.shields, at) is some(grip) {
      @activity = :holding(grip, false)
    }
    :light => {
      @activity = :leading_the_sun
      @sun.hold(at)
    }
  }
}

fn Workshop.start_over(edit self, take mason: Mason?) {
  @draft()
  @quarry = Quarry(Strata { seed: @quarry.cliff.beds.seed +% 1 })
  (@cliff_id, @mason, @tool, @activity) = (:begun(@cliffs_begun), mason, :nozzle, :idle)
  @cliffs_begun += 1
  @recall_mason()
}

fn Workshop.recall_mason(edit self) {
  if edit @mason is some(mason) {
    mason.return_to_work()
    (@tool, @activity) = (:nozzle, :watching_the_mason)
  }
}

fn Workshop.snapshot(self) -> Snapshot {
  Snapshot { cliff_id: @cliff_id, site: Site { quarry: @quarry, mason: @mason } }
}

fn Workshop.remember(edit self) { @history.record(@snapshot()) }

// Goes one step through the history, if `move` finds one.
fn Workshop.travel(edit self, move: fn(edit History<Snapshot>, edit Snapshot) -> Bool) {
  var snapshot = @snapshot()
  if not move(edit @history, edit snapshot) { return }

  // Another cliff comes back just as it was left, so that's no change to it.
  if snapshot.cliff_id == @cliff_id { @changes += 1 } else { @draft() }
  @turn_to(snapshot)
}

fn Workshop.turn_to(edit self, take snapshot: Snapshot) {
  @activity = :idle
  (@cliff_id, @quarry, @mason) =
    (snapshot.cliff_id, take snapshot.site.quarry, take snapshot.site.mason)
}

pub fn Workshop.step(edit self) {
  claim @only_wears_bare_rock(old self)
  claim @never_sweeps_unasked(old self)
  claim @lets_only_the_mason_move_shields(old self)
  claim @spares_the_persons_shields(old self)
  claim @never_takes_over(old self)
  claim @records_no_passing_time(old self)
  claim @leaves_works_in_hand(old self)
  claim @marks_what_time_changes(old self)

  @steps += 1
  if @activity is :blowing | :watching_the_mason or not @quarry.grains.is_empty() { @changes += 1 }
  match @activity {
    :blowing => @quarry.blow(@own_nozzle)
    :watching_the_mason => @let_mason_work()
    // Left alone, the mason goes on to another cliff, but never walks off with a person's carving.
    :admiring(until, next) if @steps >= until and not @is_work() => @start_over(Mason(next))
    else => {}
  }

  @quarry.step()
  @sun.step(@tool == :light)
}

fn Workshop.let_mason_work(edit self) {
  var mason = @mason.take() else return
  mason.step(edit @quarry)
  if mason.doing() is none {
    (@tool, @activity) = (:light, :admiring(@steps + showing_steps, mason.design.next()))
  } else {
    @mason = mason
  }
}

pub type MasonStatus = away | waiting(Design) | working(design: Design, doing: Text)

// What the page's controls need to know.
pub data Status {
  cliff_id: CliffId = :begun(0),
  is_work: Bool = false,
  has_unsaved_changes: Bool = false,
  tool: Tool = :nozzle,
  shield_count: Int = 0,
  own_shield_count: Int = 0,
  mason: MasonStatus = :away,
  masons_jet: Jet? = none,
  can_undo: Bool = false,
  can_redo: Bool = false,
  can_sweep: Bool = false,
  is_blowing: Bool = false,
}

pub fn Workshop.status(self) -> Status {
  Status {
    cliff_id: @cliff_id,
    is_work: @is_work(),
    has_unsaved_changes: @unsaved_changes() > 0,
    tool: @tool,
    shield_count: @quarry.shields.size,
    own_shield_count: laid_by_person(@quarry.shields).size,
    mason: @mason_status(),
    masons_jet: if @activity is :watching_the_mason { @nozzle().jet } else { none },
    can_undo: @history.can_undo(),
    can_redo: @history.can_redo(),
    can_sweep: @quarry.drift.can_be_swept(),
    is_blowing: @is_blowing(),
  }
}

fn Workshop.is_blowing(self) -> Bool {
  @activity is :blowing or (@activity is :watching_the_mason and @mason?.is_blowing() == true)
}

fn Workshop.mason_status(self) -> MasonStatus {
  mason = @mason else return :away
  if @activity is not :watching_the_mason { return :waiting(mason.design) }
  :working(mason.design, mason.doing() else return :away)
}
