// This tab's ties, by cliff. An unsaved work is held here until it's saved or deleted, whatever is
// in hand by then.
import browser
import page
import ../session
import ../workshop/workshop { CliffId }
import ./names { Name }
import ./tie { Tie }
import ./work { Label, Work }

pub var by_cliff = Map<CliffId, Tie>()

// A draft that's on its way mustn't bring one of these back.
pub var deleted = Set<CliffId>()

pub live id_in_hand: Text? = @by_cliff.get(session.status.cliff_id)?.id

// The works that couldn't be saved, by id.
pub live not_saved: Map<Text, Label> =
  Map.of(@by_cliff.values().filter(tie => tie.has_failed()), tie => (tie.id, tie.work.label))

// The cliff that's a later state of this work than the browser holds.
pub fn unsaved_cliff(id: Str) -> CliffId? {
  cliff_where(tie => tie.id == id and not tie.is_saved())
}

// The list can't tell that a work has never been saved, since the browser may have refused it.
pub fn never_saved_cliff(id: Str) -> CliffId? {
  cliff_where(tie => tie.id == id and tie.was_never_saved())
}

fn cliff_where(is_wanted: fn(Tie) -> Bool) -> CliffId? {
  @by_cliff.keys().first_where(cliff_id => is_wanted(@by_cliff[cliff_id]))
}

// A cliff that has no tie becomes a new work.
pub fn hold(cliff_id: CliffId, take work: Work) {
  if edit @by_cliff.get(cliff_id) is some(tie) {
    tie.change_to(work)
  } else {
    @by_cliff[cliff_id] = Tie.to_new(page.uuid(), work)
  }
}

// Opening a work clears undo, so no other cliff can come back, and its tie can go once it's saved.
pub fn add_opened(cliff_id: CliffId, take tie: Tie) {
  in_hand = session.status.cliff_id
  @by_cliff.retain((other_cliff, other) => other_cliff == in_hand or not other.is_saved())
  @by_cliff[cliff_id] = tie
}

// This does nothing if the work has been deleted meanwhile.
pub fn update(cliff_id: CliffId, change: fn(edit Tie)) {
  if edit @by_cliff.get(cliff_id) is some(tie) { change(edit tie) }
}

// A work takes the name that it's stored under, whichever tab gave it that.
pub fn follow_name(id: Str, name: Name) {
  for _, edit tie in @by_cliff {
    if tie.id == id { tie.set_name(name) }
  }
}

pub fn forget(id: Str) {
  for cliff_id, tie in @by_cliff {
    if tie.id == id { @deleted.add(cliff_id) }
  }

  @by_cliff.retain((_, tie) => tie.id != id)
}
