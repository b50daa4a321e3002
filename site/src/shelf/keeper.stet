// Saves the workshop's drafts, and knows which work on the shelf each of its cliffs is.
import page
import worker
import ../workshop { CliffId, Snapshot, Workshop }
import ./carving { Carving, Site }
import ./names { Name }
import ./store
import ./work { Body, Work }

// `base` is the carving as this tab opened it or last saved it, and `unsaved` is a later one.
data Tie { id: Text, name: Name, base: Body? = none, unsaved: Work? = none }

var ties = Map<CliffId, Tie>()
var works_opened = 0
var arriving: Snapshot? = none
var last_work: CliffId? = none

pub live is_behind = take_in.running or @ties.any((_, tie) => tie.unsaved is not none)

// The session calls this on every frame, since it alone has the workshop.
pub fn attend(edit shop: Workshop, is_due: Bool) {
  if @arriving is not none and @arriving.take() is some(opened) { shop.open(opened) }
  if is_due { shop.draft() }
  for draft in shop.take_drafts() { take_in(draft.cliff_id, Frozen.of(Carving.of(draft.site))) }
  if shop.is_work() and @last_work != shop.cliff_id { @last_work = shop.cliff_id }
}

// Packing and checking a carving would each hold up a few frames, so a worker does them if it can.
fn packed(kept: Frozen<Carving>, name: Name) -> Work {
  now = Clock.now()
  await worker.run(() => Work.of(kept.value, name, now)) else Work.of(kept.value, name, now)
}

fn unpacked(contents: Work) -> Site? {
  await worker.run(() => contents.site()) else contents.site()
}

action take_in(cliff_id: CliffId, kept: Frozen<Carving>) {
  queue if running

  if not @ties.has(cliff_id) {
    name = names.free_name(none, await names_taken())
    @ties[cliff_id] = Tie { id: page.uuid(), name }
  }

  draft = await packed(kept, @ties[cliff_id].name)
  @ties[cliff_id].unsaved = draft
  write_out()
}

fn names_taken() -> List<Name> {
  stored = await store.labels() catch _ { Map() }
  stored.values().filter_map(label => label?.name)
}

action write_out() {
  queue if running

  for cliff_id in @ties.keys() {
    if @ties[cliff_id].unsaved is none { continue }
    await store.exclusively(() => await write(cliff_id)) catch _ {}
  }
}

fn write(cliff_id: CliffId) {
  tie = copy @ties[cliff_id]
  draft = tie.unsaved else return
  if draft.body != tie.base { _ = await store.save(tie.id, tie.base, draft) else return }
  edit latest = @ties[cliff_id]
  latest.base = draft.body
  if latest.unsaved == draft { latest.unsaved = none }
}

// A work that has never been saved couldn't be opened, so it isn't noted until it has been.
live last_saved_work: Text? = if @last_work is some(cliff_id)
    and @ties.get(cliff_id) is some(tie)
    and tie.base is not none {
  tie.id
} else {
  none
}

task note_the_last_work {
  restart on @last_saved_work

  if @last_saved_work is some(id) { store.note_in_hand(id) }
}

// Has the work that was last in hand ready for the first frame, if it can be read.
pub fn reopen() {
  id = store.last_in_hand() else return
  :found(stored) = await store.read(id) catch _ { return } else return
  site = await unpacked(stored) else return
  cliff_id = CliffId.opened(@works_opened)
  @works_opened += 1
  @ties[cliff_id] = Tie { id, name: stored.label.name, base: stored.body }
  @arriving = Snapshot { cliff_id, site }
}
