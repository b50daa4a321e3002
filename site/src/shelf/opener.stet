// Puts a work in the person's hands: the last one as the page opens, one from the shelf, or a
// file's.
import browser
import page
import ../session
import ../workshop/site { Site }
import ../workshop/workshop { CliffId, Snapshot, Workshop }
import ./carving { Carving }
import ./catalog
import ./keeper
import ./names { Name }
import ./packing
import ./store
import ./tie { Tie }
import ./ties

var works_opened = 0

// This waits for the next frame.
var arriving: Snapshot? = none

// The last cliff in hand that was a work.
var last_work: CliffId? = none

// The session calls this on every frame, since it alone has the workshop.
pub fn attend(edit shop: Workshop) {
  if @arriving is not none and @arriving.take() is some(snapshot) { shop.open(snapshot) }
  if shop.is_work() and @last_work != shop.cliff_id { @last_work = shop.cliff_id }
}

// A work that has never been saved couldn't be opened, so it isn't noted until it has been.
live last_saved_work: Text? = if @last_work is some(cliff_id)
    and ties.by_cliff.get(cliff_id) is some(tie)
    and not tie.was_never_saved() {
  tie.id
} else {
  none
}

// It's noted again with each save, in case the browser had no room or another tab has had a turn.
task note_the_last_work {
  restart on @last_saved_work, keeper.is_behind

  if @last_saved_work is some(id) { store.note_in_hand(id) }
}

// Has the work that was last in hand ready for the first frame, if it can be read.
pub fn reopen() {
  id = store.last_in_hand() else return
  (work, site) = await catalog.fetch(id) catch _ { return }
  bring(Tie.to_stored(id, work), site)
}

// The person mustn't be able to carve or undo meanwhile.
pub fn open(id: Str) {
  unsaved = ties.unsaved_cliff(id)
  (work, site) = await catalog.fetch(id)
  in_hand = session.status.cliff_id
  if unsaved == in_hand or (ties.id_in_hand == id and ties.by_cliff[in_hand].base() == work.body) {
    // It's in hand already, and may have moved on since it was drafted.
    session.give(:pick(:nozzle))
    session.give(:clear_history)
  } else if unsaved is some(cliff_id) {
    @arriving = Snapshot { cliff_id, site }
  } else {
    bring(Tie.to_stored(id, work), site)
  }
}

// A file counts as damaged too if the rules couldn't have made what's in it.
pub fn read_file(file: File) -> (Name, Site) {
  work = await store.work_in(file)
  (work.label.name, await packing.unpack(work))
}

// Shelves what a file held as a new work, whose label is made afresh, and opens it.
pub fn adopt(name: Name, take site: Site) {
  work = await packing.pack(Frozen.of(Carving.of(site)), name)
  bring(Tie.to_new(page.uuid(), work), site)
  keeper.write_out()
}

fn bring(take tie: Tie, take site: Site) {
  cliff_id = CliffId.opened(@works_opened)
  @works_opened += 1
  ties.add_opened(cliff_id, tie)
  @arriving = Snapshot { cliff_id, site }
}
