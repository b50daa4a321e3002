// Saves the workshop's drafts.
import browser
import page
import widgets/toasts
import ../session
import ../workshop/site { Site }
import ../workshop/workshop { CliffId, Snapshot, Workshop }
import ./carving { Carving }
import ./listing { Card }
import ./names { Name }
import ./packing
import ./store { Mishap }
import ./tie { Tie }
import ./ties
import ./work { Label, Work }

pub const retry_pause = 3s

var works_opened = 0
var last_work: CliffId? = none

// These two wait for the next frame.
var arriving: Snapshot? = none
var wants_draft = false

// What the browser held when it was last asked, and has been given since.
var cards = Map<Text, Card>()

pub live is_failing = not ties.not_saved.is_empty()
pub live entries = listing.entries(@cards, ties.not_saved)
pub live is_behind = take_in.running or ties.by_cliff.any((_, tie) => not tie.is_saved())

// The session calls this on every frame, since it alone has the workshop.
pub fn attend(edit shop: Workshop, is_due: Bool) {
  if @arriving is not none and @arriving.take() is some(opened) { shop.open(opened) }
  if is_due or @wants_draft {
    shop.draft()
    @wants_draft = false
  }

  for draft in shop.take_drafts() { take_in(draft.cliff_id, Frozen.of(Carving.of(draft.site))) }
  if shop.is_work() and @last_work != shop.cliff_id { @last_work = shop.cliff_id }
}

pub fn keep_this_cliff() {
  session.give(:keep)
  @wants_draft = true
}

// Waits until all that has been done so far is saved, or has failed to be.
pub fn catch_up() {
  @wants_draft = true
  await until not @wants_draft and not take_in.running and not write_out.running
}

// This has the last word on what's a change. A jet that misses has the work drafted too, but
// mustn't give it a later time or split it.
action take_in(cliff_id: CliffId, carving: Frozen<Carving>) {
  queue if running

  before = copy ties.by_cliff.get(cliff_id)
  if before is some(tie) and await packing.is_unchanged_since(tie.work.body, carving) { return }

  // A new work's name is settled by `write`, which can see the whole shelf.
  name = before?.name() else names.free_name(none, ties.not_saved.map((_, label) => label.name))
  var work = await packing.pack(carving, name)

  // If all that wasn't saved has been taken back, there's nothing to write.
  if before is some(tie)
      and not tie.is_saved()
      and tie.base() is some(base)
      and await packing.is_unchanged_since(base, carving) {
    work.body = base
  }

  if ties.deleted.has(cliff_id) { return }
  ties.hold(cliff_id, work)
  write_out()
}

// Reads the labels afresh, and gives false unless the browser handed over them all. For any that it
// refused, what's known is still the best that there is.
pub fn look_again() -> Bool {
  await store.exclusively(() => if not await read_labels() { fail Mishap.refused }) catch _ {
    return false
  }

  true
}

// This needs the lock, so that none of this tab's own writes comes between.
fn read_labels() -> Bool {
  headings = await store.headings()
  known = replace(edit @cards, Map())
  for (id, heading) in headings {
    @cards[id] = listing.card_after_a_look(known.get(id), heading)
    if heading is :labeled(label) { ties.follow_name(id, label.name) }
  }

  headings.all(((_, heading)) => heading is not :refused)
}

action write_out() {
  queue if running

  for cliff_id in ties.by_cliff.keys() {
    if ties.by_cliff.get(cliff_id)?.is_saved() != false { continue }
    await store.exclusively(() => await write(cliff_id)) catch _ { note_failure(cliff_id) }
  }
}

fn note_failure(cliff_id: CliffId) {
  ties.update(cliff_id, (edit tie) => tie.note_failure())
  settle_name(cliff_id)
}

// Lists as not saved each work that's still waiting for the browser.
pub fn own_up() {
  for cliff_id in ties.by_cliff.keys() { note_failure(cliff_id) }
}

task try_again {
  run while @is_failing

  loop {
    await sleep(retry_pause)
    if not write_out.running { write_out() }
  }
}

// A name for this work that no other is known to have.
fn free_name(id: Str, wanted: Name) -> Name {
  names.free_name(
    wanted,
    @entries.filter(entry => entry.id != id).filter_map(entry => entry.heading.label()?.name),
  )
}

fn settle_name(cliff_id: CliffId) {
  if ties.by_cliff.get(cliff_id) is some(tie) and tie.needs_a_free_name() {
    name = free_name(tie.id, tie.name())
    ties.update(cliff_id, (edit it) => it.set_name(name))
  }
}

// This needs the lock.
fn write(cliff_id: CliffId) {
  if ties.by_cliff.get(cliff_id)?.was_never_saved() == true {
    _ = await read_labels()
    settle_name(cliff_id)
  }

  tie = copy ties.by_cliff.get(cliff_id) else return
  if tie.work.body != tie.base() {
    label = await store.save(tie.id, tie.base(), tie.work) else {
      // What's stored isn't what this was carved from.
      id = page.uuid()
      ties.update(cliff_id, (edit it) => it.split_off(id))
      return write_out()
    }

    note(tie.id, label)
    if tie.has_split() { tell_of_split(label.name) }
  }

  ties.update(cliff_id, (edit it) => it.note_saved(tie.work.body))
}

fn tell_of_split(name: Name) {
  message =
    "This work was changed or deleted elsewhere, so yours was saved as a separate work, “{name}”."
  toasts.show(message, kind: :warning, duration: 0s)
}

fn note(id: Str, label: Label) {
  @cards[id] = listing.card_after_a_look(@cards.get(id), :labeled(label))
  ties.follow_name(id, label.name)
}

// A work that has never been saved couldn't be opened, so it isn't noted until it has been.
live last_saved_work: Text? = if @last_work is some(cliff_id)
    and ties.by_cliff.get(cliff_id) is some(tie)
    and not tie.was_never_saved() {
  tie.id
} else {
  none
}

// It's noted again with each save, in case the browser had no room or another tab has had a turn.
task note_the_last_work {
  restart on @last_saved_work, @is_behind

  if @last_saved_work is some(id) { store.note_in_hand(id) }
}

// Has the work that was last in hand ready for the first frame, if it can be read.
pub fn reopen() {
  id = store.last_in_hand() else return
  (work, site) = await fetch(id) catch _ { return }
  bring(Tie.to_stored(id, work), site)
}

// Reads a work at its latest, and checks all of it. The list then follows what was found.
pub fn fetch(id: Str) -> (Work, Site) {
  fetched = await read_through(id) catch mishap {
    match mishap {
      :damaged =>
        @cards.get_or_insert(id, Card { heading: :damaged(none), is_listed: false }).note_damage()
      :missing => _ = @cards.swap_remove(id)
      :refused => {}
    }

    fail mishap
  }

  if edit @cards.get(id) is some(card) { card.note_soundness() }
  fetched
}

fn read_through(id: Str) -> (Work, Site) {
  work = if ties.unsaved_cliff(id) is some(cliff_id) {
    copy ties.by_cliff[cliff_id].work
  } else {
    await store.read(id)
  }

  (work, await packing.unpack(work))
}

fn bring(take tie: Tie, take site: Site) {
  cliff_id = CliffId.opened(@works_opened)
  @works_opened += 1
  ties.add_opened(cliff_id, tie)
  @arriving = Snapshot { cliff_id, site }
}

// The person mustn't be able to carve or undo meanwhile.
pub fn open(id: Str) {
  unsaved = ties.unsaved_cliff(id)
  (work, site) = await fetch(id)
  in_hand = session.status.cliff_id
  if unsaved == in_hand or (ties.id_in_hand == id and ties.by_cliff[in_hand].base() == work.body) {
    // It's in hand already, and may have moved on since it was drafted.
    session.give(:pick(:nozzle))
    session.give(:clear_history)
  } else if unsaved is some(cliff_id) {
    @arriving = Snapshot { cliff_id, site }
  } else {
    bring(Tie.to_stored(id, work), site)
  }
}

// A file counts as damaged too if the rules couldn't have made what's in it.
pub fn read_file(file: File) -> (Name, Site) {
  work = await store.work_in(file)
  (work.label.name, await packing.unpack(work))
}

// Shelves what a file held as a new work, whose label is made afresh, and opens it.
pub fn adopt(name: Name, take site: Site) {
  work = await packing.pack(Frozen.of(Carving.of(site)), name)
  bring(Tie.to_new(page.uuid(), work), site)
  write_out()
}

pub fn rename(id: Str, name: Name) {
  if ties.never_saved_cliff(id) is some(cliff_id) {
    return ties.update(cliff_id, (edit tie) => tie.set_persons_name(name))
  }

  await store.exclusively(() => note(id, await store.rename(id, name)))
}

pub fn duplicate(take work: Work) {
  id = page.uuid()
  await store.exclusively(() => {
    _ = await read_labels()
    label = Label { ..work.label, name: free_name(id, work.label.name), changed: Clock.now() }

    note(id, await store.save(id, none, Work { ..work, label }) else fail Mishap.refused)
  })
}

pub fn delete(id: Str) {
  await store.exclusively(() => {
    await store.remove(id)
    forget(id)
  }) catch refusal {
    if ties.never_saved_cliff(id) is none { fail refusal }
    forget(id)
  }
}

fn forget(id: Str) {
  if ties.id_in_hand == id { session.give(:new_cliff) }
  session.give(:clear_history)
  ties.forget(id)
  _ = @cards.swap_remove(id)
}
