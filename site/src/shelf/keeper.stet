// Saves the workshop's drafts, and tries again for as long as the browser refuses.
import browser
import page
import widgets/toasts
import ../session
import ../workshop/workshop { CliffId, Workshop }
import ./carving { Carving }
import ./catalog
import ./names { Name }
import ./packing
import ./store
import ./ties

pub const retry_pause = 3s

// This waits for the next frame.
var wants_draft = false

pub live is_failing = not ties.not_saved.is_empty()
pub live is_behind = take_in.running or ties.by_cliff.any((_, tie) => not tie.is_saved())

// The session calls this on every frame, since it alone has the workshop.
pub fn attend(edit shop: Workshop, is_due: Bool) {
  if is_due or @wants_draft {
    shop.draft()
    @wants_draft = false
  }

  for draft in shop.take_drafts() { take_in(draft.cliff_id, Frozen.of(Carving.of(draft.site))) }
}

pub fn keep_this_cliff() {
  session.give(:keep)
  @wants_draft = true
}

// Waits until all that has been done so far is saved, or has failed to be.
pub fn catch_up() {
  @wants_draft = true
  await until not @wants_draft and not take_in.running and not write_out.running
}

// This has the last word on what's a change. A jet that misses has the work drafted too, but
// mustn't give it a later time or split it.
action take_in(cliff_id: CliffId, carving: Frozen<Carving>) {
  queue if running

  before = copy ties.by_cliff.get(cliff_id)
  if before is some(tie) and await packing.is_unchanged_since(tie.work.body, carving) { return }

  // A new work's name is settled by `write`, which can see the whole shelf.
  name = before?.name() else names.free_name(none, ties.not_saved.map((_, label) => label.name))
  var work = await packing.pack(carving, name)

  // If all that wasn't saved has been taken back, there's nothing to write.
  if before is some(tie)
      and not tie.is_saved()
      and tie.base() is some(base)
      and await packing.is_unchanged_since(base, carving) {
    work.body = base
  }

  if ties.deleted.has(cliff_id) { return }
  ties.hold(cliff_id, work)
  write_out()
}

pub action write_out() {
  queue if running

  for cliff_id in ties.by_cliff.keys() {
    if ties.by_cliff.get(cliff_id)?.is_saved() != false { continue }
    await store.exclusively(() => await write(cliff_id)) catch _ { note_failure(cliff_id) }
  }
}

fn settle_name(cliff_id: CliffId) {
  if ties.by_cliff.get(cliff_id) is some(tie) and tie.needs_a_free_name() {
    name = catalog.free_name(tie.id, tie.name())
    ties.update(cliff_id, (edit it) => it.set_name(name))
  }
}

// This needs the lock.
fn write(cliff_id: CliffId) {
  if ties.by_cliff.get(cliff_id)?.was_never_saved() == true {
    _ = await catalog.read_labels()
    settle_name(cliff_id)
  }

  tie = copy ties.by_cliff.get(cliff_id) else return
  if tie.work.body != tie.base() {
    label = await store.save(tie.id, tie.base(), tie.work) else {
      // What's stored isn't what this was carved from.
      id = page.uuid()
      ties.update(cliff_id, (edit it) => it.split_off(id))
      return write_out()
    }

    catalog.note_written(tie.id, label)
    if tie.has_split() { tell_of_split(label.name) }
  }

  ties.update(cliff_id, (edit it) => it.note_saved(tie.work.body))
}

fn tell_of_split(name: Name) {
  message =
    "This work was changed or deleted elsewhere, so yours was saved as a separate work, “{name}”."
  toasts.show(message, kind: :warning, duration: 0s)
}

fn note_failure(cliff_id: CliffId) {
  ties.update(cliff_id, (edit tie) => tie.note_failure())
  settle_name(cliff_id)
}

// Lists as not saved each work that's still waiting for the browser.
pub fn own_up() {
  for cliff_id in ties.by_cliff.keys() { note_failure(cliff_id) }
}

task try_again {
  run while @is_failing

  loop {
    await sleep(retry_pause)
    if not write_out.running { write_out() }
  }
}
