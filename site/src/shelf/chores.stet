// Renames, duplicates and deletes works. Each of these is done at once or fails, and isn't retried.
import browser
import page
import ../session
import ./catalog
import ./names { Name }
import ./store { Mishap }
import ./ties
import ./work { Label, Work }

pub fn rename(id: Str, name: Name) {
  if ties.never_saved_cliff(id) is some(cliff_id) {
    return ties.update(cliff_id, (edit tie) => tie.set_persons_name(name))
  }

  await store.exclusively(() => catalog.note_written(id, await store.rename(id, name)))
}

pub fn duplicate(take work: Work) {
  id = page.uuid()
  await store.exclusively(() => {
    _ = await catalog.read_labels()
    label = Label {
      ..work.label,
      name: catalog.free_name(id, work.label.name),
      changed: Clock.now(),
    }

    written = await store.save(id, none, Work { ..work, label }) else fail Mishap.refused
    catalog.note_written(id, written)
  })
}

pub fn delete(id: Str) {
  await store.exclusively(() => {
    await store.remove(id)
    forget(id)
  }) catch mishap {
    if ties.never_saved_cliff(id) is none { fail mishap }
    forget(id)
  }
}

fn forget(id: Str) {
  if ties.id_in_hand == id { session.give(:new_cliff) }
  session.give(:clear_history)
  ties.forget(id)
  catalog.forget(id)
}
