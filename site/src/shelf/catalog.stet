// What this tab knows of the works on the shelf, which it brings up to date whenever it reads or
// writes one.
import ../workshop/site { Site }
import ./listing { Card }
import ./names { Name }
import ./packing
import ./store { Mishap }
import ./ties
import ./work { Label, Work }

var cards = Map<Text, Card>()

pub live entries = listing.entries(@cards, ties.not_saved)

// A name for this work that no other is known to have.
pub fn free_name(id: Str, wanted: Name) -> Name {
  others = @entries.filter(entry => entry.id != id)
  names.free_name(wanted, others.filter_map(entry => entry.heading.label()?.name))
}

// Reads the labels afresh, and gives false unless the browser handed over them all.
pub fn look_again() -> Bool {
  await store.exclusively(() => if not await read_labels() { fail Mishap.refused }) catch _ {
    return false
  }

  true
}

// The same, for a caller that has the lock, so that none of this tab's own writes comes between.
pub fn read_labels() -> Bool {
  headings = await store.headings()
  known = replace(edit @cards, Map())
  for (id, heading) in headings {
    @cards[id] = listing.card_after_a_look(known.get(id), heading)
    if heading is :labeled(label) { ties.follow_name(id, label.name) }
  }

  headings.all(((_, heading)) => heading is not :refused)
}

pub fn note_written(id: Str, label: Label) {
  @cards[id] = listing.card_after_a_look(@cards.get(id), :labeled(label))
  ties.follow_name(id, label.name)
}

pub fn forget(id: Str) { _ = @cards.swap_remove(id) }

// Reads a work at its latest, and checks all of it. Its card then follows what was found.
pub fn fetch(id: Str) -> (Work, Site) {
  fetched = await read_and_check(id) catch mishap {
    match mishap {
      :damaged => note_damage(id)
      :missing => forget(id)
      :refused => {}
    }

    fail mishap
  }

  if edit @cards.get(id) is some(card) { card.note_soundness() }
  fetched
}

fn read_and_check(id: Str) -> (Work, Site) {
  work = if ties.unsaved_cliff(id) is some(cliff_id) {
    copy ties.by_cliff[cliff_id].work
  } else {
    await store.read(id)
  }

  (work, await packing.unpack(work))
}

fn note_damage(id: Str) {
  @cards.get_or_insert(id, Card { heading: :damaged(none), is_listed: false }).note_damage()
}
