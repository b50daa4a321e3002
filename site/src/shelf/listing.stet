// What the shelf shows, and in what order.
import ./store { Heading }
import ./work { Label }

// What a tab has found out about one stored work. The work that the page opens on is read before
// any look has come across it, so that one can have a card that isn't listed yet.
pub data Card { heading: Heading, is_listed: Bool }

// The card for a work whose heading has just been read. A refusal tells nothing new, and a whole
// label doesn't show that the rest is whole.
pub fn card_after_a_look(known: Card?, seen: Heading) -> Card {
  heading = match (known?.heading, seen) {
    (some(earlier), :refused) => earlier
    (some(:damaged(_)), :labeled(label)) => Heading.damaged(label)
    else => seen
  }

  Card { heading, is_listed: true }
}

pub fn Card.note_damage(edit self) { @heading = :damaged(@heading.label()) }

pub fn Card.note_soundness(edit self) {
  if @heading is :damaged(known) {
    @heading = if known is some(label) { :labeled(label) } else { :refused }
  }
}

pub data Entry { key id: Text, heading: Heading, is_saved: Bool }

pub fn Entry.name(self) -> Text {
  match @heading {
    :labeled(label) | :damaged(some(label)) => label.name
    :damaged(none) => "A damaged work"
    :refused => "An unread work"
  }
}

// `unsaved` has the works that this tab couldn't save, which stand in for their stored selves.
pub fn entries(cards: Map<Text, Card>, unsaved: Map<Text, Label>) -> List<Entry> {
  var all = unsaved.map((id, label) => Entry { id, heading: :labeled(label), is_saved: false })
  for id, card in cards {
    if card.is_listed and not unsaved.has(id) {
      all.push(Entry { id, heading: card.heading, is_saved: true })
    }
  }

  all.sort_by(entry => {
    changed = entry.heading.label()?.changed
    (changed is none, -(changed?.ms() else 0), entry.id)
  })

  all
}
