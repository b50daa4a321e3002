// What the shelf shows, and in what order.
import ./work { Label }

// A work has no label if that's damaged, or the browser has never handed it over.
pub data Entry { key id: Text, label: Label?, is_damaged: Bool, is_saved: Bool }

pub fn Entry.name(self) -> Text {
  @label?.name else if @is_damaged { "A damaged work" } else { "An unread work" }
}

// `unsaved` has the works that this tab couldn't save, which stand in for their stored selves.
pub fn entries(
  stored: Map<Text, Label?>,
  damaged: Set<Text>,
  unsaved: Map<Text, Label>,
) -> List<Entry> {
  var all = unsaved.map((id, label) => Entry { id, label, is_damaged: false, is_saved: false })
  for id, label in stored {
    is_damaged = damaged.has(id)
    if not unsaved.has(id) { all.push(Entry { id, label, is_damaged, is_saved: true }) }
  }

  all.sort_by(entry => (entry.label is none, -(entry.label?.changed.ms() else 0), entry.id))
  all
}
