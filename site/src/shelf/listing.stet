// What the shelf shows, and in what order.
import ./work { Label }

// A work whose label can't be read has none.
pub data Entry { key id: Text, label: Label?, is_readable: Bool, is_saved: Bool }

pub fn Entry.name(self) -> Text { @label?.name else "A damaged work" }

// `unsaved` has the works that this tab couldn't save, which stand in for their stored selves.
pub fn entries(
  stored: Map<Text, Label?>,
  unreadable: Set<Text>,
  unsaved: Map<Text, Label>,
) -> List<Entry> {
  var all = unsaved.map((id, label) => Entry { id, label, is_readable: true, is_saved: false })
  for id, label in stored {
    is_readable = label is not none and not unreadable.has(id)
    if not unsaved.has(id) { all.push(Entry { id, label, is_readable, is_saved: true }) }
  }

  all.sort_by(entry => (entry.label is none, -(entry.label?.changed.ms() else 0), entry.id))
  all
}
