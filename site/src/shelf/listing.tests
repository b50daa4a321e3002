import ../picture/thumbnail { Thumbnail }

fn changed_at(ms: Int) -> Label {
  blank: Thumbnail = List.filled(128 * 80 * 3, u8(0))
  Label { name: "Petra", changed: Moment.from_ms(ms), carved: 0, picture: Frozen.of(blank) }
}

test "each work is listed once, last changed first, and those with no label come last" {
  var stored = Map<Text, Label?>(), unsaved = Map<Text, Label>()
  (stored["torn"], stored["unread"]) = (none, none)
  for (id, ms) in [("old", -5), ("tied b", 7), ("tied a", 7), ("behind", 1), ("future", 1 << 44)] {
    stored[id] = changed_at(ms)
  }

  (unsaved["behind"], unsaved["new"]) = (changed_at(9), changed_at(8))
  listed = entries(stored, Set.of(["old", "torn"]), unsaved)
  expect listed.map(it => it.id)
    == ["future", "behind", "new", "tied a", "tied b", "old", "torn", "unread"]
  expect listed[6..].map(it => it.name()) == ["A damaged work", "An unread work"]
  expect listed.filter(it => not it.is_saved).map(it => it.id) == ["behind", "new"]
  expect listed.filter(it => it.is_damaged).map(it => it.id) == ["old", "torn"]
}
