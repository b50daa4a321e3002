import ../picture/thumbnail { Thumbnail }

fn changed_at(ms: Int) -> Label {
  blank: Thumbnail = List.filled(128 * 80 * 3, u8(0))
  Label { name: "Petra", changed: Moment.from_ms(ms), carved: 0, picture: Frozen.of(blank) }
}

fn listed(heading: Heading) -> Card { Card { heading, is_listed: true } }

test "each work is listed once, last changed first, and those with no label come last" {
  var cards = Map<Text, Card>(), unsaved = Map<Text, Label>()
  (cards["torn"], cards["unread"]) = (listed(:damaged(none)), listed(:refused))
  cards["unseen"] = Card { heading: :damaged(none), is_listed: false }
  for (id, ms) in [("old", -5), ("tied b", 7), ("tied a", 7), ("behind", 1), ("future", 1 << 44)] {
    cards[id] = listed(:labeled(changed_at(ms)))
  }

  cards["old"].note_damage()
  (unsaved["behind"], unsaved["new"]) = (changed_at(9), changed_at(8))
  shown = entries(cards, unsaved)
  expect shown.map(it => it.id)
    == ["future", "behind", "new", "tied a", "tied b", "old", "torn", "unread"]
  expect shown[5..].map(it => it.name()) == ["Petra", "A damaged work", "An unread work"]
  expect shown.filter(it => not it.is_saved).map(it => it.id) == ["behind", "new"]
  expect shown.filter(it => it.heading is :damaged(_)).map(it => it.id) == ["old", "torn"]
}

test "a refusal changes no card, and only reading a work right through clears it of damage" {
  (first, second) = (changed_at(1), changed_at(2))
  expect card_after_a_look(none, :refused) == listed(:refused)
  var card = card_after_a_look(listed(:labeled(first)), :refused)
  expect card == listed(:labeled(first))

  card.note_damage()
  for seen in [Heading.labeled(second), :refused] {
    card = card_after_a_look(card, seen)
    expect card == listed(:damaged(second))
  }

  card.note_soundness()
  expect card == listed(:labeled(second))
}
