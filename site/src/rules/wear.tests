test "a square hit harms brittle rock nearly three times as much as soft" {
  expect damage(300, 90, :brittle) == 136
  expect damage(300, 90, :soft) == 47
}

test "a glancing hit does the opposite" {
  expect damage(300, 25, :brittle) == 47
  expect damage(300, 25, :soft) == 136
}

test "only a very hard blow frees a fresh bit at once" {
  expect damage(330, 90, :brittle) >= toughness
  expect damage(320, 90, :brittle) < toughness
}
