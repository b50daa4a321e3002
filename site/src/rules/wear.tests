test "a square hit harms brittle rock nearly three times as much as soft" {
  expect damage(300, 90, :brittle) == 136
  expect damage(300, 90, :soft) == 47
}

test "a glancing hit does the opposite" {
  expect damage(300, 25, :brittle) == 47
  expect damage(300, 25, :soft) == 136
}

test "only the hardest blow frees a fresh bit at once" {
  expect damage(top_speed, 90, :brittle) >= toughness
  expect damage(380, 90, :brittle) < toughness
}
