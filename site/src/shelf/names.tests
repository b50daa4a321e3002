expect name_from("  Petra  ") == "Petra" and name_from("\u{a0}Al Khazneh\t") == "Al Khazneh"
expect name_from("") is none and name_from("   ") is none and name_from("\u{3000}") is none
expect name_from(" {"é".repeat(40)} ") is not none and name_from("a".repeat(41)) is none

test "a new work takes the lowest number that's free" {
  expect free_name(none, []) == "Cliff 1"
  expect free_name(none, ["Cliff 2", "Petra"]) == "Cliff 1"
  expect free_name(none, ["Cliff 4", "Cliff 1", "Cliff 2"]) == "Cliff 3"
}

test "a copy keeps its name if that's free, and is numbered if it isn't" {
  expect free_name("Petra", ["Cliff 1"]) == "Petra" and free_name("Cliff 7", []) == "Cliff 7"
  expect free_name("Petra", ["Petra", "Petra (2)"]) == "Petra (3)"
  expect free_name("Cliff 2", ["Cliff 1", "Cliff 2"]) == "Cliff 3"
  long: Name = "é".repeat(40)
  expect free_name(long, [long]) == "{"é".repeat(36)} (2)"
}

test "any name can be copied again and again" (typed: Text) {
  name = name_from(typed.first_chars(40)) else return
  var taken: List<Name> = [name]
  for _ in 0..12 { taken.push(free_name(name, taken)) }
  expect Set.of(taken).size == 13
}
