// What works are called.
import unicode

const most_characters = 40

pub type Name = Text where 1 <= it.char_count() <= most_characters and unicode.trim(it) == it

pub fn name_from(typed: Str) -> Name? { Name.of(unicode.trim(typed)) }

// A name for a new work. If it's a copy, it's `wanted`, or failing that something like it.
pub fn free_name(wanted: Name?, taken: [Name]) -> Name {
  claim not taken.has(result)
  claim if wanted is some(name) and not taken.has(name) { result == name }

  if wanted is some(name) and not taken.has(name) { return name }
  var number = 1
  loop {
    candidate = numbered(wanted, number)
    if not taken.has(candidate) { return candidate }
    number += 1
  }
}

fn numbered(original: Name?, number: Int) -> Name {
  match original {
    some(name) if name.strip_prefix("Cliff ")?.parse_digits(10) is none => {
      suffix = " ({number + 1})"
      "{name.first_chars(most_characters - suffix.size)}{suffix}"
    }
    else => "Cliff {number}"
  }
}
