// Shortens a carving's bytes, most of which are 0 for rock with no scar or 255 for rock that's all
// there. Each of those two is followed by how many more of it there are.

fn is_counted(byte: u8) -> Bool { byte == 0 or byte == 255 }

pub fn squeeze(plain: [u8]) -> List<u8> {
  var squeezed = List<u8>(), at = 0
  while at < plain.size {
    byte = plain[at]
    squeezed.push(byte)
    at += 1
    if is_counted(byte) {
      var more: u8 = 0
      while more < 255 and at < plain.size and plain[at] == byte { (more, at) = (more + 1, at + 1) }
      squeezed.push(more)
    }
  }

  squeezed
}

// Gives none if a count is missing, or there would be more than `limit` bytes.
pub fn expand(squeezed: [u8], limit: Size) -> List<u8>? {
  var plain = List<u8>(), at = 0
  while at < squeezed.size {
    byte = squeezed[at]
    if is_counted(byte) {
      plain.grow_by(Int(try squeezed.get(at + 1)) + 1, byte)
      at += 2
    } else {
      plain.push(byte)
      at += 1
    }

    if plain.size > limit { return none }
  }

  plain
}
