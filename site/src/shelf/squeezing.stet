// Shortens a carving's bytes, most of which are 0 for rock with no scar or 255 for rock that's all
// there. Each of those two is followed by how many more of it there are.

fn is_counted(byte: u8) -> Bool { byte == 0 or byte == 255 }

// Whether no count is missing.
pub spec fn is_whole(squeezed: [u8]) -> Bool {
  byte = squeezed.first() else return true
  if is_counted(byte) {
    squeezed.size >= 2 and is_whole(squeezed[2..])
  } else {
    is_whole(squeezed[1..])
  }
}

pub spec fn expanded(squeezed: [u8]) -> [u8] {
  byte = squeezed.first() else return []
  if is_counted(byte) and squeezed.size >= 2 {
    repeated_byte(byte, squeezed[1] + 1) + expanded(squeezed[2..])
  } else {
    [byte] + expanded(squeezed[1..])
  }
}

proof fn expands_in_parts(front: [u8], back: [u8]) {
  require is_whole(front)
  claim is_whole(front + back) == is_whole(back)
  claim expanded(front + back) == expanded(front) + expanded(back)

  if front.size > 0 {
    expands_in_parts(front[if is_counted(front[0]) { 2 } else { 1 }..], back)
  }
}

pub fn squeeze(plain: [u8]) -> List<u8> {
  claim is_whole(result) and expanded(result) == plain

  var squeezed = List<u8>(), at = 0
  while at < plain.size {
    // What's written so far stands for what's been read, so each piece can be added by itself.
    invariant 0 <= at <= plain.size and is_whole(squeezed) and expanded(squeezed) == plain[..at]

    byte = plain[at]
    if is_counted(byte) {
      more = repeats_after(plain, at)
      proof expands_in_parts(squeezed, [byte, more])
      squeezed.push(byte)
      squeezed.push(more)
      at += Int(more) + 1
    } else {
      proof expands_in_parts(squeezed, [byte])
      squeezed.push(byte)
      at += 1
    }
  }

  squeezed
}

fn repeats_after(plain: [u8], at: Int) -> u8 {
  require 0 <= at < plain.size
  claim at + result < plain.size
    and plain[at..at + result + 1] == repeated_byte(plain[at], result + 1)

  var more: u8 = 0
  while more < 255 and plain.get(at + more + 1) == plain[at] { more += 1 }

  more
}

// Gives none if a count is missing, or there would be more than `limit` bytes.
pub fn expand(squeezed: [u8], limit: Size) -> List<u8>? {
  claim (result is not none) == (is_whole(squeezed) and expanded(squeezed).size <= limit)
  claim if result is some(plain) { plain == expanded(squeezed) }

  var plain = List<u8>(), at = 0
  while at < squeezed.size {
    invariant 0 <= at <= squeezed.size and plain.size <= limit
    invariant is_whole(squeezed[at..]) == is_whole(squeezed)
    invariant plain + expanded(squeezed[at..]) == expanded(squeezed)

    byte = squeezed[at]
    if is_counted(byte) {
      plain.grow_by(Int(try squeezed.get(at + 1)) + 1, byte)
      at += 2
    } else {
      plain.push(byte)
      at += 1
    }

    if plain.size > limit { return none }
  }

  plain
}
