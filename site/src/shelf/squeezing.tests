expect squeeze([7, 7, 0, 0, 0, 255]) == [7, 7, 0, 2, 255, 0]
expect squeeze(List.filled(257, u8(0))) == [0, 255, 0, 0]
expect expand([7, 0], 99) is none and expand([0, 99], 99) is none

test "runs of any length come back" (runs: List<(u8, u8)>) {
  var plain = List<u8>()
  for (byte, length) in runs { plain.grow_by(Int(length) * 3, [u8(0), 255, byte][byte % 3]) }
  expect expand(squeeze(plain), plain.size) == plain
}
