test "the set lanes are listed in order" (mask: u16) {
  expected = List.filled_by(lanes, k => u32(k)).filter(k => (mask >> k) & 1 == 1)
  expect set_lanes(mask)[..expected.size] == expected
}

test "unpacking puts back just the lanes that were packed" (mask: u16, row: [u32; lanes]) {
  var packed = [u32(0); lanes + 3]
  pack(edit packed, 3, row, set_lanes(mask))

  size = each(lanes, 5)
  var items = List.filled(size, u32(7))
  unpack(edit items, 0, mask, packed[3..])
  expect items == List.filled_by(size, k => if (mask >> k) & 1 == 1 { row[k] } else { 7 })
}
