test "the set lanes are listed in order" (mask: u16) {
  expected = List.filled_by(lanes, k => u32(k)).filter(k => (mask >> k) & 1 == 1)
  expect set_lanes(mask)[..expected.size] == expected
}
