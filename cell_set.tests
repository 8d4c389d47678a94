test "a set has just the cells that were added since it was reset" (masks: [u16]) {
  var set = CellSet()
  set.reset(100)
  set.add_row(0, 0xffff)

  limit = masks.size * lanes
  set.reset(limit)
  for n, mask in masks {
    set.add_row(n * lanes, mask & 0x00ff)
    set.add_row(n * lanes, mask & 0xff00)
  }

  all = List.filled_by(limit, i => i)
  expected = all.filter(i => (masks[i / lanes] >> (i % lanes)) & 1 == 1)
  expect all.filter(i => set.has(i)) == expected

  var written = List.filled(set.size, 0)
  set.write_to(edit written, 1000)
  expect written == expected.map(i => 1000 + i)
}
