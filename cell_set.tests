test "a set has just the cells that were added since it was reset" (masks: [u16]) {
  var set = CellSet()
  set.reset(100)
  set.add_row(0, 0xffff)

  limit = masks.size * lanes
  set.reset(limit)
  for n, mask in masks {
    set.add_row(n * lanes, mask & 0x00ff)
    set.add_row(n * lanes, mask & 0xff00)
  }

  all = List.filled_by(limit, i => i)
  expected = all.filter(i => (masks[i / lanes] >> (i % lanes)) & 1 == 1)
  expect all.filter(i => set.has(i)) == expected

  var written = List.filled(set.size, 0)
  set.write_to(edit written, 1000)
  expect written == expected.map(i => 1000 + i)
}

test "a cell's position counts those before it, even across groups of rows that are empty" {
  var set = CellSet()
  set.reset(4 * group_rows * lanes)
  for row in [0, 1, group_rows - 1, group_rows, 3 * group_rows + 2] {
    set.add_row(row * lanes, 0x8101)
  }

  var cells = List.filled(set.size, 0)
  set.write_to(edit cells, 0)
  for cell in 0..4 * group_rows * lanes { expect set.position(cell) == cells.find(cell) }
}
