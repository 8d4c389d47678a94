// How a set's masks and counts stand for a list of cells.

part of cell_set

spec fn cells_in(masks: [u16]) -> List<Int> {
  claim result.size == masks.sum(mask => mask.count_ones())
  claim every cell in result { 0 <= cell < masks.size * lanes }
  claim is_rising(result)

  last = masks.last() else return []
  cells_in(masks[..masks.size - 1]) + picked_cells((masks.size - 1) * lanes, last)
}

spec fn group_end(masks: [u16], row: Int) -> Int {
  min((row / group_rows + 1) * group_rows, masks.size)
}

proof fn earlier_rows_come_first(masks: [u16], rows: Int) {
  require 0 <= rows <= masks.size
  claim cells_in(masks[..rows]).is_prefix_of(cells_in(masks))
  claim if every row in rows..masks.size { masks[row] == 0 } {
    cells_in(masks[..rows]) == cells_in(masks)
  }

  if rows < masks.size { earlier_rows_come_first(masks[..masks.size - 1], rows) }
}

// A cell in the set comes after those of earlier rows and earlier lanes.
proof fn is_listed(masks: [u16], cell: Int) {
  require 0 <= cell < masks.size * lanes

  spec place = cells_in(masks[..cell / lanes]).size + rank_in(masks[cell / lanes], cell % lanes)
  claim if has_lane(masks[cell / lanes], cell % lanes) {
    place < cells_in(masks).size and cells_in(masks)[place] == cell
  } else {
    not cells_in(masks).has(cell)
  }

  if cell / lanes < masks.size - 1 { is_listed(masks[..masks.size - 1], cell) }
}

proof fn rest_of_row(mask: u16, k: Int) {
  require 0 <= k < lanes
  claim rank_in(mask, k) + (mask >> k).count_ones() == mask.count_ones()
}

// Cells that come after all the others go on the end of the list, and leave no later row to count.
proof fn row_is_added(masks: [u16], row: Int, mask: u16) {
  require 0 <= row < masks.size
  require every member in cells_in(masks) {
    member < (row + 1) * lanes and every cell in picked_cells(row * lanes, mask) { member < cell }
  }

  spec after = masks.with_item_at(row, masks[row] | mask)
  claim cells_in(after) == cells_in(masks) + picked_cells(row * lanes, mask)
  claim every later in row + 1..masks.size { masks[later] == 0 }
  claim every rows in row + 1..=masks.size { cells_in(after[..rows]).size == cells_in(after).size }

  prove every later in row + 1..masks.size { masks[later] == 0 } by {
    is_listed(masks, picked_cells(later * lanes, masks[later]).first() else 0)
  }

  prove every k in 0..lanes {
    if has_lane(masks[row], k) { cells_in(masks).has(row * lanes + k) }
  } by {
    is_listed(masks, row * lanes + k)
  }

  masks_join(row * lanes, masks[row], mask)
  earlier_rows_come_first(masks, row + 1)
  earlier_rows_come_first(after, row + 1)
}

// The cells of the first few sets, by their places in the grid.
spec fn joined(sets: [read CellSet], size: Int, count: Int) -> List<Int> {
  require 0 <= count <= sets.size

  if count == 0 { return [] }
  joined(sets, size, count - 1) + sets[count - 1].members().map(i => (count - 1) * size + i)
}

proof fn all_are_joined(sets: [read CellSet], size: Int, end: Int, count: Int) {
  spec listed = joined(sets, size, count)

  require are_parts(sets, size, end), 0 <= count <= sets.size

  claim is_rising(listed)
  claim every i in listed {
    0 <= i < min(count * size, end) and is_in_parts(sets, size, i)
  }

  claim every i in 0..min(count * size, end) {
    if is_in_parts(sets, size, i) { listed.has(i) }
  }

  if count > 0 {
    all_are_joined(sets, size, end, count - 1)
    first = (count - 1) * size
    members = sets[count - 1].members()
    prove every i in first..first + size { is_in_parts(sets, size, i) == members.has(i - first) }
  }
}

proof fn fits_below(cells: [Int], end: Int) {
  require is_rising(cells), every i in cells { 0 <= i < end }, end >= 0
  claim cells.size <= end

  prove every j in 0..cells.size { cells[j] >= j }
}
