// A set of a batch's cells, with a bit for each.

import ./rows { has_lane, lanes, set_lanes }

// The masks of this many rows fill a cache line.
const group_rows = 32

pub type CellSet {
  pub readonly size: Size = 0,
  masks: List<u16> = [],
  // For each group of rows that has a cell in the set, how many are in it or in earlier groups.
  counts: List<Size> = [],
}

pub fn CellSet.new() -> CellSet { CellSet {} }

// Empties the set, and makes room for the cells below `limit`.
pub fn CellSet.reset(edit self, limit: Size) {
  @size = 0
  @masks.clear()
  @masks.grow_to(limit.ceil_div(lanes), 0)
  @counts.clear()
  @counts.grow_to(@masks.size.ceil_div(group_rows), 0)
}

// Adds cells from the row that starts at `at`. They have to come after all that are in the set.
pub inline fn CellSet.add_row(edit self, at: Size, mask: u16) {
  @masks[at / lanes] |= mask
  @size += mask.count_ones()
  @counts[at / lanes / group_rows] = @size
}

pub fn CellSet.has(self, cell: Size) -> Bool { has_lane(@masks[cell / lanes], cell % lanes) }

// Returns how many of the set's cells come before this one, or none if it isn't in the set.
pub fn CellSet.position(self, cell: Size) -> Size? {
  if not @has(cell) { return none }

  row = cell / lanes
  group = row / group_rows
  later = @masks[row + 1..min((group + 1) * group_rows, @masks.size)].sum(mask => mask.count_ones())
  @counts[group] - later - (@masks[row] >> (cell % lanes)).count_ones()
}

// Writes the cells in order, with `first` added to each.
pub simd fn CellSet.write_to(self, edit cells: [Int], first: Size) {
  require cells.size == @size

  var written: Size = 0
  for n, mask in @masks {
    if mask == 0 { continue }

    (start, found) = (first + n * lanes, set_lanes(mask))
    if written + lanes <= cells.size {
      // A whole row is quicker to write, and the next one covers what isn't needed.
      for k in 0..lanes { cells[written + k] = start + found[k] }
    } else {
      for k in 0..mask.count_ones() { cells[written + k] = start + found[k] }
    }

    written += mask.count_ones()
  }
}
