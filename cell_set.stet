// A set of a batch's cells, with a bit for each.

import ./rows { lanes, set_lanes }

pub type CellSet { pub readonly size: Size = 0, masks: List<u16> = [] }

pub fn CellSet.new() -> CellSet { CellSet {} }

// Empties the set, and makes room for the cells below `limit`.
pub fn CellSet.reset(edit self, limit: Size) {
  @size = 0
  @masks.clear()
  @masks.grow_to(limit.ceil_div(lanes), 0)
}

// Adds cells from the row that starts at `at`. They have to come after all that are in the set.
pub inline fn CellSet.add_row(edit self, at: Size, mask: u16) {
  @masks[at / lanes] |= mask
  @size += mask.count_ones()
}

pub fn CellSet.has(self, cell: Size) -> Bool { (@masks[cell / lanes] >> (cell % lanes)) & 1 == 1 }

// Writes the cells in order, with `first` added to each.
pub simd fn CellSet.write_to(self, edit cells: [Int], first: Size) {
  require cells.size == @size

  var written: Size = 0
  for n, mask in @masks {
    if mask == 0 { continue }

    (start, found) = (first + n * lanes, set_lanes(mask))
    if written + lanes <= cells.size {
      // A whole row is quicker to write, and the next one covers what isn't needed.
      for k in 0..lanes { cells[written + k] = start + found[k] }
    } else {
      for k in 0..mask.count_ones() { cells[written + k] = start + found[k] }
    }

    written += mask.count_ones()
  }
}
