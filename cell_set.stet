// A set of a batch's cells, with a bit for each.

part proofs/cell_set

import masks { bitmask_x16 }
import parallel
import ./rows { has_lane, is_rising, lanes, masks_join, picked_cells, rank_in, set_lanes }

// The masks of this many rows fill a cache line.
const group_rows = 32

pub type CellSet {
  pub readonly size: Size = 0,
  masks: List<u16> = [],
  // For each group of rows that has a cell in the set, how many are in it or in earlier groups.
  counts: List<Size> = [],
}
  claim @size == cells_in(@masks).size
  claim @counts.size == @masks.size.ceil_div(group_rows)
  claim every row in 0..@masks.size {
    if @masks[row] != 0 {
      @counts[row / group_rows] == cells_in(@masks[..group_end(@masks, row)]).size
    }
  }

// The set's cells, in order.
pub spec fn CellSet.members(self) -> List<Int> {
  opaque

  claim result.size == @size
  claim is_rising(result)
  claim every cell in result { 0 <= cell < @limit() }

  cells_in(@masks)
}

// The set has room for the cells below this.
pub spec fn CellSet.limit(self) -> Int { @masks.size * lanes }

pub fn CellSet.new() -> CellSet { CellSet {} }

// Returns the set of the cells below `limit` that pass a test.
internal inline fn CellSet.of(limit: Size, passes: pure fn(Size) -> Bool) -> CellSet {
  claim every cell in result.members() { cell < limit }
  claim every cell in 0..limit { result.members().has(cell) == passes(cell) }

  var set = CellSet()
  set.reset(limit)
  for row in 0..limit.ceil_div(lanes) {
    invariant set.limit() == limit.round_up(lanes)
    invariant every cell in set.members() { cell < min(row * lanes, limit) }
    invariant every cell in 0..min(row * lanes, limit) { set.members().has(cell) == passes(cell) }

    at = row * lanes
    mask = if at + lanes <= limit {
      bitmask_x16(k => passes(at + k))
    } else {
      bitmask_x16(k => at + k < limit and passes(at + k))
    }

    set.add_row(at, mask)
  }

  set
}

// Empties the set, and makes room for the cells below `limit`.
pub fn CellSet.reset(edit self, limit: Size) {
  claim @members() == [], @limit() == limit.round_up(lanes)

  @size = 0
  @masks.clear()
  @masks.grow_to(limit.ceil_div(lanes), 0)
  @counts.clear()
  @counts.grow_to(@masks.size.ceil_div(group_rows), 0)
}

// Adds cells from the row that starts at `at`. They have to come after all that are in the set.
internal inline fn CellSet.add_row(edit self, at: Size, mask: u16) {
  proved require at % lanes == 0, at < @limit()
  proved require every member in @members() {
    member < at + lanes and every cell in picked_cells(at, mask) { member < cell }
  }

  claim @members() == (old self).members() + picked_cells(at, mask)
  claim @limit() == (old self).limit()

  proof row_is_added(@masks, at / lanes, mask)
  @masks[at / lanes] |= mask
  @size += mask.count_ones()
  @counts[at / lanes / group_rows] = @size
}

pub fn CellSet.has(self, cell: Size) -> Bool {
  claim result == @members().has(cell) by { is_listed(@masks, cell) }

  has_lane(@masks[cell / lanes], cell % lanes)
}

// Returns how many of the set's cells come before this one, or none if it isn't in the set.
internal fn CellSet.position(self, cell: Size) -> Size? {
  proved require cell < @limit()
  claim never panics
  claim if result is some(i) {
    i < @size and @members()[i] == cell
  } else {
    not @members().has(cell)
  }

  if not @has(cell) { return none }

  row = cell / lanes
  proof is_listed(@masks, cell)
  proof rest_of_row(@masks[row], cell % lanes)
  group = row / group_rows
  later = @masks[row + 1..min((group + 1) * group_rows, @masks.size)].sum(mask => mask.count_ones())
  @counts[group] - later - (@masks[row] >> (cell % lanes)).count_ones()
}

// Writes the cells in order, with `first` added to each.
pub simd fn CellSet.write_to(self, edit cells: [Int], first: Size) {
  require cells.size == @size
  claim every i in 0..cells.size { cells[i] == first + @members()[i] }

  var written: Size = 0
  for n, mask in @masks {
    invariant written == cells_in(@masks[..n]).size
    invariant every i in 0..written { cells[i] == first + cells_in(@masks[..n])[i] }

    proof earlier_rows_come_first(@masks, n + 1)
    if mask == 0 { continue }

    (start, found) = (first + n * lanes, set_lanes(mask))
    if written + lanes <= cells.size {
      // A whole row is quicker to write, and the next one covers what isn't needed.
      for k in 0..lanes { cells[written + k] = start + found[k] }
    } else {
      for k in 0..mask.count_ones() { cells[written + k] = start + found[k] }
    }

    written += mask.count_ones()
  }
}

// Says whether these are sets for a grid of `end` cells, with one for each `size` of them.
pub spec fn are_parts(sets: [read CellSet], size: Int, end: Int) -> Bool {
  size > 0 and end >= 0 and sets.size == end.ceil_div(size) and every n, set in sets {
    every i in set.members() { i < size and n * size + i < end }
  }
}

pub spec fn is_in_parts(sets: [read CellSet], size: Int, cell: Int) -> Bool {
  opaque
  size > 0
    and 0 <= cell
    and cell / size < sets.size
    and sets[cell / size].members().has(cell % size)
}

// Returns the cells of all those sets in order, by their places in the grid.
internal fn list_cells(sets: [read CellSet], size: Size, end: ProofOnly<Size>) -> List<Int> {
  proved require are_parts(sets, size, end)
  claim never panics
  claim is_rising(result)
  claim every i in result { 0 <= i < end and is_in_parts(sets, size, i) }
  claim every i in 0..end {
    if is_in_parts(sets, size, i) { result.has(i) }
  }

  var bounds: List<Int> = [0]
  for n, set in sets {
    invariant every m in 0..=n { bounds[m] == joined(sets, size, m).size }

    proof all_are_joined(sets, size, end, n + 1)
    proof fits_below(joined(sets, size, n + 1), end)
    bounds.push(bounds[n] + set.size)
  }

  prove every n in 0..=sets.size { bounds[n] <= bounds[sets.size] }
  var cells = List.filled(bounds[sets.size], 0)
  parallel.parts(edit cells, bounds, (n, edit part) => {
    invariant cells[..bounds[n]] == joined(sets, size, n)

    sets[n].write_to(edit part, n * size)
  })

  proof all_are_joined(sets, size, end, sets.size)
  cells
}
