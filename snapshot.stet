// Keeps cells exactly as they were, in less memory than a grid takes. Writing that memory is a
// large part of a step's time.
//
// Cells come in groups of four rows. A quantity's values in a group usually share their top byte,
// and so fit in three rows. If they're all the same, as where there's no rain, they need none.

part proofs/snapshot

import masks
import ./cell { Cell }
import ./cells { Cells }
import ./rows { lanes }
import ./water { Water }

// The packing needs as many rows as a value has bytes.
const group_rows = 4
pub const group_size = group_rows * lanes

// A cell's quantities are its temperature, its pressure and its five amounts, in that order.
const quantity_count = 7

type Row = [u32; lanes]

// Rows are kept in pages of one size, so that those which one batch frees can serve any other, and
// a grid's memory follows its cloud. No group is split between pages.
const page_rows = 2048

// The most rows that one group adds to a page.
const max_kept_rows = quantity_count * group_rows

// How many of each value's low bytes are kept, which is also how many rows they take.
table Width | rows: Size {
  same      | 0
  narrow    | 3
  full      | group_rows
}

data Group {
  page: u32,
  start: u16,
  // For each quantity, the first cell's value, which has the bytes that the rows leave out.
  firsts: [u32; quantity_count] = [0; quantity_count],
  widths: [Width; quantity_count] = [:same; quantity_count],
  cells: ProofOnly<List<Cell>>,
}

pub type Snapshot {
  groups: List<Group> = [],
  pages: List<List<Row>> = [],
  // The rows to reserve for a page, which are fewer if all of its cells couldn't fill one.
  page_size: Size = page_rows,
  // All the cells that it was given.
  pub readonly cells: ProofOnly<List<Cell>> = proof_only([]),
}
  claim @cells.size == @groups.size * group_size
  claim @pages.size <= @groups.size
  claim every g, group in @groups {
    group.page < @pages.size
      and keeps_quantities(@pages[group.page], group, quantity_count)
      and identical(group.cells, @cells[g * group_size..(g + 1) * group_size])
  }

pub fn Snapshot.new() -> Snapshot { Snapshot {} }

// Empties it, and frees its pages. It may then be given up to this many cells.
pub fn Snapshot.reset(edit self, cells: Size) {
  claim @cells.size == 0

  @cells = proof_only([])
  count = cells.ceil_div(group_size)
  @groups.clear()
  @groups.reserve_exact(count)
  @pages.clear()
  @page_size = min(count * max_kept_rows, page_rows)
}

pub fn Snapshot.size(self) -> Size {
  claim result == @cells.size

  @groups.size * group_size
}

// A full round has 16 turns, so at two rows each it fetches all that a group may add.
const rows_per_turn = 2

// Fetching starts this many rows past the last one that was written, since the round before has
// already fetched those between.
const prefetch_lead = 16

// Fetches a little of the memory that the next groups will be written to. A round calls it at each
// of its turns, which count from 0.
pub inline fn Snapshot.prefetch(self, turn: Size) {
  rows = @pages.last() else return
  for k in 0..rows_per_turn {
    rows.prefetch(rows.size + prefetch_lead + rows_per_turn * turn + k)
  }
}

// Adds the first `group_size` of `cells`.
internal inline fn Snapshot.add<n>(edit self, cells: Cells<n>) {
  require n >= group_size
  proved require @cells.size <= u32.max_value()
  claim identical(@cells, old @cells + cells.first(group_size))

  if @pages.is_empty() or @pages[@pages.size - 1].size > page_rows - max_kept_rows {
    @pages.push([])
    @pages[@pages.size - 1].reserve_exact(@page_size)
  }

  page = @pages.size - 1
  edit rows = @pages[page]
  @groups.push(Group {
    page: u32(page),
    start: u16(rows.size),
    cells: proof_only(cells.first(group_size)),
  })

  edit group = @groups[@groups.size - 1]
  add_values(edit rows, edit group, 0, i => cells.temperature[i].bits())
  add_values(edit rows, edit group, 1, i => cells.pressure[i].bits())
  add_values(edit rows, edit group, 2, i => cells.vapor[i])
  add_values(edit rows, edit group, 3, i => cells.droplets[i])
  add_values(edit rows, edit group, 4, i => cells.ice[i])
  add_values(edit rows, edit group, 5, i => cells.rain[i])
  add_values(edit rows, edit group, 6, i => cells.snow[i])
  @cells = proof_only(@cells + cells.first(group_size))
  prove every earlier in old @groups {
    keeps_quantities(@pages[earlier.page], earlier, quantity_count)
  }
}

inline fn add_values(
  edit rows: List<Row>,
  edit group: Group,
  quantity: Int,
  value: fn(Int) -> u32,
) {
  require 0 <= quantity < quantity_count
  proved require keeps_quantities(rows, group, quantity), start_of(group, quantity) == rows.size
  proved require group.cells.size == group_size
  proved require every i in 0..group_size { value(i) == bits_of(group.cells[i])[quantity] }
  proved require every later in quantity..quantity_count { group.widths[later] == :same }
  claim keeps_quantities(rows, group, quantity + 1), start_of(group, quantity + 1) == rows.size
  claim every later in quantity + 1..quantity_count { group.widths[later] == :same }
  claim (old rows).is_prefix_of(rows), rows.size <= (old rows).size + group_rows
  claim identical(group.cells, old group.cells)

  spec all = values_of(group.cells, quantity)
  first = value(0)
  var values = [[u32(0); lanes]; group_rows], differences = [u32(0); lanes]
  for row in 0..group_rows {
    invariant every r in 0..row {
      every k in 0..lanes {
        values[r][k] == all[r * lanes + k] and covers(differences[k], values[r][k] ^ first)
      }
    }

    for k in 0..lanes {
      invariant every j in 0..k {
        values[row][j] == all[row * lanes + j] and covers(differences[j], values[row][j] ^ first)
      }

      values[row][k] = value(row * lanes + k)
      differences[k] |= values[row][k] ^ first
    }
  }

  spec whole = values
  group.firsts[quantity] = first
  if masks.bitmask_x16(k => differences[k] != 0) == 0 {
    prove every i in 0..group_size { all[i] == first } by {
      prove whole[i / lanes][i % lanes] == first
    }

    return
  }

  if masks.bitmask_x16(k => differences[k] >> 24 != 0) == 0 {
    group.widths[quantity] = :narrow

    // Each of the first three rows carries a byte of the fourth in place of its own top byte.
    for row in 0..3 {
      invariant every r in row..group_rows { values[r] == whole[r] }
      invariant every r in 0..row {
        every k in 0..lanes {
          rows[(old rows).size + r][k] == narrowed(whole[r][k], whole[3][k], r)
        }
      }

      for k in 0..lanes {
        invariant every j in 0..lanes {
          values[row][j]
            == if j < k { narrowed(whole[row][j], whole[3][j], row) } else { whole[row][j] }
        }

        values[row][k] =
          (values[row][k] & 0xff_ffff) | ((values[3][k] <<% (24 - 8 * row)) & 0xff00_0000)
      }

      rows.push(values[row])
    }

    prove every i in 0..group_size {
      all[i] == kept_value(rows, (old rows).size, :narrow, first, i / lanes, i % lanes)
    } by {
      k = i % lanes
      narrowing_loses_nothing(first, whole[0][k], whole[1][k], whole[2][k], whole[3][k])
    }
  } else {
    group.widths[quantity] = :full
    for row in 0..group_rows { rows.push(values[row]) }
  }

  proof quantity_is_added(old rows, rows, old group, group, quantity)
}

pub fn Snapshot.cell(self, i: Size) -> Cell {
  require i < @size()
  claim never panics
  claim identical(result, @cells[i])

  group = @groups[i / group_size]
  page = @pages[group.page]
  (row, k) = (i % group_size / lanes, i % lanes)
  var values = group.firsts, start = Int(group.start)
  for quantity, edit value in values {
    invariant start == start_of(group, quantity)
    invariant every q in 0..quantity_count {
      values[q]
        == if q < quantity { bits_of(group.cells[i % group_size])[q] } else { group.firsts[q] }
    }

    prove keeps_values(page, start, group.widths[quantity], value, values_of(group.cells, quantity))
    rows = page[start..]
    value = match group.widths[quantity] {
      :same => value
      :narrow => (value & 0xff00_0000) | low_bytes(rows, row, k)
      :full => rows[row][k]
    }

    start += group.widths[quantity].rows
  }

  [temperature, pressure, vapor, droplets, ice, rain, snow] = values
  Cell {
    temperature: F32.from_bits(temperature),
    pressure: F32.from_bits(pressure),
    water: Water { vapor, droplets, ice, rain, snow },
  }
}

fn low_bytes(rows: [Row], row: Size, k: Size) -> u32 {
  if row < 3 { return rows[row][k] & 0xff_ffff }

  (rows[0][k] >> 24) | ((rows[1][k] >> 24) << 8) | ((rows[2][k] >> 24) << 16)
}
