// Keeps cells exactly as they were, in less memory than a grid takes. Writing that memory is a
// large part of a step's time.
//
// Cells come in groups of four rows. A quantity's values in a group usually share their top byte,
// and so fit in three rows. If they're all the same, as where there's no rain, they need none.

import masks
import ./cell { Cell }
import ./cells { Cells }
import ./rows { lanes }
import ./water { Water }

pub const group_size = 4 * lanes

type Row = [u32; lanes]

// How many of each value's low bytes are kept, which is also how many rows they take.
table Width | rows: Size {
  same      | 0
  narrow    | 3
  full      | 4
}

data Group {
  start: u32,
  // For each quantity, the first cell's value, which has the bytes that the rows leave out.
  firsts: [u32; 7] = [0; 7],
  widths: [Width; 7] = [:same; 7],
}

pub type Snapshot { groups: List<Group> = [], rows: List<Row> = [] }

pub fn Snapshot.new() -> Snapshot { Snapshot {} }

// Empties it, and reserves memory for the most that `cells` could need. What's never written takes
// up no room.
pub fn Snapshot.reset(edit self, cells: Size) {
  count = cells.ceil_div(group_size)
  @groups.clear()
  @groups.reserve_exact(count)
  @rows.clear()
  @rows.reserve_exact(count * 7 * Width.full.rows)
}

pub fn Snapshot.size(self) -> Size { @groups.size * group_size }

// Fetches a little of the memory that the next groups will be written to. `part` counts from 0.
pub inline fn Snapshot.prefetch(self, part: Int) {
  for k in 0..2 { @rows.prefetch(@rows.size + 16 + 2 * part + k) }
}

// Adds the first `group_size` of `cells`.
pub inline fn Snapshot.add<n>(edit self, cells: Cells<n>) {
  @groups.push(Group { start: u32(@rows.size) })
  edit group = @groups[@groups.size - 1]
  add_values(edit @rows, edit group, 0, i => cells.temperature[i].bits())
  add_values(edit @rows, edit group, 1, i => cells.pressure[i].bits())
  add_values(edit @rows, edit group, 2, i => cells.vapor[i])
  add_values(edit @rows, edit group, 3, i => cells.droplets[i])
  add_values(edit @rows, edit group, 4, i => cells.ice[i])
  add_values(edit @rows, edit group, 5, i => cells.rain[i])
  add_values(edit @rows, edit group, 6, i => cells.snow[i])
}

inline fn add_values(
  edit rows: List<Row>,
  edit group: Group,
  quantity: Int,
  value: fn(Int) -> u32,
) {
  first = value(0)
  var values = [[u32(0); lanes]; 4], differences = [u32(0); lanes]
  for row in 0..4 {
    for k in 0..lanes {
      values[row][k] = value(row * lanes + k)
      differences[k] |= values[row][k] ^ first
    }
  }

  group.firsts[quantity] = first
  if masks.bitmask_x16(k => differences[k] != 0) == 0 { return }

  if masks.bitmask_x16(k => differences[k] >> 24 != 0) == 0 {
    group.widths[quantity] = :narrow

    // Each of the first three rows carries a byte of the fourth in place of its own top byte.
    for row in 0..3 {
      for k in 0..lanes {
        values[row][k] =
          (values[row][k] & 0xff_ffff) | ((values[3][k] <<% (24 - 8 * row)) & 0xff00_0000)
      }

      rows.push(values[row])
    }
  } else {
    group.widths[quantity] = :full
    for row in 0..4 { rows.push(values[row]) }
  }
}

pub fn Snapshot.cell(self, i: Size) -> Cell {
  require i < @size()

  group = @groups[i / group_size]
  (row, k) = (i % group_size / lanes, i % lanes)
  var values = group.firsts, start = Int(group.start)
  for quantity, edit value in values {
    rows = @rows[start..]
    value = match group.widths[quantity] {
      :same => value
      :narrow => (value & 0xff00_0000) | low_bytes(rows, row, k)
      :full => rows[row][k]
    }

    start += group.widths[quantity].rows
  }

  [temperature, pressure, vapor, droplets, ice, rain, snow] = values
  Cell {
    temperature: F32.from_bits(temperature),
    pressure: F32.from_bits(pressure),
    water: Water { vapor, droplets, ice, rain, snow },
  }
}

fn low_bytes(rows: [Row], row: Size, k: Size) -> u32 {
  if row < 3 { return rows[row][k] & 0xff_ffff }

  (rows[0][k] >> 24) | ((rows[1][k] >> 24) << 8) | ((rows[2][k] >> 24) << 16)
}
