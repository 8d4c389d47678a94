// How a group's rows stand for its cells, and why nothing is lost.

part of snapshot

spec fn bits_of(cell: Cell) -> [u32; quantity_count] {
  Water { vapor, droplets, ice, rain, snow } = cell.water
  [cell.temperature.bits(), cell.pressure.bits(), vapor, droplets, ice, rain, snow]
}

spec fn values_of(cells: [Cell], quantity: Int) -> List<u32> {
  opaque

  require 0 <= quantity < quantity_count
  claim result.size == cells.size
  claim every i in 0..cells.size { result[i] == bits_of(cells[i])[quantity] }

  cells.map(cell => bits_of(cell)[quantity])
}

// Where a quantity's rows start.
spec fn start_of(group: Group, quantity: Int) -> Int {
  require 0 <= quantity <= quantity_count
  claim result >= group.start

  group.start + group.widths[..quantity].sum(width => width.rows)
}

// The rows give back each cell's first few quantities.
spec fn keeps_quantities(rows: [Row], group: Group, count: Int) -> Bool {
  opaque

  require 0 <= count <= quantity_count

  group.cells.size == group_size
    and start_of(group, count) <= rows.size
    and every quantity in 0..count {
      keeps_values(
        rows,
        start_of(group, quantity),
        group.widths[quantity],
        group.firsts[quantity],
        values_of(group.cells, quantity),
      )
    }
}

spec fn keeps_values(rows: [Row], start: Int, width: Width, first: u32, values: [u32]) -> Bool {
  opaque
  values.size == group_size
    and 0 <= start
    and start + width.rows <= rows.size
    and every i in 0..group_size {
      values[i] == kept_value(rows, start, width, first, i / lanes, i % lanes)
    }
}

spec fn kept_value(rows: [Row], start: Int, width: Width, first: u32, row: Int, k: Int) -> u32 {
  require 0 <= start, start + width.rows <= rows.size, 0 <= row < group_rows, 0 <= k < lanes

  match width {
    :same => first
    :narrow => widened(first, row, rows[start][k], rows[start + 1][k], rows[start + 2][k])
    :full => rows[start + row][k]
  }
}

// A value with a byte of the fourth row in place of its own top byte.
spec fn narrowed(value: u32, fourth: u32, row: Int) -> u32 {
  require 0 <= row < 3

  (value & 0xff_ffff) | ((fourth <<% (24 - 8 * row)) & 0xff00_0000)
}

spec fn widened(first: u32, row: Int, a: u32, b: u32, c: u32) -> u32 {
  (first & 0xff00_0000) | match row {
    0 => a & 0xff_ffff
    1 => b & 0xff_ffff
    2 => c & 0xff_ffff
    else => (a >> 24) | ((b >> 24) << 8) | ((c >> 24) << 16)
  }
}

// If the bits in which some values differ are all low ones, or there are none, that's true of each.
spec fn covers(all: u32, one: u32) -> Bool {
  (all != 0 or one == 0) and (all >> 24 != 0 or one >> 24 == 0)
}

proof fn narrowing_loses_nothing(first: u32, a: u32, b: u32, c: u32, d: u32) {
  require (a ^ first) >> 24 == 0,
    (b ^ first) >> 24 == 0,
    (c ^ first) >> 24 == 0,
    (d ^ first) >> 24 == 0

  spec x = narrowed(a, d, 0)
  spec y = narrowed(b, d, 1)
  spec z = narrowed(c, d, 2)
  claim widened(first, 0, x, y, z) == a, widened(first, 1, x, y, z) == b
  claim widened(first, 2, x, y, z) == c, widened(first, 3, x, y, z) == d
}

proof fn quantities_stay(rows: [Row], later: [Row], group: Group, count: Int) {
  require 0 <= count <= quantity_count,
    keeps_quantities(rows, group, count),
    rows.is_prefix_of(later)
  claim keeps_quantities(later, group, count)
}

proof fn quantity_is_added(rows: [Row], later: [Row], group: Group, next: Group, quantity: Int) {
  require 0 <= quantity < quantity_count,
    keeps_quantities(rows, group, quantity),
    rows.is_prefix_of(later)
  require start_of(group, quantity) == rows.size
  require next.start == group.start, identical(next.cells, group.cells)
  require every q in 0..quantity {
    next.widths[q] == group.widths[q] and next.firsts[q] == group.firsts[q]
  }

  require keeps_values(
    later,
    rows.size,
    next.widths[quantity],
    next.firsts[quantity],
    values_of(group.cells, quantity),
  )
  claim keeps_quantities(later, next, quantity + 1)
  claim start_of(next, quantity + 1) == rows.size + next.widths[quantity].rows

  quantities_stay(rows, later, group, quantity)
}
