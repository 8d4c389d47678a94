// A row is a small array that stands for a vector, with one cell in each of its lanes.

pub const lanes = 16

// How many of a mask's lanes come before lane k.
pub spec fn rank_in(mask: u16, k: Int) -> Int {
  opaque

  require 0 <= k <= lanes
  claim 0 <= result <= k

  (u32(mask) & ((u32(1) << k) - 1)).count_ones()
}

pub proof fn ranks_rise(mask: u16) {
  claim rank_in(mask, 0) == 0, rank_in(mask, lanes) == mask.count_ones()
  claim every k in 0..lanes {
    rank_in(mask, k + 1) == rank_in(mask, k) + Int(has_lane(mask, k))
  }

  claim every k in 0..=lanes {
    every j in 0..k {
      rank_in(mask, j) + Int(has_lane(mask, j)) <= rank_in(mask, k)
    }
  }
}

// The cells that a mask picks from the row that starts at `at`, in order.
pub spec fn picked_cells(at: Int, mask: u16) -> List<Int> {
  opaque

  claim result.size == mask.count_ones()
  claim every j in 0..result.size {
    at <= result[j] < at + lanes
      and has_lane(mask, result[j] - at)
      and rank_in(mask, result[j] - at) == j
  }

  claim every k in 0..lanes {
    if has_lane(mask, k) {
      rank_in(mask, k) < result.size and result[rank_in(mask, k)] == at + k
    }
  } by {
    ranks_rise(mask)
  }

  claim is_rising(result) by { ranks_rise(mask) }
  claim every j in 0..result.size { result[j] == at + set_lanes(mask)[j] }

  range_list(0, mask.count_ones()).map(j => at + set_lanes(mask)[j])
}

pub spec fn is_picked(at: Int, mask: u16, cell: Int) -> Bool {
  at <= cell < at + lanes and has_lane(mask, cell - at)
}

pub spec fn is_rising(cells: [Int]) -> Bool {
  every j in 0..cells.size {
    every i in 0..j { cells[i] < cells[j] }
  }
}

pub inline fn load<T: Plain>(items: [T], at: Size) -> [T; lanes] {
  require at + lanes <= items.size
  claim every k in 0..lanes { identical(result[k], items[at + k]) }

  var row = [items[at]; lanes]
  for k in 0..lanes { row[k] = items[at + k] }
  row
}

// Returns the items from `at` on, which are too few for a row, and then padding.
pub inline fn load_padded<T: Plain>(items: [T], at: Size, padding: T) -> [T; lanes] {
  require at <= items.size < at + lanes
  claim every k in 0..lanes {
    identical(result[k], if at + k < items.size { items[at + k] } else { padding })
  }

  var row = [padding; lanes]
  for k in 0..items.size - at { row[k] = items[at + k] }
  row
}

pub inline fn store<T: Plain>(edit items: [T], at: Size, row: [T; lanes]) {
  require at + lanes <= items.size
  claim every i in 0..items.size {
    identical(items[i], if at <= i < at + lanes { row[i - at] } else { (old items)[i] })
  }

  for k in 0..lanes { items[at + k] = row[k] }
}

// Stores a row's items in the order that `set_lanes` gave, so that those of its mask come first.
pub inline fn pack<T: Plain>(edit items: [T], at: Size, row: [T; lanes], order: [u32; lanes]) {
  claim every i in 0..min(at, items.size) { identical(items[i], (old items)[i]) }
  claim at + lanes <= items.size
  claim every j in 0..lanes {
    if order[j] < lanes { identical(items[at + j], row[Int(order[j])]) }
  }

  store(edit items, at, shuffled(row, order))
}

// Undoes `pack`. The first of `packed` go to the lanes of `mask`, in the row of `items` at `at`.
pub inline fn unpack<T: Plain>(edit items: [T], at: Size, mask: u16, packed: [T]) {
  require packed.size >= lanes
  claim every i in 0..items.size {
    if is_picked(at, mask, i) {
      identical(items[i], packed[rank_in(mask, i - at)])
    } else {
      identical(items[i], (old items)[i])
    }
  }

  spread = shuffled(load(packed, 0), ranks(mask))
  if at + lanes <= items.size {
    for k in 0..lanes {
      items[at + k] = if has_lane(mask, k) { spread[k] } else { items[at + k] }
    }
  } else {
    unpack_short(edit items[at..], mask, packed)
  }
}

inline fn unpack_short<T: Plain>(edit items: [T], mask: u16, packed: [T]) {
  require items.size < lanes <= packed.size
  claim every k in 0..items.size {
    identical(items[k], if has_lane(mask, k) { packed[rank_in(mask, k)] } else { (old items)[k] })
  }

  var next: Size = 0
  for k, edit item in items {
    invariant next == rank_in(mask, k)

    if has_lane(mask, k) {
      item = packed[next]
      next += 1
    }
  }
}

inline fn shuffled<T: Plain>(row: [T; lanes], order: [u32; lanes]) -> [T; lanes] {
  claim every k in 0..lanes {
    if order[k] < lanes { identical(result[k], row[Int(order[k])]) }
  }

  var moved = copy row
  for k in 0..lanes { moved[k] = row[Int(order[k] & 15)] }
  moved
}

pub inline fn has_lane(mask: u16, k: Int) -> Bool {
  require 0 <= k < lanes

  (u32(mask) >> k) & 1 == 1
}

// Returns how many of a mask's lanes come before each lane.
pub inline fn ranks(mask: u16) -> [u32; lanes] {
  claim every k in 0..lanes { result[k] == rank_in(mask, k) }

  var row = [u32(0); lanes]
  for k in 0..lanes { row[k] = u32((u32(mask) & ((u32(1) << k) - 1)).count_ones()) }
  row
}

// Returns the lanes whose bits are set, in order. The rest of the row means nothing.
pub inline fn set_lanes(mask: u16) -> [u32; lanes] {
  claim every j in 0..lanes {
    result[j] < lanes
      and if j < mask.count_ones() { has_lane(mask, result[j]) and rank_in(mask, result[j]) == j }
  }

  (first, second) = (mask & 0xff, mask >> 8)
  later = u64(set_bits[Int(second)] | 0x8888_8888)
  all = u64(set_bits[Int(first)]) | (later << (4 * first.count_ones()))
  (low, high) = (u32.wrap(all), u32.wrap(all >> 32))

  var row = [u32(0); lanes]
  for k in 0..lanes {
    row[k] = ((if k < 8 { low } else { high }) >> ((4 * k) & 31)) & 15
  }

  row
}

// The positions of each byte's set bits, from the lowest, in four bits each.
const set_bits: [u32; 256] = list_set_bits()

fn list_set_bits() -> [u32; 256] {
  var table = [u32(0); 256]
  for byte, edit positions in table {
    for k in reverse 0..8 {
      if (byte >> k) & 1 == 1 { positions = (positions << 4) | u32(k) }
    }
  }

  table
}

// If all of one mask's lanes come before another's, the two together pick its cells first.
pub proof fn masks_join(at: Int, first: u16, second: u16) {
  require every j in 0..lanes {
    every k in 0..lanes {
      if has_lane(first, j) and has_lane(second, k) { j < k }
    }
  }

  claim picked_cells(at, first | second) == picked_cells(at, first) + picked_cells(at, second)

  same_cells(picked_cells(at, first | second), picked_cells(at, first) + picked_cells(at, second))
}

// Two lists that are in order are equal if they have the same cells.
pub proof fn same_cells(a: [Int], b: [Int]) {
  require is_rising(a), is_rising(b)
  require every cell in a { b.has(cell) }, every cell in b { a.has(cell) }
  claim a == b
}
