// A row is a small array that stands for a vector, with one cell in each of its lanes.

pub const lanes = 16

pub inline fn load<T: Plain>(items: [T], at: Size) -> [T; lanes] {
  require at + lanes <= items.size

  var row = [items[at]; lanes]
  for k in 0..lanes { row[k] = items[at + k] }
  row
}

// Returns the items from `at` on, which are too few for a row, and then padding.
pub inline fn load_padded<T: Plain>(items: [T], at: Size, padding: T) -> [T; lanes] {
  require at <= items.size < at + lanes

  var row = [padding; lanes]
  for k in 0..items.size - at { row[k] = items[at + k] }
  row
}

pub inline fn store<T: Plain>(edit items: [T], at: Size, row: [T; lanes]) {
  require at + lanes <= items.size

  for k in 0..lanes { items[at + k] = row[k] }
}

// Stores a row's items in the order that `set_lanes` gave, so that those of its mask come first.
pub inline fn pack<T: Plain>(edit items: [T], at: Size, row: [T; lanes], order: [u32; lanes]) {
  store(edit items, at, shuffled(row, order))
}

// Undoes `pack`. The first of `packed` go to the lanes of `mask`, in the row of `items` at `at`.
pub inline fn unpack<T: Plain>(edit items: [T], at: Size, mask: u16, packed: [T]) {
  spread = shuffled(load(packed, 0), ranks(mask))
  if at + lanes <= items.size {
    for k in 0..lanes {
      items[at + k] = if has_lane(mask, k) { spread[k] } else { items[at + k] }
    }
  } else {
    unpack_short(edit items[at..], mask, packed)
  }
}

inline fn unpack_short<T: Plain>(edit items: [T], mask: u16, packed: [T]) {
  var next: Size = 0
  for k, edit item in items {
    if has_lane(mask, k) {
      item = packed[next]
      next += 1
    }
  }
}

inline fn shuffled<T: Plain>(row: [T; lanes], order: [u32; lanes]) -> [T; lanes] {
  var moved = copy row
  for k in 0..lanes { moved[k] = row[Int(order[k] & 15)] }
  moved
}

pub inline fn has_lane(mask: u16, k: Int) -> Bool {
  require 0 <= k < lanes

  (u32(mask) >> k) & 1 == 1
}

// Returns how many of a mask's lanes come before each lane.
pub inline fn ranks(mask: u16) -> [u32; lanes] {
  var row = [u32(0); lanes]
  for k in 0..lanes { row[k] = u32((u32(mask) & ((u32(1) << k) - 1)).count_ones()) }
  row
}

// Returns the lanes whose bits are set, in order. The rest of the row means nothing.
pub inline fn set_lanes(mask: u16) -> [u32; lanes] {
  (first, second) = (mask & 0xff, mask >> 8)
  later = u64(set_bits[Int(second)] | 0x8888_8888)
  all = u64(set_bits[Int(first)]) | (later << (4 * first.count_ones()))
  (low, high) = (u32.wrap(all), u32.wrap(all >> 32))

  var row = [u32(0); lanes]
  for k in 0..lanes {
    row[k] = ((if k < 8 { low } else { high }) >> ((4 * k) & 31)) & 15
  }

  row
}

// The positions of each byte's set bits, from the lowest, in four bits each.
const set_bits: [u32; 256] = list_set_bits()

fn list_set_bits() -> [u32; 256] {
  var table = [u32(0); 256]
  for byte, edit positions in table {
    for k in reverse 0..8 {
      if (byte >> k) & 1 == 1 { positions = (positions << 4) | u32(k) }
    }
  }

  table
}
