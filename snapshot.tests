import random

fn group_of(value: fn(Int) -> u32) -> Cells<group_size> {
  var cells = Cells<group_size> {}
  for i in 0..group_size { cells.snow[i] = value(i) }
  cells
}

test "every cell comes back exactly, whichever bits vary" (count: u8, seed: u64) {
  var rng = random.new(seed), snapshot = Snapshot(), kept = List<Cell>()
  for _ in 0..count % 4 {
    var cells = Cells<group_size> {}
    varying = List.filled_by(quantity_count, _ => rng.choice([0, 1, 8, 16, 23, 24, 25, 32]) else 0)
    bases = List.filled_by(quantity_count, _ => u32(rng.below(1 << 32)))
    for i in 0..group_size {
      drawn = List.filled_by(quantity_count, q => bases[q] ^ u32(rng.below(1 << varying[q])))

      // Clearing a bit of the exponent rules out a NaN, which is never in range.
      cells.temperature[i] = F32.from_bits(drawn[0] & ~(1 << 30))
      cells.pressure[i] = F32.from_bits(drawn[1] & ~(1 << 30))
      (cells.vapor[i], cells.droplets[i], cells.ice[i]) = (drawn[2], drawn[3], drawn[4])
      (cells.rain[i], cells.snow[i]) = (drawn[5], drawn[6])
      kept.push(cells.get(i))
    }

    snapshot.add(cells)
  }

  expect List.filled_by(snapshot.size(), i => snapshot.cell(i)) == kept
}

test "one bit of one cell is enough to widen a group, and only as far as it must" {
  (at, (bit, rows)) = (each(0, 15, 16, 47, 48, 63), each((0, 3), (23, 3), (24, 4), (31, 4)))
  var snapshot = Snapshot()
  snapshot.add(group_of(_ => 5000))
  expect snapshot.pages[0].size == 0

  snapshot.add(group_of(i => if i == at { u32(1) << bit } else { 0 }))
  expect snapshot.pages[0].size == rows
  expect snapshot.cell(group_size + at).water.snow == 1 << bit
}

test "cells come back from every page, and no page outgrows what was reserved" {
  var snapshot = Snapshot()
  snapshot.reset(1100 * group_size)
  for g in 0..1100 { snapshot.add(group_of(i => u32(g + (i << 25)))) }
  expect snapshot.pages.size == 3 and snapshot.pages.all(page => page.size <= page_rows)
  for g in 0..1100 {
    expect snapshot.cell(g * group_size + g % 64).water.snow == g + ((g % 64) << 25)
  }

  snapshot.reset(group_size)
  expect snapshot.pages.is_empty()
}
