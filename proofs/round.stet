// What each stage of a round leaves for the next.

part of round

spec fn is_saturation(found: Saturations, k: Int, temperature: F32) -> Bool {
  require 0 <= k < lanes

  liquid = Saturation { pressure: found.liquid_pressure[k], growth: found.liquid_growth[k] }
  ice = Saturation { pressure: found.ice_pressure[k], growth: found.ice_growth[k] }
  identical(liquid, over_liquid.saturation(temperature))
    and identical(ice, over_ice.saturation(temperature))
}

spec fn are_saturations(found: Saturations, cells: Cells<capacity>, row: RowNumber) -> Bool {
  opaque
  every k in 0..lanes { is_saturation(found, k, cells.temperature[row * lanes + k]) }
}

spec fn drive_in(cell: Cell) -> Drive {
  opaque
  drive_of(cell, over_liquid.saturation(cell.temperature), over_ice.saturation(cell.temperature))
}

spec fn drive_at(found: Drives, k: Int) -> Drive {
  require 0 <= k < lanes

  Drive {
    liquid_spare: found.liquid_spare[k],
    ice_spare: found.ice_spare[k],
    freezing: found.freezing[k],
  }
}

spec fn are_drives(found: Drives, cells: Cells<capacity>, row: RowNumber) -> Bool {
  opaque
  every k in 0..lanes {
    identical(drive_at(found, k), drive_in(cells.get(row * lanes + k)))
  }
}

spec fn wishes_in(cell: Cell, settings: StepSettings) -> Wishes {
  opaque
  wishes(cell, drive_in(cell), settings)
}

spec fn are_wishes(
  found: [Floats; rival_count],
  cells: Cells<capacity>,
  row: RowNumber,
  settings: StepSettings,
) -> Bool {
  opaque
  every k in 0..lanes {
    every rival: Rival {
      identical(found[Int(rival)][k], wishes_in(cells.get(row * lanes + k), settings).get(rival))
    }
  }
}

// The lanes and `step_cell` agree to the bit.
proof fn stages_make_a_step(cell: Cell, settings: StepSettings) {
  require cell.is_in_range()
  claim identical(
    settle(cell, wishes_in(cell, settings), settings),
    (after_step(cell, settings), account_of(cell, settings)),
  )

  unfold step_cell
  unfold after_step(cell, settings)
  unfold account_of(cell, settings)
  unfold wishes_in(cell, settings)
  unfold drive_in(cell)
}

// No cell from this place on has a mark.
spec fn are_unmarked(marks: [u64; mark_count], start: Int) -> Bool {
  require 0 <= start

  every mark: Mark {
    every j in start..round_size { not has_bit(marks[Int(mark)], j) }
  }
}

spec fn is_clean(faults: [u32; lanes]) -> Bool {
  every k in 0..lanes { faults[k] == 0 }
}

spec fn are_in_range(cells: Cells<capacity>, count: Int) -> Bool {
  require 0 <= count <= capacity

  every j in 0..count { cells.get(j).is_in_range() }
}

spec fn is_padding(cell: Cell) -> Bool { cell.is_in_range() and cell.water.total() == 0 }

// The units that a process moves in the first few cells.
spec fn moved_before(
  cells: Cells<capacity>,
  count: Int,
  settings: StepSettings,
  process: Process,
) -> Int {
  require 0 <= count <= capacity

  if count == 0 { return 0 }
  moved_before(cells, count - 1, settings, process)
    + account_of(cells.get(count - 1), settings).get(process)
}

proof fn padding_moves_nothing(
  cells: Cells<capacity>,
  count: Int,
  padded: Int,
  settings: StepSettings,
) {
  require 0 <= count <= padded <= capacity
  require every j in count..padded { is_padding(cells.get(j)) }
  claim every process: Process {
    moved_before(cells, padded, settings, process)
      == moved_in(cells.first(count), settings, process)
  }

  decreases padded

  if padded > count {
    padding_moves_nothing(cells, count, padded - 1, settings)
  } else {
    if count > 0 { padding_moves_nothing(cells, count - 1, count - 1, settings) }
  }
}

proof fn pick_is_added(picks: [Pick], sources: [Int], pick: Pick) {
  require are_picks_of(picks, sources),
    pick.place == sources.size,
    pick.at % lanes == 0,
    pick.mask != 0
  claim picks.size <= sources.size
  claim are_picks_of(picks + [pick], sources + picked_cells(pick.at, pick.mask))
}

// The cells of the last pick that don't fit are the last of the sources.
proof fn last_pick_is_cut(picks: [Pick], sources: [Int], waiting: u16) {
  spec last = picks[picks.size - 1]

  require are_picks_of(picks, sources), picks.size > 0, sources.size >= round_size
  require every k in 0..lanes {
    has_lane(waiting, k)
      == (has_lane(last.mask, k) and last.place + rank_in(last.mask, k) >= round_size)
  }

  claim are_picks_of(
    picks.with_item_at(picks.size - 1, Pick { ..last, mask: last.mask ^ waiting }),
    sources[..round_size],
  )
  claim sources[round_size..] == picked_cells(last.at, waiting)

  prove sources[last.place..] == picked_cells(last.at, last.mask)
  mask_is_cut(last.at, last.mask, waiting, round_size - last.place)
}

proof fn mask_is_cut(at: Int, mask: u16, waiting: u16, room: Int) {
  require 0 <= room <= mask.count_ones()
  require every k in 0..lanes {
    has_lane(waiting, k) == (has_lane(mask, k) and rank_in(mask, k) >= room)
  }

  claim picked_cells(at, mask ^ waiting) == picked_cells(at, mask)[..room]
  claim picked_cells(at, waiting) == picked_cells(at, mask)[room..]

  same_cells(picked_cells(at, mask ^ waiting), picked_cells(at, mask)[..room])
  same_cells(picked_cells(at, waiting), picked_cells(at, mask)[room..])
}
