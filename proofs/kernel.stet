// How far a batch's step has got. `original` is its cells before the step, and `done` lists those
// that have been stepped and put back.

part of kernel

// The cloudy cells among the first few.
spec fn cloudy_cells(cells: [Cell], end: Int) -> List<Int> {
  opaque

  require 0 <= end <= cells.size
  claim every i in result { 0 <= i < end and is_cloudy(cells[i]) }
  claim every i in 0..end {
    if is_cloudy(cells[i]) { result.has(i) }
  }

  claim is_rising(result), result.size <= end

  if end == 0 { return [] }
  cloudy_cells(cells, end - 1) + if is_cloudy(cells[end - 1]) { [end - 1] } else { [] }
}

spec fn cells_at(cells: [Cell], places: [Int]) -> List<Cell> {
  require every i in places { 0 <= i < cells.size }

  places.map(i => cells[i])
}

// Each cloudy cell before `at` is either done, or in the round as it was in the grid.
spec fn is_scanned(original: [Cell], at: Int, done: [Int], round: Round, stepped: CellSet) -> Bool {
  at >= 0
    and stepped.members() == cloudy_cells(original, min(at, original.size))
    and stepped.members() == done + round.sources
    and round.is_open()
    and round.is_taken_from(original)
}

// The cells that are done have been stepped, and no other has changed.
spec fn are_stepped(original: [Cell], now: [Cell], done: [Int], settings: StepSettings) -> Bool {
  opaque
  now.size == original.size and every i, cell in original {
    if done.has(i) {
      cell.is_in_range() and identical(now[i], after_step(cell, settings))
    } else {
      identical(now[i], cell)
    }
  }
}

// The snapshot starts with these cells.
spec fn keeps(snapshot: Snapshot, original: [Cell], places: [Int]) -> Bool {
  opaque
  places.size <= snapshot.cells.size and every j, i in places {
    0 <= i < original.size and identical(snapshot.cells[j], original[i])
  }
}

// The set has just those of the cells that are done which have this mark.
spec fn are_flagged(
  set: CellSet,
  mark: Mark,
  original: [Cell],
  done: [Int],
  settings: StepSettings,
) -> Bool {
  opaque
  set.limit() >= original.size and (every i in set.members() { done.has(i) }) and every i in done {
    0 <= i < original.size and set.members().has(i) == ends_marked(original[i], mark, settings)
  }
}

// The round gave this mark to just the right ones of its cells.
spec fn are_marks_of(round: Round, mark: Mark, original: [Cell], settings: StepSettings) -> Bool {
  opaque
  round.count() <= round.sources.size and every j, i in round.sources[..round.count()] {
    0 <= i < original.size and round.is_marked(j, mark) == ends_marked(original[i], mark, settings)
  }
}

// The round's first cells are at `taken` in the grid, and no other cell has changed.
spec fn is_put_back(was: [Cell], now: [Cell], round: Round, taken: [Int]) -> Bool {
  opaque
  now.size == was.size
    and taken.size <= round_size
    and (every j, i in taken {
      0 <= i < was.size
        and identical(now[i], Cell { ..round.after.get(j), pressure: was[i].pressure })
    })
    and every i in 0..was.size { taken.has(i) or identical(now[i], was[i]) }
}

// The same for one of their marks.
spec fn is_noted(was: [Int], now: [Int], round: Round, mark: Mark, taken: [Int]) -> Bool {
  opaque
  (every j, i in taken { now.has(i) == round.is_marked(j, mark) })
    and (every i in was { now.has(i) })
    and every i in now { was.has(i) or taken.has(i) }
}

proof fn padding_is_clear() {
  claim not is_cloudy(Cell { temperature: min_temperature, pressure: min_pressure })
}

proof fn row_is_scanned(cells: [Cell], at: Int, mask: u16) {
  require 0 <= at < cells.size
  require every k in 0..lanes {
    has_lane(mask, k) == (at + k < cells.size and is_cloudy(cells[at + k]))
  }

  claim cloudy_cells(cells, min(at + lanes, cells.size))
    == cloudy_cells(cells, at) + picked_cells(at, mask)

  prove every i in at..min(at + lanes, cells.size) {
    if is_cloudy(cells[i]) { picked_cells(at, mask).has(i) }
  }

  same_cells(
    cloudy_cells(cells, min(at + lanes, cells.size)),
    cloudy_cells(cells, at) + picked_cells(at, mask),
  )
}

spec fn is_pick_of(pick: Pick, taken: [Int]) -> Bool {
  end = pick.place + pick.mask.count_ones()
  is_rising(taken)
    and pick.place < end <= taken.size <= round_size
    and taken[pick.place..end] == picked_cells(pick.at, pick.mask)
}

proof fn pick_is_put_back(
  was: [Cell],
  earlier: [Cell],
  now: [Cell],
  round: Round,
  taken: [Int],
  pick: Pick,
) {
  spec end = pick.place + pick.mask.count_ones()

  require is_pick_of(pick, taken), every i in taken { 0 <= i < was.size }
  require is_put_back(was, earlier, round, taken[..pick.place]), now.size == earlier.size
  require every i in 0..now.size {
    if is_picked(pick.at, pick.mask, i) {
      identical(now[i], Cell {
        ..round.after.get(pick.place + rank_in(pick.mask, i - pick.at)),
        pressure: earlier[i].pressure,
      })
    } else {
      identical(now[i], earlier[i])
    }
  }

  claim is_put_back(was, now, round, taken[..end])

  picks_its_own(pick, taken)
}

proof fn picks_its_own(pick: Pick, taken: [Int]) {
  spec end = pick.place + pick.mask.count_ones()

  require is_pick_of(pick, taken)

  claim every j in pick.place..end {
    is_picked(pick.at, pick.mask, taken[j])
      and pick.place + rank_in(pick.mask, taken[j] - pick.at) == j
  }

  claim every j in 0..pick.place { not is_picked(pick.at, pick.mask, taken[j]) }
  claim every k in 0..lanes {
    if has_lane(pick.mask, k) {
      pick.place + rank_in(pick.mask, k) < end
        and taken[pick.place + rank_in(pick.mask, k)] == pick.at + k
    }
  }
}

proof fn pick_is_noted(
  was: [Int],
  earlier: [Int],
  found: u16,
  round: Round,
  mark: Mark,
  taken: [Int],
  pick: Pick,
) {
  spec end = pick.place + pick.mask.count_ones()

  require is_pick_of(pick, taken),
    every member in was {
      every i in taken { member < i }
    }

  require is_noted(was, earlier, round, mark, taken[..pick.place])
  require every k in 0..lanes {
    has_lane(found, k)
      == (has_lane(pick.mask, k) and round.is_marked(pick.place + rank_in(pick.mask, k), mark))
  }

  claim every member in earlier {
    member < pick.at + lanes and every cell in picked_cells(pick.at, found) { member < cell }
  }

  claim is_noted(was, earlier + picked_cells(pick.at, found), round, mark, taken[..end])

  picks_its_own(pick, taken)
  prove every member in earlier { member < taken[pick.place] }
  prove every cell in picked_cells(pick.at, found) {
    cell >= taken[pick.place] and taken[..end].has(cell)
  }

  prove every j in pick.place..end {
    picked_cells(pick.at, found).has(taken[j]) == round.is_marked(j, mark)
  } by {
    prove has_lane(found, taken[j] - pick.at) == round.is_marked(j, mark)
  }
}

proof fn more_are_stepped(
  original: [Cell],
  earlier: [Cell],
  now: [Cell],
  done: [Int],
  taken: [Int],
  settings: StepSettings,
) {
  require are_stepped(original, earlier, done, settings), now.size == earlier.size
  require every i in taken {
    0 <= i < original.size
      and original[i].is_in_range()
      and identical(now[i], after_step(original[i], settings))
  }

  require every i in 0..now.size { taken.has(i) or identical(now[i], earlier[i]) }
  claim are_stepped(original, now, done + taken, settings)
}

proof fn more_are_flagged(
  was: CellSet,
  now: CellSet,
  mark: Mark,
  original: [Cell],
  done: [Int],
  taken: [Int],
  settings: StepSettings,
) {
  require are_flagged(was, mark, original, done, settings), now.limit() == was.limit()
  require every i in taken {
    0 <= i < original.size and now.members().has(i) == ends_marked(original[i], mark, settings)
  }

  require every i in was.members() { now.members().has(i) }
  require every i in now.members() { was.members().has(i) or taken.has(i) }
  claim are_flagged(now, mark, original, done + taken, settings)
}

proof fn clear_air_adds_nothing(cells: [Cell], end: Int, settings: StepSettings) {
  require 0 <= end <= cells.size
  claim every process: Process {
    moved_in_grid(cells[..end], settings, process)
      == moved_in(cells_at(cells, cloudy_cells(cells, end)), settings, process)
  }

  unfold cloudy_cells(cells, end)
  if end > 0 { clear_air_adds_nothing(cells, end - 1, settings) }
}

proof fn marks_are_right(round: Round, original: [Cell], settings: StepSettings) {
  require round.is_taken_from(original), round.has_answers(round.count(), settings)
  require every i in round.sources { is_cloudy(original[i]) }
  claim every mark: Mark { are_marks_of(round, mark, original, settings) }

  prove every j in 0..round.count() {
    identical(round.stepped(j), after_grid_step(original[round.sources[j]], settings))
  }
}

proof fn all_are_flagged(set: CellSet, mark: Mark, cells: [Cell], settings: StepSettings) {
  require are_flagged(set, mark, cells, cloudy_cells(cells, cells.size), settings)
  claim has_just_marked(set, mark, cells, settings)
}
