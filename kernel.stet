// Steps a batch of cells on one core. It scans the rows, and steps those cells that aren't clear in
// rounds, with a cell in each lane of a vector.

part proofs/kernel

import masks
import ./answers {
  account_in_grid, after_grid_step, after_step, ends_marked, is_cloudy, moved_in, moved_in_grid,
}
import ./cell { Cell, min_pressure, min_temperature }
import ./cell_set { CellSet }
import ./cells { Cells, View }
import ./grid { Grid }
import ./icing { Mark, mark_count }
import ./physics { is_clear, step_cell }
import ./round { Pick, Round, Turn, round_size, start_of }
import ./rows { has_lane, is_picked, is_rising, lanes, picked_cells, rank_in, same_cells, unpack }
import ./settings { StepSettings }
import ./snapshot { Snapshot, group_size }
import ./tally { Tally, cells_between_checks, max_checks }
import ./water { Account, ByProcess, Process }

// How many cells ahead the grid is fetched, while it's being scanned and at most.
const near_lead = 128
const far_lead = 512

// A round's cells are kept as one group, so a cell's position in `stepped` is its place in
// `before`.
claim round_size == group_size

// What happened to a batch's cells in a step.
pub type Batch {
  // For each mark, the cells that ended the step with it.
  pub readonly marked: [CellSet; mark_count] = [CellSet(); mark_count],
  pub readonly totals: ByProcess<Int> = ByProcess<Int>.by(_ => 0),
  // Whether the step stopped at a cell that's out of range. It then has to be undone.
  pub readonly is_refused: Bool = false,
  // The cells that weren't clear.
  stepped: CellSet = CellSet(),
  // Those cells as they were before the step. That's far smaller than their accounts, which can be
  // worked out from it again.
  before: Snapshot = Snapshot(),
}

pub fn Batch.new() -> Batch { Batch {} }

// What `step_batch` promises, if it was given `original` and left `now`.
pub spec fn Batch.explains(self, original: [Cell], now: [Cell], settings: StepSettings) -> Bool {
  opaque
  now.size == original.size
    and @can_undo(original, now)
    and if @is_refused {
      any cell in original { not cell.is_in_range() }
    } else {
      @records(original, settings)
        and every i, cell in original { identical(now[i], after_grid_step(cell, settings)) }
    }
}

// Says whether it has all that happened when these cells were stepped.
pub spec fn Batch.records(self, cells: [Cell], settings: StepSettings) -> Bool {
  opaque
  (every cell in cells { cell.is_in_range() })
    and @stepped.limit() >= cells.size
    and @stepped.members() == cloudy_cells(cells, cells.size)
    and keeps(@before, cells, @stepped.members())
    and (every mark: Mark { has_just_marked(@marked[Int(mark)], mark, cells, settings) })
    and every process: Process {
      @totals.get(process) == moved_in_grid(cells, settings, process)
    }
}

// Says whether a set has the cells that end the step with this mark, and no other.
pub spec fn has_just_marked(
  set: CellSet,
  mark: Mark,
  cells: [Cell],
  settings: StepSettings,
) -> Bool {
  opaque
  set.limit() >= cells.size
    and (every i in set.members() { i < cells.size })
    and every i, cell in cells { set.members().has(i) == ends_marked(cell, mark, settings) }
}

// Says whether it kept every cell that differs between `original` and `now`.
pub spec fn Batch.can_undo(self, original: [Cell], now: [Cell]) -> Bool {
  opaque
  changed = @stepped.members()[..min(@stepped.size, @before.cells.size)]
  now.size == original.size and keeps(@before, original, changed) and every i, cell in now {
    identical(cell.pressure, original[i].pressure)
      and (changed.has(i) or identical(cell, original[i]))
  }
}

fn Batch.reset(edit self, cells: Size) {
  claim not @is_refused, @stepped.members() == [], @before.cells.size == 0
  claim @stepped.limit() >= cells
  claim every set in @marked { set.members() == [] and set.limit() >= cells }

  @is_refused = false
  for edit set in @marked { set.reset(cells) }
  @stepped.reset(cells)
  @before.reset(cells)
}

// Frees most of a spare batch's memory, for whichever batches need it next.
internal fn Batch.free_pages(edit self) { @before.reset(0) }

// `original` is the batch's cells before the step. Only the proof reads it, here and below.
internal fn Batch.account(
  self,
  cell: Size,
  settings: StepSettings,
  original: ProofOnly<List<Cell>>,
) -> Account {
  proved require @records(original, settings), cell < original.size
  claim never panics
  claim result == account_in_grid(original[cell], settings)

  i = @stepped.position(cell) else return Account.by(_ => 0)
  prove i < @before.size(), identical(@before.cells[i], original[cell])
  before = @before.cell(i)
  step_cell(before, settings).1
}

// Puts back the cells that the step changed. The batch starts at the grid's cell `first`.
internal fn Batch.undo(self, edit grid: Grid, first: Size, original: ProofOnly<List<Cell>>) {
  spec end = first + original.size
  proved require grid.is_even(), end <= grid.size(), @can_undo(original, grid.cells()[first..end])
  claim never panics
  claim grid.is_even(), grid.size() == (old grid).size()
  claim every i, cell in grid.cells() {
    identical(cell, if first <= i < end { original[i - first] } else { (old grid).cells()[i] })
  }

  var cells = List.filled(@stepped.size, 0)
  @stepped.write_to(edit cells, first)

  spec changed = @stepped.members()[..min(@stepped.size, @before.cells.size)]
  prove keeps(@before, original, changed)

  // If the batch was refused, its last cells were gathered but never changed.
  for i, cell in cells.first_items(@before.size()) {
    invariant every c in 0..grid.size() {
      identical(
        grid.cells()[c],
        if first <= c < end and changed[..i].has(c - first) {
          original[c - first]
        } else {
          (old grid).cells()[c]
        },
      )
    }

    grid.update(cell, @before.cell(i))
  }
}

// Steps a stretch of a grid, and returns what happened in the memory of `spare`. Neighbors in a
// list of batches share a cache line, so writing to one there would hold up another core.
internal simd fn step_batch(
  edit temperature: [F32],
  pressure: [F32],
  edit vapor: [u32],
  edit droplets: [u32],
  edit ice: [u32],
  edit rain: [u32],
  edit snow: [u32],
  take spare: Batch,
  settings: StepSettings,
) -> Batch {
  require pressure.size == temperature.size, vapor.size == temperature.size
  require droplets.size == temperature.size, ice.size == temperature.size
  require rain.size == temperature.size, snow.size == temperature.size
  spec original = old View { temperature, pressure, vapor, droplets, ice, rain, snow }.cells()
  proved require temperature.size < max_checks
  claim never panics
  claim result.explains(
    original,
    View { temperature, pressure, vapor, droplets, ice, rain, snow }.cells(),
    settings,
  )

  var batch = spare
  batch.reset(temperature.size)

  var round = Round(), tally = Tally(), at: Size = 0, fetched = 0
  spec var done: List<Int> = []  // The cells that have been put back.
  loop {
    spec now = View { temperature, pressure, vapor, droplets, ice, rain, snow }.cells()

    invariant not batch.is_refused, batch.stepped.limit() >= original.size
    invariant at % lanes == 0, at < original.size + lanes
    invariant is_scanned(original, at, done, round, batch.stepped)
    invariant are_stepped(original, now, done, settings)
    invariant keeps(batch.before, original, done)
    invariant batch.before.cells.size == done.size or (at >= original.size and round.is_empty())

    // Each set has just the right ones of the cells that are done.
    invariant every mark: Mark {
      are_flagged(batch.marked[Int(mark)], mark, original, done, settings)
    }

    invariant every k in 0..lanes { tally.room(k) >= cells_between_checks },
      tally.checks <= done.size
    invariant every process: Process {
      tally.moved(process) == moved_in(cells_at(original, done), settings, process)
    }

    decreases original.size - done.size

    view = View { temperature, pressure, vapor, droplets, ice, rain, snow }
    spec earlier = view.cells()
    at = fill(edit round, edit batch.stepped, view, at, proof_only(original), proof_only(done))
    if round.is_empty() { break }

    spec taken = round.sources[..round.count()]
    prove identical(round.before.first(round.count()), cells_at(original, taken))

    // Clear air waits for memory and cloud for arithmetic, so the next rows are fetched meanwhile.
    fetched = max(fetched, at + near_lead)
    is_in_range = round.step(edit tally, settings, (turn: Turn) => {
      fetched = min(fetched, at + far_lead - lanes) + lanes
      view.prefetch(fetched)
      batch.before.prefetch(turn)
    })

    if not is_in_range {
      batch.is_refused = true
      prove batch.stepped.members()[..done.size] == done
      prove batch.can_undo(original, earlier)
      prove any cell in original { not cell.is_in_range() }
      prove batch.explains(original, earlier, settings)
      return batch
    }

    batch.before.add(round.before)
    put_back(
      edit temperature,
      pressure,
      edit vapor,
      edit droplets,
      edit ice,
      edit rain,
      edit snow,
      round,
    )
    spec later = View { temperature, pressure, vapor, droplets, ice, rain, snow }.cells()
    prove every i in taken {
      identical(later[i], after_step(original[i], settings)) and original[i].is_in_range()
    }

    proof more_are_stepped(original, earlier, later, done, taken, settings)
    proof marks_are_right(round, original, settings)
    note_marks(
      edit batch.marked,
      round,
      proof_only(original),
      proof_only(done),
      proof_only(settings),
    )
    prove identical(
      cells_at(original, done + taken),
      cells_at(original, done) + cells_at(original, taken),
    )
    prove keeps(batch.before, original, done + taken)
    prove done + taken + round.sources[round.count()..] == done + round.sources
    spec done = done + taken
    round.advance()
  }

  batch.totals = tally.totals()
  prove done == cloudy_cells(original, original.size)
  proof clear_air_adds_nothing(original, original.size, settings)
  spec last = View { temperature, pressure, vapor, droplets, ice, rain, snow }.cells()
  prove every mark: Mark {
    has_just_marked(batch.marked[Int(mark)], mark, original, settings)
  } by {
    all_are_flagged(batch.marked[Int(mark)], mark, original, settings)
  }

  prove batch.records(original, settings)
  prove batch.can_undo(original, last)
  prove batch.explains(original, last, settings)
  batch
}

// Writes a round's new cells where they came from.
inline fn put_back(
  edit temperature: [F32],
  pressure: [F32],
  edit vapor: [u32],
  edit droplets: [u32],
  edit ice: [u32],
  edit rain: [u32],
  edit snow: [u32],
  round: Round,
) {
  spec was = old View { temperature, pressure, vapor, droplets, ice, rain, snow }
  spec taken = round.sources[..round.count()]
  proved require View { temperature, pressure, vapor, droplets, ice, rain, snow }.is_even(),
    round.is_closed()
  proved require is_rising(taken), every i in taken { 0 <= i < pressure.size }
  claim is_put_back(
    was.cells(),
    View { temperature, pressure, vapor, droplets, ice, rain, snow }.cells(),
    round,
    taken,
  )

  for p, pick in round.all_picks() {
    spec now = View { temperature, pressure, vapor, droplets, ice, rain, snow }.cells()
    spec count = start_of(round.all_picks(), p, taken)

    invariant 0 <= count <= taken.size
    invariant is_put_back(was.cells(), now, round, taken[..count])

    spec earlier = View { temperature, pressure, vapor, droplets, ice, rain, snow }.cells()
    spec end = start_of(round.all_picks(), p + 1, taken)
    prove pick.at % lanes == 0,
      pick.place < end <= taken.size,
      taken[pick.place..end] == picked_cells(pick.at, pick.mask)
    prove pick.at <= taken[pick.place] < pick.at + lanes
    unpack(edit temperature, pick.at, pick.mask, round.after.temperature[pick.place..])
    unpack(edit vapor, pick.at, pick.mask, round.after.vapor[pick.place..])
    unpack(edit droplets, pick.at, pick.mask, round.after.droplets[pick.place..])
    unpack(edit ice, pick.at, pick.mask, round.after.ice[pick.place..])
    unpack(edit rain, pick.at, pick.mask, round.after.rain[pick.place..])
    unpack(edit snow, pick.at, pick.mask, round.after.snow[pick.place..])
    proof pick_is_put_back(
      was.cells(),
      earlier,
      View { temperature, pressure, vapor, droplets, ice, rain, snow }.cells(),
      round,
      taken,
      pick,
    )
  }
}

// Adds each of a round's cells to the sets of its marks.
inline fn note_marks(
  edit marked: [CellSet; mark_count],
  round: Round,
  original: ProofOnly<List<Cell>>,
  done: ProofOnly<List<Int>>,
  settings: ProofOnly<StepSettings>,
) {
  spec taken = round.sources[..round.count()]
  proved require round.is_closed(), is_rising(done + taken)
  proved require every mark: Mark { are_marks_of(round, mark, original, settings) }
  proved require every mark: Mark {
    are_flagged(marked[Int(mark)], mark, original, done, settings)
  }

  claim every mark: Mark {
    are_flagged(marked[Int(mark)], mark, original, done + taken, settings)
  }

  for mark in Mark.all {
    note_mark(edit marked[Int(mark)], mark, round, original, done, settings)
  }
}

inline fn note_mark(
  edit set: CellSet,
  mark: Mark,
  round: Round,
  original: ProofOnly<List<Cell>>,
  done: ProofOnly<List<Int>>,
  settings: ProofOnly<StepSettings>,
) {
  spec taken = round.sources[..round.count()]
  proved require round.is_closed(), is_rising(done + taken)
  proved require are_marks_of(round, mark, original, settings)
  proved require are_flagged(set, mark, original, done, settings)
  claim are_flagged(set, mark, original, done + taken, settings)

  if not round.has_any(mark) { return }

  for p, pick in round.all_picks() {
    spec count = start_of(round.all_picks(), p, taken)

    invariant 0 <= count <= taken.size, set.limit() == (old set).limit()
    invariant is_noted((old set).members(), set.members(), round, mark, taken[..count])

    spec end = start_of(round.all_picks(), p + 1, taken)
    prove pick.at % lanes == 0,
      pick.place < end <= taken.size,
      taken[pick.place..end] == picked_cells(pick.at, pick.mask)
    prove pick.at <= taken[pick.place] < pick.at + lanes
    found = round.marked_in(pick, mark)
    proof pick_is_noted((old set).members(), set.members(), found, round, mark, taken, pick)
    set.add_row(pick.at, found)
  }

  proof more_are_flagged(old set, set, mark, original, done, taken, settings)
}

// Fills a round from the rows at `start` and after, and returns where the next row starts.
inline fn fill(
  edit round: Round,
  edit stepped: CellSet,
  view: View,
  start: Size,
  original: ProofOnly<List<Cell>>,
  done: ProofOnly<List<Int>>,
) -> Size {
  proved require view.is_even(), view.size() == original.size, stepped.limit() >= original.size
  proved require start % lanes == 0, start < original.size + lanes
  proved require every i in start..original.size { identical(view.cells()[i], original[i]) }
  proved require is_scanned(original, start, done, round, stepped)
  claim is_scanned(original, result, done, round, stepped), stepped.limit() == (old stepped).limit()
  claim result % lanes == 0, start <= result < original.size + lanes
  claim round.is_full() or result >= original.size
  claim if start >= original.size { identical(round, old round) }

  var at = start
  while at + lanes <= view.size() and not round.is_full() {
    invariant at % lanes == 0,
      start <= at < original.size + lanes,
      stepped.limit() == (old stepped).limit()
    invariant is_scanned(original, at, done, round, stepped)  // No cloud before `at` was missed.

    view.prefetch(at + near_lead)
    gather(edit round, edit stepped, at, view.row(at), original, done)
    at += lanes
  }

  if at < view.size() < at + lanes and not round.is_full() {
    proof padding_is_clear()  // So nothing past the batch's end is gathered.
    gather(edit round, edit stepped, at, view.short_row(at), original, done)
    at += lanes
  }

  at
}

inline fn gather(
  edit round: Round,
  edit stepped: CellSet,
  at: Size,
  row: Cells<lanes>,
  original: ProofOnly<List<Cell>>,
  done: ProofOnly<List<Int>>,
) {
  proved require at % lanes == 0, at < original.size <= stepped.limit(), not round.is_full()
  proved require every k in 0..lanes {
    if at + k < original.size {
      identical(row.get(k), original[at + k])
    } else {
      not is_cloudy(row.get(k))
    }
  }

  proved require is_scanned(original, at, done, round, stepped)
  claim is_scanned(original, at + lanes, done, round, stepped),
    stepped.limit() == (old stepped).limit()

  // With AVX2, the test is only vectorized in a loop of its own.
  var flags = [u32(0); lanes]
  for k in 0..lanes {
    invariant every j in 0..k { (flags[j] != 0) == is_cloudy(row.get(j)) }

    flags[k] = if is_clear(row.get(k)) { 0 } else { u32.max_value() }
  }

  mask = masks.bitmask_x16(k => flags[k] != 0)
  proof row_is_scanned(original, at, mask)
  if mask == 0 { return }

  stepped.add_row(at, mask)
  round.gather(at, row, mask)
}
