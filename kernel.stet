// Steps a batch of cells on one core. It scans the rows, and steps those cells that aren't clear in
// rounds, with a cell in each lane of a vector.

import masks
import ./cell_set { CellSet }
import ./cells { Cells, View }
import ./grid { Grid }
import ./physics { is_clear, step_cell }
import ./round { Round, round_size }
import ./rows { lanes, unpack }
import ./settings { StepSettings }
import ./snapshot { Snapshot, group_size }
import ./tally { Tally }
import ./water { Account, ByProcess }

// How many cells ahead the grid is fetched, while it's being scanned and at most.
const near_lead = 128
const far_lead = 512

// A round's cells are kept as one group, so a cell's position in `stepped` is its place in
// `before`.
claim round_size == group_size

// What happened to a batch's cells in a step.
pub type Batch {
  pub readonly icing: CellSet = CellSet(),
  pub readonly totals: ByProcess<Int> = ByProcess<Int>.by(_ => 0),
  // Whether the step stopped at a cell that's out of range. It then has to be undone.
  pub readonly is_refused: Bool = false,
  // The cells that weren't clear.
  stepped: CellSet = CellSet(),
  // Those cells as they were before the step. That's far smaller than their accounts, which can be
  // worked out from it again.
  before: Snapshot = Snapshot(),
}

pub fn Batch.new() -> Batch { Batch {} }

fn Batch.reset(edit self, cells: Size) {
  @is_refused = false
  @icing.reset(cells)
  @stepped.reset(cells)
  @before.reset(cells)
}

pub fn Batch.account(self, cell: Size, settings: StepSettings) -> Account {
  i = @stepped.position(cell) else return Account.by(_ => 0)
  step_cell(@before.cell(i), settings).1
}

// Puts back the cells that the step changed. The batch starts at the grid's cell `first`.
pub fn Batch.undo(self, edit grid: Grid, first: Size) {
  var cells = List.filled(@stepped.size, 0)
  @stepped.write_to(edit cells, first)

  // If the batch was refused, its last cells were gathered but never changed.
  for i, cell in cells.first_items(@before.size()) { grid.update(cell, @before.cell(i)) }
}

// Steps a stretch of a grid, and returns what happened in the memory of `spare`. Neighbors in a
// list of batches share a cache line, so writing to one there would hold up another core.
pub simd fn step_batch(
  edit temperature: [F32],
  pressure: [F32],
  edit vapor: [u32],
  edit droplets: [u32],
  edit ice: [u32],
  edit rain: [u32],
  edit snow: [u32],
  take spare: Batch,
  settings: StepSettings,
) -> Batch {
  require pressure.size == temperature.size, vapor.size == temperature.size
  require droplets.size == temperature.size, ice.size == temperature.size
  require rain.size == temperature.size, snow.size == temperature.size

  var batch = spare
  batch.reset(temperature.size)

  var round = Round(), tally = Tally(), at: Size = 0, fetched = 0
  loop {
    view = View { temperature, pressure, vapor, droplets, ice, rain, snow }
    at = fill(edit round, edit batch.stepped, view, at)
    if round.is_empty() { break }

    // Clear air waits for memory and cloud for arithmetic, so the next rows are fetched meanwhile.
    fetched = max(fetched, at + near_lead)
    var part = 0
    is_in_range = round.step(edit tally, settings, () => {
      fetched = min(fetched + lanes, at + far_lead)
      view.prefetch(fetched)
      batch.before.prefetch(part)
      part += 1
    })

    if not is_in_range {
      batch.is_refused = true
      return batch
    }

    batch.before.add(round.before)
    for pick in round.all_picks() {
      unpack(edit temperature, pick.at, pick.mask, round.after.temperature[pick.place..])
      unpack(edit vapor, pick.at, pick.mask, round.after.vapor[pick.place..])
      unpack(edit droplets, pick.at, pick.mask, round.after.droplets[pick.place..])
      unpack(edit ice, pick.at, pick.mask, round.after.ice[pick.place..])
      unpack(edit rain, pick.at, pick.mask, round.after.rain[pick.place..])
      unpack(edit snow, pick.at, pick.mask, round.after.snow[pick.place..])
      batch.icing.add_row(pick.at, round.icing_in(pick))
    }

    round.advance()
  }

  batch.totals = tally.totals()
  batch
}

// Fills a round from the rows at `start` and after, and returns where the next row starts.
inline fn fill(edit round: Round, edit stepped: CellSet, view: View, start: Size) -> Size {
  var at = start
  while at + lanes <= view.size() and not round.is_full() {
    view.prefetch(at + near_lead)
    gather(edit round, edit stepped, at, view.row(at))
    at += lanes
  }

  if at < view.size() < at + lanes and not round.is_full() {
    gather(edit round, edit stepped, at, view.short_row(at))
    at += lanes
  }

  at
}

inline fn gather(edit round: Round, edit stepped: CellSet, at: Size, row: Cells<lanes>) {
  // With AVX2, the test is only vectorized in a loop of its own.
  var flags = [u32(0); lanes]
  for k in 0..lanes {
    flags[k] = if is_clear(row.get(k)) { 0 } else { u32.max_value() }
  }

  mask = masks.bitmask_x16(k => flags[k] != 0)
  if mask == 0 { return }

  stepped.add_row(at, mask)
  round.gather(at, row, mask)
}
