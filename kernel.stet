// Steps a batch of cells, with a cell in each lane of a vector.

import masks
import ./cell_set { CellSet }
import ./cells { Cells, View }
import ./physics { is_icing_likely, step_cell }
import ./rows { lanes, store }
import ./settings { StepSettings }
import ./tally { Tally }
import ./water { Account, ByProcess }

// What happened to a batch's cells in a step.
pub type Batch {
  pub readonly icing: CellSet = CellSet(),
  pub readonly totals: ByProcess<Int> = ByProcess<Int>.by(_ => 0),
  // The cells as they were before the step. That's half the size of their accounts, which can be
  // worked out from it again.
  before: List<Cells<lanes>> = [],
}

pub fn Batch.new() -> Batch { Batch {} }

pub fn Batch.account(self, cell: Size, settings: StepSettings) -> Account {
  step_cell(@before[cell / lanes].get(cell % lanes), settings).1
}

pub simd fn step_batch(
  edit temperature: [F32],
  pressure: [F32],
  edit vapor: [u32],
  edit droplets: [u32],
  edit ice: [u32],
  edit rain: [u32],
  edit snow: [u32],
  edit batch: Batch,
  settings: StepSettings,
) {
  require pressure.size == temperature.size, vapor.size == temperature.size
  require droplets.size == temperature.size, ice.size == temperature.size
  require rain.size == temperature.size, snow.size == temperature.size

  size = temperature.size
  batch.icing.reset(size)
  batch.before.clear()
  batch.before.reserve_exact(size.ceil_div(lanes))

  var tally = Tally()
  for at in 0..size by lanes {
    view = View { temperature, pressure, vapor, droplets, ice, rain, snow }
    var cells = if at + lanes <= size { view.row(at) } else { view.short_row(at) }
    batch.before.push(cells)
    for k in 0..lanes {
      (cell, account) = step_cell(cells.get(k), settings)
      cells.update(k, cell)
      tally.add(k, cell.water, account)
    }

    tally.make_room()
    batch.icing.add_row(at, masks.bitmask_x16(k => is_icing_likely(cells.get(k), settings)))
    store(edit temperature, at, cells.temperature)
    store(edit vapor, at, cells.vapor)
    store(edit droplets, at, cells.droplets)
    store(edit ice, at, cells.ice)
    store(edit rain, at, cells.rain)
    store(edit snow, at, cells.snow)
  }

  batch.totals = tally.totals()
}
