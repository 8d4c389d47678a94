// Steps a batch of cells, with a cell in each lane of a vector.

import masks
import ./cell { Cell, min_pressure, min_temperature }
import ./cell_set { CellSet }
import ./physics { is_icing_likely, step_cell }
import ./rows { lanes, load, store }
import ./settings { StepSettings }
import ./tally { Tally }
import ./water { Account, ByProcess, Process, Water }

// The accounts of a block of cells, with a row for each process, so that a row is stored at once.
type Block = [[u32; lanes]; 15]

// What happened to a batch's cells in a step.
pub type Batch {
  pub readonly icing: CellSet = CellSet(),
  pub readonly totals: ByProcess<Int> = ByProcess<Int>.by(_ => 0),
  blocks: List<Block> = [],
}

pub fn Batch.new() -> Batch { Batch {} }

pub fn Batch.account(self, cell: Size) -> Account {
  Account.by(process => @blocks[cell / lanes][Int(process)][cell % lanes])
}

pub simd fn step_batch(
  edit temperature: [F32],
  pressure: [F32],
  edit vapor: [u32],
  edit droplets: [u32],
  edit ice: [u32],
  edit rain: [u32],
  edit snow: [u32],
  edit batch: Batch,
  settings: StepSettings,
) {
  require pressure.size == temperature.size, vapor.size == temperature.size
  require droplets.size == temperature.size, ice.size == temperature.size
  require rain.size == temperature.size, snow.size == temperature.size

  batch.icing.reset(temperature.size)
  batch.blocks.truncate(temperature.size.ceil_div(lanes))
  batch.blocks.grow_to(temperature.size.ceil_div(lanes), [[0; lanes]; 15])

  var tally = Tally()
  for n, edit block in batch.blocks {
    at = n * lanes

    // The last block is padded with cells that hold no water, in which nothing happens.
    var cells = Cells {
      temperature: load(temperature, at, min_temperature),
      pressure: load(pressure, at, min_pressure),
      vapor: load(vapor, at, 0),
      droplets: load(droplets, at, 0),
      ice: load(ice, at, 0),
      rain: load(rain, at, 0),
      snow: load(snow, at, 0),
    }

    step_block(edit cells, edit block, edit tally, settings)
    tally.make_room()
    batch.icing.add_row(at, masks.bitmask_x16(k => is_icing_likely(cells.get(k), settings)))
    store(edit temperature, at, cells.temperature)
    store(edit vapor, at, cells.vapor)
    store(edit droplets, at, cells.droplets)
    store(edit ice, at, cells.ice)
    store(edit rain, at, cells.rain)
    store(edit snow, at, cells.snow)
  }

  batch.totals = tally.totals()
}

// The cells of one block, in vector registers.
data Cells {
  temperature: [F32; lanes],
  pressure: [F32; lanes],
  vapor: [u32; lanes],
  droplets: [u32; lanes],
  ice: [u32; lanes],
  rain: [u32; lanes],
  snow: [u32; lanes],
}

inline fn Cells.get(self, k: Int) -> Cell {
  require 0 <= k < lanes

  water = Water {
    vapor: @vapor[k],
    droplets: @droplets[k],
    ice: @ice[k],
    rain: @rain[k],
    snow: @snow[k],
  }

  Cell { temperature: @temperature[k], pressure: @pressure[k], water }
}

inline fn step_block(
  edit cells: Cells,
  edit block: Block,
  edit tally: Tally,
  settings: StepSettings,
) {
  for k in 0..lanes {
    (cell, account) = step_cell(cells.get(k), settings)
    tally.add(k, cell.water, account)
    cells.temperature[k] = cell.temperature
    cells.vapor[k] = cell.water.vapor
    cells.droplets[k] = cell.water.droplets
    cells.ice[k] = cell.water.ice
    cells.rain[k] = cell.water.rain
    cells.snow[k] = cell.water.snow
    for process in Process.all { block[Int(process)][k] = account.get(process) }
  }
}
