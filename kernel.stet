// Steps every cell of a grid, with a batch of cells on each core and a cell in each lane of a
// vector.

import masks
import parallel
import ./cell { Cell, min_pressure, min_temperature }
import ./grid { Grid, batch_size }
import ./physics { is_icing_likely, step_cell }
import ./rows { lanes, load, store }
import ./settings { StepSettings }
import ./tally { Tally }
import ./water { Account, ByProcess, Process, Water }

// The accounts of a block of cells, with a row for each process, so that a row is stored at once.
type Block = [[u32; lanes]; 15]

// What happened in a step. `Report()` makes an empty one.
pub type Report {
  cells: Size,
  blocks: List<Block>,
  // A bit for each of a block's cells.
  icing: List<u16>,
  // What each process moved in each batch.
  totals: List<ByProcess<Int>>,
} where blocks.size == cells.ceil_div(lanes) and icing.size == blocks.size

pub fn Report.new() -> Report { Report { cells: 0, blocks: [], icing: [], totals: [] } }

// Returns the number of cells that were stepped.
pub fn Report.size(self) -> Size { @cells }

// Returns the units that each process moved in one cell.
pub fn Report.account(self, cell: Int) -> Account {
  require 0 <= cell < @size()

  Account.by(process => @blocks[cell / lanes][Int(process)][cell % lanes])
}

// Returns the units that a process moved, added up over the cells. That isn't a mass, unless each
// cell holds the same mass of air.
pub fn Report.total(self, process: Process) -> Int { @totals.sum(batch => batch.get(process)) }

// Says whether icing is likely in a cell, as it was left by the step.
pub fn Report.is_icing(self, cell: Int) -> Bool {
  require 0 <= cell < @size()

  (@icing[cell / lanes] >> (cell % lanes)) & 1 == 1
}

// Returns the cells where icing is likely, in order.
pub fn Report.icing_cells(self) -> List<Int> {
  var found = List<Int>()
  for n, mask in @icing {
    var left = u64(mask)
    while left != 0 {
      found.push(n * lanes + masks.first_set_bit(left))
      left = masks.clear_first_set_bit(left)
    }
  }

  found
}

pub fn step_grid(edit grid: Grid, edit report: Report, settings: StepSettings) {
  require grid.is_even()

  count = grid.size().ceil_div(lanes)
  last = replace(edit report, Report())
  var blocks = resized(take last.blocks, count, [[0; lanes]; 15])
  var icing = resized(take last.icing, count, 0)

  edit temperature = grid.temperature[..]
  edit vapor = grid.vapor[..]
  edit droplets = grid.droplets[..]
  edit ice = grid.ice[..]
  edit rain = grid.rain[..]
  edit snow = grid.snow[..]
  pressure = grid.pressure[..]
  size = pressure.size
  var totals = List.filled(size.ceil_div(batch_size), ByProcess<Int>.by(_ => 0))
  parallel.each_index(totals.size, n => {
    totals[n] = step_blocks(
      edit temperature.chunk_up_to(n, batch_size),
      pressure.chunk_up_to(n, batch_size),
      edit vapor.chunk_up_to(n, batch_size),
      edit droplets.chunk_up_to(n, batch_size),
      edit ice.chunk_up_to(n, batch_size),
      edit rain.chunk_up_to(n, batch_size),
      edit snow.chunk_up_to(n, batch_size),
      edit blocks.chunk_up_to(n, batch_size / lanes),
      edit icing.chunk_up_to(n, batch_size / lanes),
      settings,
    )
  })

  report = Report { cells: grid.size(), blocks, icing, totals }
}

// Every item is about to be written over, so a list of the right size is used as it is.
fn resized<T: Plain>(take items: List<T>, size: Size, filler: T) -> List<T> {
  if items.size == size { items } else { List.filled(size, filler) }
}

simd fn step_blocks(
  edit temperature: [F32],
  pressure: [F32],
  edit vapor: [u32],
  edit droplets: [u32],
  edit ice: [u32],
  edit rain: [u32],
  edit snow: [u32],
  edit blocks: [Block],
  edit icing: [u16],
  settings: StepSettings,
) -> ByProcess<Int> {
  require pressure.size == temperature.size, vapor.size == temperature.size
  require droplets.size == temperature.size, ice.size == temperature.size
  require rain.size == temperature.size, snow.size == temperature.size
  require blocks.size == temperature.size.ceil_div(lanes), icing.size == blocks.size

  var tally = Tally()
  for n, edit block in blocks {
    at = n * lanes

    // The last block is padded with cells that hold no water, in which nothing happens.
    var cells = Cells {
      temperature: load(temperature, at, min_temperature),
      pressure: load(pressure, at, min_pressure),
      vapor: load(vapor, at, 0),
      droplets: load(droplets, at, 0),
      ice: load(ice, at, 0),
      rain: load(rain, at, 0),
      snow: load(snow, at, 0),
    }

    step_block(edit cells, edit block, edit tally, settings)
    tally.make_room()
    icing[n] = masks.bitmask_x16(k => is_icing_likely(cells.get(k), settings))
    store(edit temperature, at, cells.temperature)
    store(edit vapor, at, cells.vapor)
    store(edit droplets, at, cells.droplets)
    store(edit ice, at, cells.ice)
    store(edit rain, at, cells.rain)
    store(edit snow, at, cells.snow)
  }

  tally.totals()
}

// The cells of one block, in vector registers.
data Cells {
  temperature: [F32; lanes],
  pressure: [F32; lanes],
  vapor: [u32; lanes],
  droplets: [u32; lanes],
  ice: [u32; lanes],
  rain: [u32; lanes],
  snow: [u32; lanes],
}

inline fn Cells.get(self, k: Int) -> Cell {
  require 0 <= k < lanes

  water = Water {
    vapor: @vapor[k],
    droplets: @droplets[k],
    ice: @ice[k],
    rain: @rain[k],
    snow: @snow[k],
  }

  Cell { temperature: @temperature[k], pressure: @pressure[k], water }
}

inline fn step_block(
  edit cells: Cells,
  edit block: Block,
  edit tally: Tally,
  settings: StepSettings,
) {
  for k in 0..lanes {
    (cell, account) = step_cell(cells.get(k), settings)
    tally.add(k, cell.water, account)
    cells.temperature[k] = cell.temperature
    cells.vapor[k] = cell.water.vapor
    cells.droplets[k] = cell.water.droplets
    cells.ice[k] = cell.water.ice
    cells.rain[k] = cell.water.rain
    cells.snow[k] = cell.water.snow
    for process in Process.all { block[Int(process)][k] = account.get(process) }
  }
}
