// Steps a grid with a batch of cells on each core, and keeps what happened in each batch.

import parallel
import ./grid { Grid }
import ./kernel { Batch, step_batch }
import ./settings { StepSettings }
import ./water { Account, Process }

// A grid is cut into enough batches to keep every core busy, if they can be within these sizes.
const enough_batches = 64
pub const min_batch_size = 4096
const max_batch_size = 262_144

// What happened in a step. `Report()` makes an empty one.
pub type Report { cells: Size, settings: StepSettings, batches: List<Batch> }

pub fn Report.new() -> Report { Report { cells: 0, settings: StepSettings {}, batches: [] } }

// Returns the number of cells that were stepped.
pub fn Report.size(self) -> Size { @cells }

// Returns the units that each process moved in one cell.
pub fn Report.account(self, cell: Int) -> Account {
  require 0 <= cell < @size()

  size = batch_size(@cells)
  @batches[cell / size].account(cell % size, @settings)
}

// Returns the units that a process moved, added up over the cells. That isn't a mass, unless each
// cell holds the same mass of air.
pub fn Report.total(self, process: Process) -> Int {
  @batches.sum(batch => batch.totals.get(process))
}

// Says whether icing is likely in a cell, as it was left by the step.
pub fn Report.is_icing(self, cell: Int) -> Bool {
  require 0 <= cell < @size()

  size = batch_size(@cells)
  @batches[cell / size].icing.has(cell % size)
}

// Returns the cells where icing is likely, in order.
pub fn Report.icing_cells(self) -> List<Int> {
  var bounds: List<Int> = [0]
  for n, batch in @batches { bounds.push(bounds[n] + batch.icing.size) }

  var cells = List.filled(bounds[@batches.size], 0)
  parallel.parts(edit cells, bounds, (n, edit part) => {
    @batches[n].icing.write_to(edit part, n * batch_size(@cells))
  })

  cells
}

fn batch_size(cells: Size) -> Size {
  claim result >= min_batch_size

  (cells / enough_batches).round_up(min_batch_size).clamp(min_batch_size, max_batch_size)
}

pub fn step_grid(edit grid: Grid, edit report: Report, settings: StepSettings) {
  require grid.is_even()

  size = batch_size(grid.size())
  count = grid.size().ceil_div(size)
  var batches = report.batches.take()
  batches.truncate(count)
  batches.grow_to(count, Batch())

  edit temperature = grid.temperature[..]
  edit vapor = grid.vapor[..]
  edit droplets = grid.droplets[..]
  edit ice = grid.ice[..]
  edit rain = grid.rain[..]
  edit snow = grid.snow[..]
  pressure = grid.pressure[..]
  parallel.each_index(count, n => {
    step_batch(
      edit temperature.chunk_up_to(n, size),
      pressure.chunk_up_to(n, size),
      edit vapor.chunk_up_to(n, size),
      edit droplets.chunk_up_to(n, size),
      edit ice.chunk_up_to(n, size),
      edit rain.chunk_up_to(n, size),
      edit snow.chunk_up_to(n, size),
      edit batches[n],
      settings,
    )
  })

  report = Report { cells: grid.size(), settings, batches }
}
