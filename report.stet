// Steps a grid with a batch of cells on each core, and keeps what happened in each batch.

import parallel
import ./grid { Grid, GridError }
import ./kernel { Batch, step_batch }
import ./settings { StepSettings }
import ./water { Account, Process }

// A grid is cut into enough batches to keep every core busy, if they can have from 4,096 to
// 262,144 cells.
const enough_batches = 64
const min_batch_bits = 12
const max_batch_bits = 18

pub const min_batch_size = 1 << min_batch_bits

// What happened in a step. `Report()` makes an empty one.
pub type Report {
  cells: Size,
  settings: StepSettings,
  batches: List<Batch>,
  // Memory for the next step's batches. They can't go over these, since that step may be refused.
  spare: List<Batch>,
}

pub fn Report.new() -> Report {
  Report { cells: 0, settings: StepSettings {}, batches: [], spare: [] }
}

// Says whether two reports are the same in all that their methods read.
internal spec fn Report.is_same_as(self, other: Report) -> Bool {
  @cells == other.cells
    and identical(@settings, other.settings)
    and identical(@batches, other.batches)
}

// Returns the number of cells that were stepped.
pub fn Report.size(self) -> Size { @cells }

// Returns the units that each process moved in one cell.
pub fn Report.account(self, cell: Int) -> Account {
  require 0 <= cell < @size()

  (n, place) = @locate(cell)
  @batches[n].account(place, @settings)
}

// Returns the units that a process moved, added up over the cells. That isn't a mass, unless each
// cell holds the same mass of air.
pub fn Report.total(self, process: Process) -> Int {
  @batches.sum(batch => batch.totals.get(process))
}

// Says whether icing is likely in a cell, as it was left by the step.
pub fn Report.is_icing(self, cell: Int) -> Bool {
  require 0 <= cell < @size()

  (n, place) = @locate(cell)
  @batches[n].icing.has(place)
}

// Returns the cells where icing is likely, in order.
pub fn Report.icing_cells(self) -> List<Int> {
  var bounds: List<Int> = [0]
  for n, batch in @batches { bounds.push(bounds[n] + batch.icing.size) }

  var cells = List.filled(bounds[@batches.size], 0)
  parallel.parts(edit cells, bounds, (n, edit part) => {
    @batches[n].icing.write_to(edit part, n * batch_size(@cells))
  })

  cells
}

// Returns a cell's batch, and its place there.
inline fn Report.locate(self, cell: Size) -> (Size, Size) {
  bits = batch_bits(@cells)
  (cell >> bits, cell & ((1 << bits) - 1))
}

fn batch_size(cells: Size) -> Size {
  claim result >= min_batch_size

  1 << batch_bits(cells)
}

// A batch's size is a power of two, so that finding a cell takes no division.
inline fn batch_bits(cells: Size) -> Int {
  u64(cells / (2 * enough_batches)).bit_width().clamp(min_batch_bits, max_batch_bits)
}

// Cells are checked as they're stepped, since reading them all twice would take half as long again.
// If one is out of range, the step is undone.
pub fn step_grid(edit grid: Grid, edit report: Report, settings: StepSettings) fails GridError {
  if not grid.is_even() { fail :uneven_lists }

  size = batch_size(grid.size())
  count = grid.size().ceil_div(size)
  var batches = report.spare.take()
  batches.truncate(count)
  batches.grow_to(count, Batch())
  step_batches(edit grid, edit batches, size, settings)

  if batches.any(batch => batch.is_refused) {
    for n, batch in batches { batch.undo(edit grid, n * size) }
    grid.check()
    panic("a batch was refused, though all of its cells are in range")
  }

  report.spare = replace(edit report.batches, batches)
  report.cells = grid.size()
  report.settings = settings
}

fn step_batches(edit grid: Grid, edit batches: [Batch], size: Size, settings: StepSettings) {
  edit temperature = grid.temperature[..]
  edit vapor = grid.vapor[..]
  edit droplets = grid.droplets[..]
  edit ice = grid.ice[..]
  edit rain = grid.rain[..]
  edit snow = grid.snow[..]
  pressure = grid.pressure[..]
  parallel.each_index(batches.size, n => {
    batches[n] = step_batch(
      edit temperature.chunk_up_to(n, size),
      pressure.chunk_up_to(n, size),
      edit vapor.chunk_up_to(n, size),
      edit droplets.chunk_up_to(n, size),
      edit ice.chunk_up_to(n, size),
      edit rain.chunk_up_to(n, size),
      edit snow.chunk_up_to(n, size),
      replace(edit batches[n], Batch()),
      settings,
    )
  })
}
