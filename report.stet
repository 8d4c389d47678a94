// Steps a grid with a batch of cells on each core, and keeps what happened in each batch.

part proofs/report

import parallel
import ./answers { account_in_grid, after_grid_step, ends_marked, moved_in_grid }
import ./cell { Cell }
import ./cell_set { CellSet, list_cells }
import ./cells { View }
import ./grid { Grid, GridError, same_cells_make_same_grid, valid_means_in_range }
import ./icing { Grade, Mark, grade_by, grade_of }
import ./kernel { Batch, step_batch }
import ./rows { is_rising }
import ./settings { StepSettings }
import ./water { Account, Process }

// A grid is cut into enough batches to keep every core busy, if they can have from 4,096 to
// 262,144 cells.
const enough_batches = 64
const min_batch_bits = 12
const max_batch_bits = 18

pub const min_batch_size = 1 << min_batch_bits

// What happened in a step. `Report()` makes an empty one.
pub type Report {
  cells: Size,
  settings: StepSettings,
  batches: List<Batch>,
  // Memory for the next step's batches. They can't go over these, since that step may be refused.
  spare: List<Batch>,
  // The grid's cells before the step.
  original: ProofOnly<List<Cell>>,
}
  claim @original.size == @cells, @batches.size == @cells.ceil_div(batch_size(@cells))
  claim are_recorded(@batches, @original, batch_size(@cells), @settings)

pub fn Report.new() -> Report {
  Report { cells: 0, settings: StepSettings(), batches: [], spare: [], original: proof_only([]) }
}

// Says whether two reports are the same in all that their methods read.
internal spec fn Report.is_same_as(self, other: Report) -> Bool {
  @cells == other.cells
    and identical(@settings, other.settings)
    and identical(@batches, other.batches)
    and identical(@original, other.original)
}

// Says whether this is the report of a step from these cells.
internal spec fn Report.is_of(self, cells: [Cell], settings: StepSettings) -> Bool {
  identical(@original, cells) and identical(@settings, settings)
}

// Returns the number of cells that were stepped.
pub fn Report.size(self) -> Size { @cells }

// Returns the length of the step.
pub fn Report.time(self) -> Duration {
  claim result >= 0s

  @settings.time
}

// Returns the units that each process moved in one cell.
pub fn Report.account(self, cell: Int) -> Account {
  require 0 <= cell < @size()
  claim never panics
  claim terminates
  claim result == account_in_grid(@original[cell], @settings)

  (n, place) = @locate(cell)
  @batches[n].account(place, @settings, proof_only(part_of(@original, n, batch_size(@cells))))
}

// Returns the units that a process moved, added up over the cells. That isn't a mass, unless each
// cell holds the same mass of air.
pub fn Report.total(self, process: Process) -> Int {
  claim result == range_list(0, @size()).sum(i => Int(@account(i).get(process)))

  proof totals_add_up(@batches, @original, batch_size(@cells), @settings, @batches.size, process)
  proof accounts_add_up(self, @cells, process)
  @batches.sum(batch => batch.totals.get(process))
}

// Says whether icing is likely in a cell, as it was left by the step.
pub fn Report.is_icing(self, cell: Int) -> Bool {
  require 0 <= cell < @size()
  claim never panics
  claim terminates
  claim result == ends_marked(@original[cell], :icing, @settings)

  @has_mark(cell, :icing)
}

// Returns how bad the icing is in a cell, as it was left by the step.
pub fn Report.grade(self, cell: Int) -> Grade {
  require 0 <= cell < @size()
  claim never panics
  claim terminates
  claim result == grade_of(after_grid_step(@original[cell], @settings), @settings)

  grade_by(mark => @has_mark(cell, mark))
}

pub fn Report.has_freezing_rain(self, cell: Int) -> Bool {
  require 0 <= cell < @size()
  claim never panics
  claim terminates
  claim result == ends_marked(@original[cell], :freezing_rain, @settings)
  claim if result { @is_icing(cell) }

  @has_mark(cell, :freezing_rain)
}

inline fn Report.has_mark(self, cell: Size, mark: Mark) -> Bool {
  proved require cell < @cells
  claim never panics
  claim result == ends_marked(@original[cell], mark, @settings)

  (n, place) = @locate(cell)
  @batches[n].marked[Int(mark)].has(place)
}

// Returns the cells where icing is likely, in order.
pub fn Report.icing_cells(self) -> List<Int> {
  claim never panics
  claim every j in 1..result.size { result[j - 1] < result[j] }
  claim every i in result { 0 <= i < @size() and @is_icing(i) }
  claim every i in 0..@size() {
    if @is_icing(i) { result.has(i) }
  }

  @marked_cells(:icing)
}

// Returns the cells of this grade or worse, in order.
pub fn Report.cells_at_least(self, grade: Grade) -> List<Int> {
  claim never panics
  claim every j in 1..result.size { result[j - 1] < result[j] }
  claim every i in result { 0 <= i < @size() and @grade(i).is_at_least(grade) }
  claim every i in 0..@size() {
    if @grade(i).is_at_least(grade) { result.has(i) }
  }

  match grade {
    :no_icing => parallel.filled_by(@cells, i => i)
    :light => @marked_cells(:icing)
    :moderate => @marked_cells(:moderate)
    :severe => @marked_cells(:severe)
  }
}

fn Report.marked_cells(self, mark: Mark) -> List<Int> {
  claim never panics
  claim is_rising(result)
  claim every i in result {
    0 <= i < @cells and ends_marked(@original[i], mark, @settings)
  }

  claim every i in 0..@cells {
    if ends_marked(@original[i], mark, @settings) { result.has(i) }
  }

  var sets = List<read CellSet>()
  for batch in @batches { sets.push(batch.marked[Int(mark)]) }
  list_cells(sets, batch_size(@cells), proof_only(@cells))
}

internal fn Report.batch_size(self) -> Size { batch_size(@cells) }

// Returns the cells of batch n where icing is likely, in order, by their places in the batch.
internal fn Report.icing_in_batch(self, n: Size) -> List<Int> {
  spec first = n * @batch_size()
  spec count = min(@batch_size(), @size() - first)
  proved require first < @size()
  claim never panics
  claim is_rising(result)
  claim every i in result { 0 <= i < count and @is_icing(first + i) }
  claim every i in 0..count {
    if @is_icing(first + i) { result.has(i) }
  }

  set = @batches[n].marked[Int(Mark.icing)]
  var cells = List.filled(set.size, 0)
  set.write_to(edit cells, 0)
  cells
}

// Returns a cell's batch, and its place there.
inline fn Report.locate(self, cell: Size) -> (Size, Size) {
  spec size = batch_size(@cells)
  proved require cell < @cells
  claim result.0 < @batches.size, result.1 < size, result.0 * size + result.1 == cell

  bits = batch_bits(@cells)
  (cell >> bits, cell & ((1 << bits) - 1))
}

fn batch_size(cells: Size) -> Size {
  claim min_batch_size <= result <= 1 << max_batch_bits

  1 << batch_bits(cells)
}

// A batch's size is a power of two, so that finding a cell takes no division.
inline fn batch_bits(cells: Size) -> Int {
  u64(cells / (2 * enough_batches)).bit_width().clamp(min_batch_bits, max_batch_bits)
}

// Cells are checked as they're stepped, since reading them all twice would take half as long again.
// If one is out of range, the step is undone.
pub fn step_grid(edit grid: Grid, edit report: Report, settings: StepSettings) fails GridError {
  claim never panics
  claim succeeds == (old grid).is_valid()
  claim if fails error { (old grid).is_to_blame(error) }
  claim if fails { identical(grid, old grid) and report.is_same_as(old report) }
  claim if succeeds {
    grid.is_even()
      and grid.size() == (old grid).size()
      and report.is_of((old grid).cells(), settings)
      and every i, cell in (old grid).cells() {
        identical(grid.cells()[i], after_grid_step(cell, settings))
      }
  }

  proof valid_means_in_range(grid)
  if not grid.is_even() { fail :uneven_lists }

  spec original = grid.cells()
  size = batch_size(grid.size())
  count = grid.size().ceil_div(size)
  var batches = report.spare.take()
  batches.truncate(count)
  batches.grow_to(count, Batch())

  // A batch that's stepped early may need the pages of one that's stepped late.
  for edit batch in batches { batch.free_pages() }
  step_batches(edit grid, edit batches, size, settings)

  spec now = grid.cells()
  if batches.any(batch => batch.is_refused) {
    for n, batch in batches {
      // The grid keeps its shape, and the batches before this one are as they were.
      invariant grid.is_even(), grid.size() == original.size
      invariant every i, cell in grid.cells() {
        identical(cell, if i < n * size { original[i] } else { now[i] })
      }

      prove identical(part_of(grid.cells(), n, size), part_of(now, n, size))
      prove batch.explains(part_of(original, n, size), part_of(now, n, size), settings)
      batch.undo(edit grid, n * size, proof_only(part_of(original, n, size)))
    }

    proof same_cells_make_same_grid(grid, old grid)
    grid.check()
    prove false  // The check has to fail, since it sees the cells as they were.
    panic("a batch was refused, though all of its cells are in range")
  }

  proof all_are_stepped(batches, original, now, size, settings)
  report.original = proof_only(original)
  report.spare = replace(edit report.batches, batches)
  report.cells = grid.size()
  report.settings = settings
}

fn step_batches(edit grid: Grid, edit batches: [Batch], size: Size, settings: StepSettings) {
  spec original = (old grid).cells()
  proved require grid.is_even(),
    0 < size <= 1 << max_batch_bits,
    batches.size == grid.size().ceil_div(size)
  claim never panics
  claim grid.is_even(), grid.size() == original.size
  claim are_explained(batches, original, grid.cells(), size, settings)

  edit temperature = grid.temperature[..]
  edit vapor = grid.vapor[..]
  edit droplets = grid.droplets[..]
  edit ice = grid.ice[..]
  edit rain = grid.rain[..]
  edit snow = grid.snow[..]
  pressure = grid.pressure[..]
  parallel.each_index(batches.size, n => {
    spec now = View { temperature, pressure, vapor, droplets, ice, rain, snow }.cells()

    invariant every m in 0..n {
      batches[m].explains(part_of(original, m, size), part_of(now, m, size), settings)
    }

    invariant every i in n * size..original.size { identical(now[i], original[i]) }

    spec earlier = View { temperature, pressure, vapor, droplets, ice, rain, snow }.cells()
    prove n * size < original.size
    prove identical(
      cells_of(View { temperature, pressure, vapor, droplets, ice, rain, snow }, n, size),
      part_of(original, n, size),
    )
    batches[n] = step_batch(
      edit temperature.chunk_up_to(n, size),
      pressure.chunk_up_to(n, size),
      edit vapor.chunk_up_to(n, size),
      edit droplets.chunk_up_to(n, size),
      edit ice.chunk_up_to(n, size),
      edit rain.chunk_up_to(n, size),
      edit snow.chunk_up_to(n, size),
      replace(edit batches[n], Batch()),
      settings,
    )

    spec later = View { temperature, pressure, vapor, droplets, ice, rain, snow }.cells()
    prove identical(
      cells_of(View { temperature, pressure, vapor, droplets, ice, rain, snow }, n, size),
      part_of(later, n, size),
    )
    prove every i in 0..original.size {
      n * size <= i < n * size + size or identical(later[i], earlier[i])
    }

    prove every m in 0..n {
      identical(part_of(later, m, size), part_of(earlier, m, size))
    }

    prove batches[n].explains(part_of(original, n, size), part_of(later, n, size), settings)
  })

  prove identical(
    grid.cells(),
    View { temperature, pressure, vapor, droplets, ice, rain, snow }.cells(),
  )
}
