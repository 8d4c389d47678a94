// How a grid's batches fit together.

part of report

// Batch n's cells.
spec fn part_of(cells: [Cell], n: Int, size: Int) -> [Cell] {
  require 0 <= n, 0 < size

  cells[min(n * size, cells.size)..min(n * size + size, cells.size)]
}

// The same, as `step_batch` is given them.
spec fn cells_of(grid: View, n: Int, size: Size) -> List<Cell> {
  require grid.is_even(), 0 <= n, 0 < size, n * size < grid.temperature.size

  View {
    temperature: grid.temperature.chunk_up_to(n, size),
    pressure: grid.pressure.chunk_up_to(n, size),
    vapor: grid.vapor.chunk_up_to(n, size),
    droplets: grid.droplets.chunk_up_to(n, size),
    ice: grid.ice.chunk_up_to(n, size),
    rain: grid.rain.chunk_up_to(n, size),
    snow: grid.snow.chunk_up_to(n, size),
  }.cells()
}

spec fn are_explained(
  batches: [Batch],
  original: [Cell],
  now: [Cell],
  size: Int,
  settings: StepSettings,
) -> Bool {
  size > 0
    and batches.size == original.size.ceil_div(size)
    and now.size == original.size
    and every n, batch in batches {
      batch.explains(part_of(original, n, size), part_of(now, n, size), settings)
    }
}

spec fn are_recorded(
  batches: [Batch],
  original: [Cell],
  size: Int,
  settings: StepSettings,
) -> Bool {
  size > 0 and every n, batch in batches { batch.records(part_of(original, n, size), settings) }
}

proof fn all_are_stepped(
  batches: [Batch],
  original: [Cell],
  now: [Cell],
  size: Int,
  settings: StepSettings,
) {
  require are_explained(batches, original, now, size, settings),
    every batch in batches { not batch.is_refused }
  claim are_recorded(batches, original, size, settings)
  claim every i, cell in original {
    cell.is_in_range() and identical(now[i], after_grid_step(cell, settings))
  } by {
    n = i / size
    prove batches[n].explains(part_of(original, n, size), part_of(now, n, size), settings)
  }
}

proof fn totals_add_up(
  batches: [Batch],
  original: [Cell],
  size: Int,
  settings: StepSettings,
  count: Int,
  process: Process,
) {
  require are_recorded(batches, original, size, settings), 0 <= count <= batches.size
  claim batches[..count].sum(batch => batch.totals.get(process))
    == moved_in_grid(original[..min(count * size, original.size)], settings, process)

  if count > 0 {
    totals_add_up(batches, original, size, settings, count - 1, process)
    prove batches[count - 1].totals.get(process)
      == moved_in_grid(part_of(original, count - 1, size), settings, process)
  }
}

proof fn accounts_add_up(report: Report, count: Int, process: Process) {
  require 0 <= count <= report.cells
  claim range_list(0, count).sum(i => Int(report.account(i).get(process)))
    == moved_in_grid(report.original[..count], report.settings, process)

  if count > 0 {
    accounts_add_up(report, count - 1, process)
    prove report.account(count - 1) == account_in_grid(report.original[count - 1], report.settings)
  }
}
