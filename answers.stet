// The answers that a step has to give, in terms of `step_cell`. Only claims use these.

import ./cell { Cell }
import ./icing { is_icing_likely }
import ./physics { is_clear, is_sound, step_cell, waits_for_onset }
import ./settings { StepSettings }
import ./water { Account, Process, Water }

pub spec fn is_supercooled(air: Cell, threshold: Int) -> Bool {
  air.temperature <= 273.15 and Int(air.water.droplets) + air.water.rain > threshold
}

pub spec fn is_freezing_rain(air: Cell, moderate_rain: Int) -> Bool {
  air.temperature <= 273.15 and air.water.rain > moderate_rain
}

// The cell got just what `step_cell` gives it, unless it was skipped as clear air.
pub spec fn is_stepped_alone(
  before: Cell,
  account: Account,
  after: Cell,
  settings: StepSettings,
) -> Bool {
  opaque
  before.is_in_range()
    and identical(
      (after, account),
      if is_clear(before) { (before, Account.by(_ => 0)) } else { step_cell(before, settings) },
    )
}

// What `step_cell` leaves of a cell, and its account. A cell that's out of range is never stepped.
pub spec fn after_step(cell: Cell, settings: StepSettings) -> Cell {
  opaque

  claim identical(result.pressure, cell.pressure)

  if cell.is_in_range() { step_cell(cell, settings).0 } else { cell }
}

pub spec fn account_of(cell: Cell, settings: StepSettings) -> Account {
  opaque

  claim every process: Process { result.get(process) <= cell.water.total() }

  if cell.is_in_range() { step_cell(cell, settings).1 } else { Account.by(_ => 0) }
}

// The units that a process moves in all of these cells.
pub spec fn moved_in(cells: [Cell], settings: StepSettings, process: Process) -> Int {
  cells.sum(cell => Int(account_of(cell, settings).get(process)))
}

// A grid's step only takes the cloudy cells, and leaves the others as they are.
pub spec fn is_cloudy(cell: Cell) -> Bool {
  opaque

  claim result or (cell.is_in_range() and cell.water == Water { vapor: cell.water.vapor })

  not is_clear(cell)
}

pub spec fn after_grid_step(cell: Cell, settings: StepSettings) -> Cell {
  if is_cloudy(cell) { after_step(cell, settings) } else { cell }
}

pub spec fn account_in_grid(cell: Cell, settings: StepSettings) -> Account {
  if is_cloudy(cell) { account_of(cell, settings) } else { Account.by(_ => 0) }
}

pub spec fn ends_icy(cell: Cell, settings: StepSettings) -> Bool {
  opaque

  claim if result { is_cloudy(cell) }

  is_icing_likely(after_grid_step(cell, settings), settings)
}

// The units that a process moves in a grid of these cells.
pub spec fn moved_in_grid(cells: [Cell], settings: StepSettings, process: Process) -> Int {
  cells.sum(cell => Int(account_in_grid(cell, settings).get(process)))
}

pub proof fn grid_step_is_sound(cell: Cell, settings: StepSettings) {
  spec after = after_grid_step(cell, settings)

  require cell.is_in_range()

  claim is_sound(cell, account_in_grid(cell, settings), after)
  claim waits_for_onset(
    cell,
    account_in_grid(cell, settings),
    after,
    settings.ice_onset,
    settings.seed_ice,
  )
  claim is_stepped_alone(cell, account_in_grid(cell, settings), after, settings)
  claim ends_icy(cell, settings)
    == (is_supercooled(after, settings.icing_threshold)
      or is_freezing_rain(after, settings.moderate_rain))

  unfold is_cloudy(cell)
}
