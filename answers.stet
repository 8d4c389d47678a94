// The answers that a grid's step has to give: what `step_cell` gives each cell, and how its icing
// is judged. Only claims use these. The rules for `step_cell` itself are in rules.stet.

import ./cell { Cell }
import ./icing { Grade, Mark, grade_of, has_mark }
import ./physics { is_clear, step_cell }
import ./rules { obeys_rules }
import ./settings { Settings, StepSettings }
import ./water { Account, Process, Water }

pub spec fn is_supercooled(air: Cell, threshold: Int) -> Bool {
  air.temperature <= 273.15 and Int(air.water.droplets) + air.water.rain > threshold
}

pub spec fn is_freezing_rain(air: Cell, moderate_rain: Int) -> Bool {
  air.temperature <= 273.15 and air.water.rain > moderate_rain
}

// Says whether README.md allows this grade for a cell where icing is likely.
pub spec fn is_graded(air: Cell, grade: Grade, settings: Settings) -> Bool {
  opaque
  liquid = F64(Int(air.water.droplets) + air.water.rain)
  content = liquid * F64(air.pressure) / (287.05 * F64(air.temperature))
  is_raining = is_freezing_rain(air, settings.moderate_rain)
  is_pouring = air.water.rain > settings.severe_rain

  // The content has no meaning at 0 K, and nothing else claims how cold a step may leave a cell.
  air.temperature < 1.0 or match grade {
    :no_icing => false
    :light => may_be_within(content, settings.moderate_liquid) and not is_raining and not is_pouring
    :moderate => (may_be_over(content, settings.moderate_liquid) or is_raining)
      and may_be_within(content, settings.severe_liquid)
      and not is_pouring
    :severe => may_be_over(content, settings.severe_liquid) or is_pouring
  }
}

spec fn may_be_over(content: F64, limit: u32) -> Bool { content > F64(limit) * 0.999_999 }

spec fn may_be_within(content: F64, limit: u32) -> Bool { content <= F64(limit) * 1.000_001 }

// The cell got just what `step_cell` gives it, unless it was skipped as clear air.
pub spec fn is_stepped_alone(
  before: Cell,
  account: Account,
  after: Cell,
  settings: StepSettings,
) -> Bool {
  opaque
  before.is_in_range()
    and identical(
      (after, account),
      if is_clear(before) { (before, Account.by(_ => 0)) } else { step_cell(before, settings) },
    )
}

// What `step_cell` leaves of a cell, and its account. A cell that's out of range is never stepped.
pub spec fn after_step(cell: Cell, settings: StepSettings) -> Cell {
  opaque

  claim identical(result.pressure, cell.pressure)

  if cell.is_in_range() { step_cell(cell, settings).0 } else { cell }
}

pub spec fn account_of(cell: Cell, settings: StepSettings) -> Account {
  opaque

  claim every process: Process { result.get(process) <= cell.water.total() }

  if cell.is_in_range() { step_cell(cell, settings).1 } else { Account.by(_ => 0) }
}

// The units that a process moves in all of these cells.
pub spec fn moved_in(cells: [Cell], settings: StepSettings, process: Process) -> Int {
  cells.sum(cell => Int(account_of(cell, settings).get(process)))
}

// A grid's step only takes the cloudy cells, and leaves the others as they are.
pub spec fn is_cloudy(cell: Cell) -> Bool {
  opaque

  claim result or (cell.is_in_range() and cell.water == Water { vapor: cell.water.vapor })

  not is_clear(cell)
}

pub spec fn after_grid_step(cell: Cell, settings: StepSettings) -> Cell {
  if is_cloudy(cell) { after_step(cell, settings) } else { cell }
}

pub spec fn account_in_grid(cell: Cell, settings: StepSettings) -> Account {
  if is_cloudy(cell) { account_of(cell, settings) } else { Account.by(_ => 0) }
}

pub spec fn ends_marked(cell: Cell, mark: Mark, settings: StepSettings) -> Bool {
  opaque

  claim if result { is_cloudy(cell) }

  has_mark(after_grid_step(cell, settings), mark, settings)
}

// The units that a process moves in a grid of these cells.
pub spec fn moved_in_grid(cells: [Cell], settings: StepSettings, process: Process) -> Int {
  cells.sum(cell => Int(account_in_grid(cell, settings).get(process)))
}

pub proof fn grid_step_is_sound(cell: Cell, settings: Settings, checked: StepSettings) {
  spec account = account_in_grid(cell, checked)
  spec after = after_grid_step(cell, checked)

  require cell.is_in_range(), checked.moves_as(settings, checked.time)

  claim obeys_rules(cell, account, after, settings)
  claim is_stepped_alone(cell, account, after, checked)
  claim every mark: Mark {
    ends_marked(cell, mark, checked) == has_mark(after, mark, checked)
  }

  unfold is_cloudy(cell)
}

pub proof fn grade_is_right(air: Cell, settings: Settings, checked: StepSettings) {
  spec grade = grade_of(air, checked)

  require 1.0 <= air.pressure <= 120_000.0, air.water.total() <= 1_000_000_000
  require checked.grades_as(settings)

  claim has_mark(air, :freezing_rain, checked) == is_freezing_rain(air, settings.moderate_rain)
  claim has_mark(air, :icing, checked)
    == (is_supercooled(air, settings.icing_threshold)
      or is_freezing_rain(air, settings.moderate_rain))
  claim grade == :no_icing or is_graded(air, grade, settings)
}
