// What the tests of several subjects share.

import cloudstep {
  Account, Cell, CellHistory, Grade, Grid, History, Process, Rates, Report, Settings, Water,
  freezing_point, step, step_in_place,
}
import random
import ./samples { any_cell }

pub fn air(kelvins: F32, pascals: F32, water: Water) -> Cell {
  Cell { temperature: kelvins, pressure: pascals, water }
}

// Returns that temperature in kelvins.
pub fn celsius(degrees: F32) -> F32 { freezing_point + degrees }

// These clouds are in air that's just saturated, so that nothing condenses or evaporates.
pub const warmer_than_onset = air(258.15, 80_000.0, Water { vapor: 1_493_151, droplets: 300_000 })
pub const colder_than_onset = air(252.15, 80_000.0, Water { vapor: 898_770, droplets: 300_000 })

pub fn with_ice_and_snow(cell: Cell, ice: u32, snow: u32) -> Cell {
  Cell { ..cell, water: Water { ..cell.water, ice, snow } }
}

pub fn any_grid(size: Size, seed: u64) -> Grid {
  var rng = random.new(seed)
  Grid.of(List.filled_by(size, _ => any_cell(edit rng)))
}

pub const no_rates = Settings { rates: Rates.by(_ => 0.0) }

pub fn with_rate(settings: Settings, process: Process, rate: F64) -> Settings {
  rates = Rates.by(other => if other == process { rate } else { settings.rates.get(other) })
  Settings { ..settings, rates }
}

// Returns settings with which no other process runs.
pub fn only(process: Process, rate: F64) -> Settings { with_rate(no_rates, process, rate) }

pub const nothing = Account.by(_ => 0)

pub fn is_about(units: u32, expected: u32, percent: F64) -> Bool {
  F64(units).is_near(F64(expected), percent / 100.0 * F64(expected))
}

// What a caller learns about one cell from a step.
pub data Stepped {
  after: Cell,
  account: Account,
  is_listed: Bool,
  grade: Grade,
  has_freezing_rain: Bool,
}

pub fn step_one(before: Cell, time: Duration, settings: Settings = Settings {}) -> Stepped {
  outcome = step(Grid.of([before]), time, settings)
  first_cell(outcome.grid, outcome.report)
}

fn first_cell(grid: Grid, report: Report) -> Stepped {
  Stepped {
    after: grid.cell(0),
    account: report.account(0),
    is_listed: report.icing_cells() == [0],
    grade: report.grade(0),
    has_freezing_rain: report.has_freezing_rain(0),
  }
}

// What a caller learns about one cell from a time loop.
pub data Forecast { steps: List<Stepped>, history: CellHistory }

// Takes steps of `time` until `length` has passed.
pub fn forecast(
  before: Cell,
  length: Duration,
  time: Duration,
  settings: Settings = Settings {},
) -> Forecast {
  var grid = Grid.of([before]), report = Report(), history = History(1), steps = List<Stepped>()
  while history.time() < length {
    step_in_place(edit grid, edit report, time, settings)
    history.add(report)
    steps.push(first_cell(grid, report))
  }

  Forecast { steps, history: history.cell(0) }
}

pub fn Forecast.last(self) -> Stepped { @steps[@steps.size - 1] }

// Returns the worst grade, and whether there was freezing rain.
pub fn Forecast.warning(self) -> (Grade, Bool) { (@history.worst, @history.had_freezing_rain) }

// Each cell's grade, and whether it has freezing rain.
pub fn grades(report: Report) -> List<(Grade, Bool)> {
  List.filled_by(report.size(), i => (report.grade(i), report.has_freezing_rain(i)))
}

// All that a caller can learn from a report.
pub fn answers(
  report: Report,
) -> (Duration, List<Account>, List<(Bool, Grade, Bool)>, List<List<Int>>, List<Int>) {
  (
    report.time(),
    List.filled_by(report.size(), i => report.account(i)),
    List.filled_by(
      report.size(),
      i => (report.is_icing(i), report.grade(i), report.has_freezing_rain(i)),
    ),
    [report.icing_cells()] + Grade.all.map(grade => report.cells_at_least(grade)),
    Process.all.map(process => report.total(process)),
  )
}
