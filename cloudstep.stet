// Moves water among vapor, droplets, ice, rain and snow in every cell of a weather model, without
// creating or losing any.

pub module

import ./answers {
  grade_is_right, grid_step_is_sound, is_freezing_rain, is_graded, is_stepped_alone, is_supercooled,
}
import ./cell
import ./grid as grids
import ./history
import ./icing { grade_of }
import ./report as reports
import ./rules { obeys_rules }
import ./settings as adjustable
import ./water

pub type Form = water.Form
pub type Water = water.Water
pub type Process = water.Process
pub type Account = water.Account
pub type Cell = cell.Cell
pub type Fault = cell.Fault
pub type Grid = grids.Grid
pub type GridError = grids.GridError
pub type Rates = adjustable.Rates
pub type Settings = adjustable.Settings
pub type SettingError = adjustable.SettingError
pub type Grade = icing.Grade
pub type Report = reports.Report
pub type History = history.History
pub type CellHistory = history.CellHistory
pub type HistoryError = history.HistoryError

// A unit of water is a microgram in a kilogram of moist air, so this many make 1 g/kg.
pub const gram_per_kg = water.gram_per_kg

pub const freezing_point: F32 = cell.freezing_point
pub const default_rates: Rates = adjustable.default_rates

pub data Outcome { grid: Grid, report: Report }

// Returns the grid's state after `time`, and a report of what happened.
pub fn step(take grid: Grid, time: Duration, settings: Settings = Settings {}) -> Outcome
    fails SettingError | GridError {
  claim never panics
  claim terminates
  claim succeeds == (time >= 0s and settings.is_valid() and grid.is_valid())
  claim if fails SettingError(error) { settings.is_to_blame(time, error) }
  claim if fails GridError(error) { grid.is_to_blame(error) }
  claim if succeeds { is_step(grid, result.report, result.grid, time, settings) }

  var outcome = Outcome { grid, report: Report() }
  step_in_place(edit outcome.grid, edit outcome.report, time, settings)
  outcome
}

// Like `step`, but writes over the grid and the last step's report, whose memory it uses again. If
// it fails, it has changed neither.
pub fn step_in_place(
  edit grid: Grid,
  edit report: Report,
  time: Duration,
  settings: Settings = Settings {},
) fails SettingError | GridError {
  claim never panics
  claim terminates
  claim succeeds == (time >= 0s and settings.is_valid() and (old grid).is_valid())
  claim if fails SettingError(error) { settings.is_to_blame(time, error) }
  claim if fails GridError(error) { (old grid).is_to_blame(error) }
  claim if fails { identical(grid, old grid) and report.is_same_as(old report) }
  claim if succeeds { is_step(old grid, report, grid, time, settings) }

  checked = settings.for_step(time)
  reports.step_grid(edit grid, edit report, checked)
  prove every i in 0..grid.size() {
    obeys_rules((old grid).cell(i), report.account(i), grid.cell(i), settings)
      and is_stepped_alone((old grid).cell(i), report.account(i), grid.cell(i), checked)
      and is_judged(grid.cell(i), report, i, settings)
      and report.grade(i) == grade_of(grid.cell(i), checked)
  } by {
    prove identical((old grid).cells()[i], (old grid).cell(i))
    grid_step_is_sound((old grid).cell(i), settings, checked)
    grade_is_right(grid.cell(i), settings, checked)
  }
}

// All that a step promises about each cell.
pub spec fn is_step(
  before: Grid,
  report: Report,
  after: Grid,
  time: Duration,
  settings: Settings,
) -> Bool {
  checked = settings.for_step(time) catch _ { return false }
  before.is_even()
    and after.is_even()
    and after.size() == before.size()
    and report.size() == before.size()
    and report.time() == time
    and every i in 0..before.size() {
      obeys_rules(before.cell(i), report.account(i), after.cell(i), settings)
        and is_stepped_alone(before.cell(i), report.account(i), after.cell(i), checked)
        and is_judged(after.cell(i), report, i, settings)
        and report.grade(i) == grade_of(after.cell(i), checked)
    }
}

// What a report says of the icing in cell i, which ended the step as `air`.
pub spec fn is_judged(air: Cell, report: Report, i: Int, settings: Settings) -> Bool {
  require 0 <= i < report.size()

  is_raining = is_freezing_rain(air, settings.moderate_rain)
  report.has_freezing_rain(i) == is_raining
    and report.is_icing(i) == (is_supercooled(air, settings.icing_threshold) or is_raining)
    and report.is_icing(i) == (report.grade(i) != :no_icing)
    and if report.is_icing(i) { is_graded(air, report.grade(i), settings) }
}
