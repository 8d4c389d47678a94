// What a step refuses, and that it then changes nothing.

import cloudstep {
  Account, Fault, Grid, Report, SettingError, Settings, Water, step, step_in_place,
}
import random
import sim
import ./helpers { air, answers, any_grid, nothing }
import ./samples { any_sky }

fn expect_refused(take grid: Grid, settings: Settings, error: SettingError) {
  var report = step(any_grid(5, 5), 60s).report
  before = (grid, answers(report))
  expect step_in_place(edit grid, edit report, 60s, settings) fails SettingError(error)
  expect (grid, answers(report)) == before
}

test "a grid whose lists differ in size is refused" {
  var grid = any_grid(20, 9)
  grid.rain.pop()
  expect step(grid, 60s) fails :uneven_lists
}

test "a step that's refused changes nothing, even if only the last cell is bad" {
  var report = step(any_grid(5, 5), 60s).report
  var grid = any_grid(40, 6)
  fault = each(Fault.all)
  match fault {
    :temperature => grid.temperature[39] = -5.0
    :pressure => grid.pressure[39] = 0.0
    :too_much_water => grid.rain[39] = u32.max_value()
  }

  before = (grid, answers(report))
  expect step_in_place(edit grid, edit report, 60s) fails :bad_cell(39, fault)
  expect step_in_place(edit grid, edit report, 0s - 60s) fails :negative_time
  expect (grid, answers(report)) == before
}

test "a bad cell is refused, and the step undone, among any cloud and clear air" (
  size: u8,
  seed: u64,
) {
  var rng = random.new(seed), report = Report()
  var grid = Grid.of(any_sky(edit rng, 2 * Int(size) + 1))
  for _ in 0..rng.below(3) { step_in_place(edit grid, edit report, 0s) }

  at = rng.below(grid.size())
  fault = Fault.all[rng.below(3)]
  match fault {
    :temperature => grid.temperature[at] = sim.one_of([139.9, 350.1, F32.nan(), F32.infinity()])
    :pressure => grid.pressure[at] = sim.one_of([0.9, -1.0, 120_001.0, F32.nan()])
    :too_much_water => grid.vapor[at] = sim.one_of([1_000_000_001, u32.max_value()])
  }

  before = "{grid} {answers(report)}"  // As text, a NaN equals itself.
  expect step_in_place(edit grid, edit report, 60s) fails :bad_cell(at, fault)
  expect "{grid} {answers(report)}" == before
}

test "a step's own answer can stop the next one" {
  var grid = Grid.of([air(270.0, 90_000.0, Water {}), air(140.0, 1.0, Water { ice: 1_000_000 })])
  var report = Report()
  step_in_place(edit grid, edit report, 75s)
  expect report.account(1) == Account { ..nothing, ice_sublimation: 185, snow_formation: 71_250 }
  expect 139.999 < grid.temperature[1] < 140.0
  expect step_in_place(edit grid, edit report, 75s) fails :bad_cell(1, :temperature)
}

test "an ice onset that's out of range is refused, even for an empty grid, and changes nothing" {
  settings = Settings { ice_onset: each(233.14, 273.16, F32.nan(), F32.infinity()) }
  expect_refused(any_grid(each(0, 40), 6), settings, :bad_ice_onset)
}

test "either end of the ice onset's range is accepted, with any amount of seed ice" {
  settings = Settings { ice_onset: each(233.15, 273.15), seed_ice: each(0, u32.max_value()) }
  expect step(any_grid(40, 6), 60s, settings).report.size() == 40
}

test "a moderate setting above its severe one is refused before the grid, and changes nothing" {
  var grid = any_grid(each(0, 40), 6)
  if each(false, true) { grid.rain.push(0) }
  settings = each(Settings { moderate_liquid: 1_200_001 }, Settings { moderate_rain: 100_001 })
  expect_refused(grid, settings, :moderate_above_severe)
}

test "a moderate setting may equal its severe one, at any amount" {
  (liquid, rain) =
    (each(u32(0), 1_200_000, u32.max_value()), each(u32(0), 100_000, u32.max_value()))
  settings = Settings {
    moderate_liquid: liquid,
    severe_liquid: liquid,
    moderate_rain: rain,
    severe_rain: rain,
  }

  expect step(any_grid(40, 6), 60s, settings).report.size() == 40
}
