// How a grid is stepped in rows, rounds and batches, and what its report keeps. The tests of the
// other subjects are in test/.

import random
import sim
import ./icing { is_icing_likely }
import ./physics { step_cell }
import ./test/helpers { air, answers, any_grid, celsius }
import ./test/plain
import ./test/samples { any_cell, any_settings, any_sky, any_time }

fn expect_stepped_alone(cells: [Cell], time: Duration, settings: Settings) {
  Outcome { grid, report } = step(Grid.of(cells), time, settings)
  expect grid.size() == cells.size and report.size() == cells.size

  checked = settings.for_step(time)
  alone = cells.map(cell => step_cell(cell, checked))
  for i, expected in alone {
    expect (grid.cell(i), report.account(i)) == expected
    expect report.is_icing(i) == is_icing_likely(expected.0, checked)
    expect report.grade(i) == grade_of(expected.0, checked)
    expect report.has_freezing_rain(i) == plain.has_freezing_rain(expected.0, settings)
  }

  for process in Process.all {
    expect report.total(process) == alone.sum(answer => Int(answer.1.get(process)))
  }
}

test "each cell is stepped as if it were alone, wherever its row or batch ends" {
  batch = reports.min_batch_size
  size = each(0, 1, 15, 16, 17, 32, 47, batch, batch + 17)
  var rng = random.new(1)
  expect_stepped_alone(List.filled_by(size, _ => any_cell(edit rng)), 60s, Settings {})
}

test "skipping clear air changes no answer" (size: u8, seed: u64) {
  var rng = random.new(seed)
  expect_stepped_alone(any_sky(edit rng, 2 * Int(size)), any_time(edit rng), any_settings(edit rng))
}

test "cloud is put back where it was, however its rows fall into rounds" {
  (start, gap, size) = (each(0, 1, 15), each(1, 3, 17), each(64, 65, 79, 80, 130, 1100))
  cells = List.filled_by(size, i => {
    is_cloudy = i >= start and (i - start) % gap == 0
    air(celsius(-5.0), 85_000.0, Water {
      vapor: 2_000_000,
      droplets: if is_cloudy { u32(900_000 + i) } else { 0 },
    })
  })

  expect_stepped_alone(cells, 60s, Settings {})
}

test "a grid's temperatures agree with the plain version's" (size: u8, seed: u64) {
  var rng = random.new(~seed)
  (before, time, settings) = (any_grid(size, seed), any_time(edit rng), any_settings(edit rng))
  after = step(before, time, settings).grid
  for i in 0..before.size() {
    expected = plain.step(before.cell(i), time, settings).temperature
    expect F64(after.temperature[i]).is_near(expected, plain.tolerance)
  }
}

test "a process's total is the sum of the cells' accounts" {
  report = step(any_grid(100, 2), 60s).report
  for process in Process.all {
    units = List.filled_by(100, i => Int(report.account(i).get(process)))
    expect report.total(process) == units.sum() > 0
  }
}

test "the cells of a grade or worse are listed in order, across batches" {
  size = each(0, 17, reports.min_batch_size, 2 * reports.min_batch_size + 17)
  report = step(any_grid(size, 11), 1s).report
  all = List.filled_by(size, i => i)
  for least in Grade.all {
    expect report.cells_at_least(least) == all.filter(i => Int(report.grade(i)) >= Int(least))
  }

  expect report.cells_at_least(:light) == report.icing_cells()
}

test "a bad cell is found at either end of a batch, and the other batches are undone" {
  batch = reports.min_batch_size
  at = each(0, batch - 1, batch, 2 * batch - 1, 2 * batch)
  var rng = random.new(8), report = Report()
  var grid = Grid.of(any_sky(edit rng, 2 * batch + 1))
  grid.temperature[at] = 0.0
  grid.pressure[2 * batch] = 0.0

  before = grid
  expect step_in_place(edit grid, edit report, 60s) fails :bad_cell(at, :temperature)
  expect grid == before and report.size() == 0
}

test "a report that's used again keeps nothing of earlier steps" {
  var report = Report(), earlier = any_grid(40, 3)
  for _ in 0..each(1, 2) { step_in_place(edit earlier, edit report, 1ms) }
  var grid = any_grid(each(0, 3, 33, 40, 70), 4)
  fresh = step(grid, 60s)
  step_in_place(edit grid, edit report, 60s)
  expect grid == fresh.grid and answers(report) == answers(fresh.report)
}

test "later changes to the grid don't alter a report's answers" {
  var grid = any_grid(100, 10), report = Report()
  step_in_place(edit grid, edit report, 1s)
  before = answers(report)
  for edit pressure in grid.pressure { pressure = 1.0 }
  for edit temperature in grid.temperature { temperature = 300.0 }
  expect answers(report) == before
}

// Memory that's set aside and not used doesn't stay free: sooner or later cloud is written there.
test "a step asks for memory where there's cloud, and hardly any elsewhere" (is_cloudy: [Bool; 4]) {
  batch = reports.min_batch_size
  var grid = Grid.of(List.filled_by(4 * batch, i => {
    air(celsius(-5.0), 85_000.0, Water {
      droplets: if is_cloudy[i / batch] and i % 64 == 0 { u32(1 + i) } else { 0 },
    })
  }))

  var report = Report()
  asked = sim.bytes_allocated(() => step_in_place(edit grid, edit report, 60s))
  expect asked <= 28 * batch * is_cloudy.count(flag => flag) + 3 * grid.size()
}
