import random
import sim
import ./cloudstep { Grid, Water, step, step_in_place }
import ./report { min_batch_size }
import ./test/helpers { air, colder_than_onset, no_rates }
import ./test/samples { any_settings, any_sky }

// The report of a step that moves nothing.
fn still(amounts: [Water], time: Duration) -> Report {
  step(Grid.of(amounts.map(water => air(265.15, 85_000.0, water))), time, no_rates).report
}

// All that a caller can learn from a history. Its lists have to agree with that.
fn answers(history: History) -> (Duration, List<CellHistory>) {
  cells = List.filled_by(history.size(), i => i)
  for least in Grade.all {
    expect history.cells_at_least(least)
      == cells.filter(i => Int(history.cell(i).worst) >= Int(least))
  }

  (history.time(), cells.map(i => history.cell(i)))
}

const thin_cloud = Water { droplets: 100_000 }
const downpour = Water { rain: 200_000 }

test "a history follows three cells through half an hour" {
  var grid = Grid.of([
    colder_than_onset,
    air(265.15, 85_000.0, Water { vapor: 2_459_425, droplets: 900_000 }),
    air(265.15, 85_000.0, Water { vapor: 2_459_425 }),
  ])

  var report = Report(), history = History(3)
  for steps in 1..=24 {
    step_in_place(edit grid, edit report, 75s)
    history.add(report)
    if steps >= 2 {
      expect history.cell(1).worst == if steps == 2 { :moderate } else { :severe }
    }
  }

  expect history.time() == 30m and not report.is_icing(0)
  expect history.cells_at_least(:light) == [0, 1] and history.cells_at_least(:moderate) == [1]
  expect history.cell(0) == CellHistory { worst: :light, icing_time: 20m, first_icing: 0s }
  expect history.cell(1)
    == CellHistory { worst: :severe, had_freezing_rain: true, icing_time: 30m, first_icing: 0s }
  expect history.cell(2)
    == CellHistory { worst: :no_icing, had_freezing_rain: false, icing_time: 0s, first_icing: none }
}

test "each step counts for its own length, and a report that's added twice counts twice" {
  last = still([thin_cloud], 5s)
  var history = History(1)
  history.add(still([Water {}], 60s))
  history.add(still([thin_cloud], 30s))
  history.add(still([downpour], 0s))
  history.add(still([Water {}], 20s))
  history.add(still([Water { rain: 20_000 }], 10s))
  history.add(last)
  expected = CellHistory {
    worst: :moderate,
    had_freezing_rain: true,
    icing_time: 45s,
    first_icing: 60s,
  }

  expect answers(history) == (125s, [expected])

  history.add(last)
  expect answers(history) == (130s, [CellHistory { ..expected, icing_time: 50s }])
}

test "a step of no length starts no icing" {
  var history = History(1)
  history.add(still([downpour], 0s))
  expect answers(history) == (0s, [CellHistory {}])
}

test "a report with another number of cells is refused first, even if its step had no length" {
  var history = History(3)
  history.add(still([thin_cloud, Water {}, thin_cloud], 1s))
  before = answers(history)
  report = still(List.filled(each(0, 2, 4), downpour), each(0s, 1s, longest))
  expect history.add(report) fails :other_size
  expect answers(history) == before
}

test "a history may cover the longest duration, and not a microsecond more" {
  expect longest + 1us == longest

  var history = History(2)
  history.add(still([thin_cloud, Water {}], longest))
  history.add(still([downpour, downpour], 0s))
  expect history.add(still([downpour, downpour], each(1us, longest))) fails :too_long
  expect answers(history)
    == (
      longest,
      [CellHistory { worst: :light, icing_time: longest, first_icing: 0s }, CellHistory {}],
    )
}

test "icing may begin in the last microsecond that a history can cover" {
  var history = History(1)
  history.add(still([Water {}], longest - 1us))
  history.add(still([thin_cloud], 1us))
  expect history.cell(0)
    == CellHistory { worst: :light, icing_time: 1us, first_icing: longest - 1us }
}

// Works a cell's answers out from all of the reports, and the lengths of their steps.
fn told_by(steps: [(Duration, Report)], i: Int) -> CellHistory {
  counted = steps.filter(((time, _)) => time > 0s)
  grades = counted.map(((_, report)) => Int(report.grade(i)))
  first = counted.find_where(((_, report)) => report.is_icing(i))
  CellHistory {
    worst: Grade.all[grades.max() else 0],
    had_freezing_rain: counted.any(((_, report)) => report.has_freezing_rain(i)),
    icing_time: length_of(counted.filter(((_, report)) => report.is_icing(i))),
    first_icing: first.map(n => length_of(counted[..n])),
  }
}

fn length_of(steps: [(Duration, Report)]) -> Duration {
  steps.sum(((time, _)) => time.micros()) * 1us
}

fn any_steps(size: Size, count: Size, seed: u64) -> List<(Duration, Report)> {
  var rng = random.new(seed)
  List.filled_by(count, _ => {
    time = rng.choice([0s, 1us, 1s, 75s, 24h + 1us]) else 0s
    (time, step(Grid.of(any_sky(edit rng, size)), time, any_settings(edit rng)).report)
  })
}

test "a history says what its reports said, whatever their lengths and settings" (
  size: u8,
  count: u8,
  seed: u64,
) {
  steps = any_steps(size % 70, count % 6, seed)
  var history = History(size % 70)
  for (_, report) in steps { history.add(report) }
  expect answers(history) == (length_of(steps), List.filled_by(size % 70, i => told_by(steps, i)))
}

test "each cell keeps its own history, wherever its batch ends" {
  size = each(min_batch_size, 2 * min_batch_size + 17)
  steps = any_steps(size, 3, 1)
  var history = History(size)
  for (_, report) in steps { history.add(report) }
  expect answers(history) == (length_of(steps), List.filled_by(size, i => told_by(steps, i)))
  expect history.cells_at_least(:light).size > 100
}

test "cells are listed from either end of each part" {
  cells: List<Int> = [0, part_size - 1, part_size, part_size + 16]
  var history = History(part_size + 17)
  history.add(
    still(List.filled_by(history.size(), i => if cells.has(i) { downpour } else { Water {} }), 1s)
  )
  expect history.cells_at_least(:severe) == cells
}

test "a history takes no more than 20 bytes a cell" {
  expect sim.bytes_allocated(() => { _ = History(10_000) }) <= 20 * 10_000
}

test "a refused step leaves the last report in place, so adding it counts that step again" {
  var grid = Grid.of([air(265.15, 85_000.0, Water { vapor: 2_459_425, droplets: 300_000 })])
  var report = Report(), history = History(1)
  step_in_place(edit grid, edit report, 75s)
  history.add(report)

  grid.temperature[0] = 100.0
  expect step_in_place(edit grid, edit report, 10s) fails :bad_cell(0, :temperature)
  history.add(report)
  expect answers(history)
    == (150s, [CellHistory { worst: :light, icing_time: 150s, first_icing: 0s }])
}

test "each failure says what's wrong" {
  expect "{HistoryError.other_size}" == "the report doesn't have as many cells as the history"
  expect "{HistoryError.too_long}" == "the history would cover more time than a duration can hold"
}
