// Compares a history of a million cells with one that's kept a cell at a time. As a built program,
// this uses real vectors and threads.

import cloudstep { CellHistory, Grade, Grid, History, Report }
import random
import ./samples { any_settings, any_sky, any_time }

const size = 1_000_003

fn main() {
  var rng = random.new(3), report = Report(), history = History(size), now = 0s
  var expected = List.filled(size, CellHistory {})
  for _ in 0..8 {
    var grid = Grid.of(any_sky(edit rng, size))
    time = any_time(edit rng)
    cloudstep.step_in_place(edit grid, edit report, time, any_settings(edit rng))
    history.add(report)

    for i, edit cell in expected {
      if Int(report.grade(i)) > Int(cell.worst) { cell.worst = report.grade(i) }
      if report.has_freezing_rain(i) { cell.had_freezing_rain = true }
      if report.is_icing(i) {
        cell.icing_time += time
        cell.first_icing = cell.first_icing else now
      }

      if history.cell(i) != cell { panic("cell {i}'s history is wrong after {now + time}") }
    }

    now += time
  }

  cells = List.filled_by(size, i => i)
  for least in Grade.all {
    listed = history.cells_at_least(least)
    Console.print("{listed.size} cells are {least} or worse.")
    if listed != cells.filter(i => Int(expected[i].worst) >= Int(least)) {
      panic("those are wrong")
    }
  }
}
