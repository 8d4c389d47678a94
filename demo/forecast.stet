// The time loop that README.md shows.

import cloudstep { Cell, CellHistory, Grid, History, Report, Settings, Water }

fn main() {
  // Temperatures are in kelvins and pressures in pascals. A million units of water are 1 g/kg.
  var grid = Grid.of([
    Cell {
      temperature: 252.15,
      pressure: 80_000.0,
      water: Water { vapor: 898_770, droplets: 300_000 },
    },
    Cell {
      temperature: 265.15,
      pressure: 85_000.0,
      water: Water { vapor: 2_459_425, droplets: 900_000 },
    },
    Cell {
      temperature: 275.15,
      pressure: 100_000.0,
      water: Water { vapor: 2_200_000, snow: 1_000_000 },
    },
  ])

  settings = Settings { melt_by_wet_bulb: true }
  var report = Report(), history = History(grid.size())
  while history.time() < 30m {
    // A real model would move its air, and let its rain and snow fall, between steps.
    cloudstep.step_in_place(edit grid, edit report, 75s, settings)
    history.add(report)
  }

  for i in 0..grid.size() {
    Console.print("Cell {i} ends at {grid.temperature[i].to_fixed(2)} K, graded {report.grade(i)}.")
  }

  for i in history.cells_at_least(:light) {
    CellHistory { worst, icing_time, had_freezing_rain, .. } = history.cell(i)
    rain = if had_freezing_rain { ", with freezing rain" } else { "" }
    Console.print("Cell {i} had icing for {icing_time}, and was {worst} at worst{rain}.")
  }
}
