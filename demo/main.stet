// Follows a column of winter air for half an hour, and shows which cloud stays liquid.

import cloudstep { Cell, Grid, Process, Rates, Report, Settings, Water, default_rates }

fn main() {
  var grid = Grid.of([
    air(-45.0, 350.0, Water { vapor: 220_000 }),
    air(-20.0, 600.0, Water { vapor: 1_300_000, droplets: 150_000, ice: 20_000 }),
    air(-8.0, 800.0, Water { vapor: 2_700_000, droplets: 250_000 }),
    air(-2.0, 900.0, Water { vapor: 3_650_000, droplets: 100_000, snow: 300_000 }),
    air(1.5, 1000.0, Water { vapor: 4_100_000, snow: 400_000 }),
  ])

  settings = Settings { rates: Rates { ..default_rates, riming: 0.004 } }
  var report = Report()
  print_grid("At the start, in g/kg", grid)

  var moved = List.filled(Process.all.size, 0)
  for _ in 0..30 {
    cloudstep.step_in_place(edit grid, edit report, 60s, settings)
    for i, process in Process.all { moved[i] += report.total(process) }
  }

  print_grid("After 30 minutes", grid)
  for i, process in Process.all {
    if moved[i] > 0 { Console.print("{process.name.pad_end(20)}{grams(moved[i])}") }
  }

  Console.print("")
  for i in report.icing_cells() {
    Console.print("Icing is likely at {(grid.pressure[i] / 100.0).to_fixed(0)} hPa.")
  }
}

fn air(celsius: F32, hectopascals: F32, water: Water) -> Cell {
  Cell { temperature: cloudstep.freezing_point + celsius, pressure: hectopascals * 100.0, water }
}

fn print_grid(title: Str, grid: Grid) {
  Console.print(title)
  Console.print("  hPa      °C    vapor droplets      ice     rain     snow    total")
  for i in 0..grid.size() {
    cell = grid.cell(i)
    hectopascals = (cell.pressure / 100.0).to_fixed(0).pad_start(5)
    celsius = (cell.temperature - cloudstep.freezing_point).to_fixed(2).pad_start(8)
    amounts = cloudstep.Form.all.map(form => grams(cell.water.amount(form))).join("")
    Console.print("{hectopascals}{celsius}{amounts}{grams(cell.water.total())}")
  }

  Console.print("")
}

fn grams(units: Int) -> Text {
  (F64(units) / F64(cloudstep.gram_per_kg)).to_fixed(3).pad_start(9)
}
