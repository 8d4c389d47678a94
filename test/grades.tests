// How bad a report says that the icing is, and where there's freezing rain.

import cloudstep { Grade, Grid, Outcome, Settings, Water, step }
import ./helpers { air, grades, step_one }

test "thicker cloud has a worse grade" {
  amounts: List<u32> = [50_000, 50_001, 537_000, 538_000, 1_074_000, 1_075_000]
  grid = Grid.of(amounts.map(droplets => air(265.15, 85_000.0, Water { droplets })))
  report = step(grid, 0s).report
  expect grades(report).map(answer => answer.0)
    == [:no_icing, :light, :light, :moderate, :moderate, :severe]
  expect grades(report).all(answer => not answer.1)
  expect report.icing_cells() == [1, 2, 3, 4, 5]
  expect Grade.all.map(grade => report.cells_at_least(grade))
    == [[0, 1, 2, 3, 4, 5], [1, 2, 3, 4, 5], [3, 4, 5], [5]]
}

test "a grade goes by the cell's own pressure, and by all of its liquid" {
  grid = Grid.of([
    air(265.15, 100_000.0, Water { droplets: 600_000 }),
    air(265.15, 60_000.0, Water { droplets: 600_000 }),
    air(265.15, 85_000.0, Water { droplets: 530_000, rain: 10_000 }),
    air(265.15, 85_000.0, Water { droplets: 100_000, ice: 2_000_000, snow: 2_000_000 }),
  ])
  expect grades(step(grid, 0s).report)
    == [(:moderate, false), (:light, false), (:moderate, false), (:light, false)]
}

test "freezing rain is moderate or severe, from 0 °C down" {
  amounts: List<u32> = [10_000, 10_001, 100_000, 100_001]
  cold = step(Grid.of(amounts.map(rain => air(273.15, 100_000.0, Water { rain }))), 0s).report
  expect grades(cold) == [(:no_icing, false), (:moderate, true), (:moderate, true), (:severe, true)]
  expect cold.icing_cells() == [1, 2, 3]

  warm = step(Grid.of(amounts.map(rain => air(273.16, 100_000.0, Water { rain }))), 0s).report
  expect grades(warm) == List.filled(4, (Grade.no_icing, false))

  drizzle =
    step_one(air(270.15, 85_000.0, Water { rain: 30_000 }), 0s, Settings { moderate_rain: 50_000 })
  expect drizzle.grade == :no_icing and not drizzle.has_freezing_rain and not drizzle.is_listed
}

test "a grade goes by the state after the step" {
  before = Grid.of([
    air(273.0, 100_000.0, Water { vapor: 4_200_000, droplets: 700_000 }),
    air(273.25, 100_000.0, Water { vapor: 2_000_000, rain: 1_000_000 }),
  ])
  expect grades(step(before, 0s).report) == [(:moderate, false), (:no_icing, false)]

  Outcome { grid, report } = step(before, 75s)
  expect grid.temperature[0].is_near(273.61, 0.01) and grid.temperature[1].is_near(273.05, 0.01)
  expect grades(report) == [(:no_icing, false), (:severe, true)]
}

test "cloud under the icing threshold has no grade, unless freezing rain gives it one" {
  grid = Grid.of([
    air(265.15, 85_000.0, Water { droplets: 1_500_000 }),
    air(265.15, 85_000.0, Water { droplets: 1_500_000, rain: 10_001 }),
  ])
  expect grades(step(grid, 0s, Settings { icing_threshold: 2_000_000 }).report)
    == [(:no_icing, false), (:severe, true)]
}
