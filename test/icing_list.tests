// Which cells are listed for icing.

import cloudstep { Grid, Outcome, Settings, Water, step }
import ./helpers { Stepped, air, any_grid, celsius, is_about, step_one }

// Any cell that has freezing rain by these settings is over the threshold anyway.
fn without_freezing_rain(icing_threshold: u32) -> Settings {
  Settings { icing_threshold, moderate_rain: icing_threshold, severe_rain: icing_threshold }
}

test "icing needs cold air, and more droplets and rain than the threshold" {
  grid = Grid.of([
    air(celsius(-5.0), 85_000.0, Water { droplets: 50_001 }),
    air(celsius(-5.0), 85_000.0, Water { droplets: 50_000 }),
    air(celsius(-5.0), 85_000.0, Water { ice: 900_000, snow: 900_000 }),
    air(celsius(0.0), 85_000.0, Water { droplets: 30_000, rain: 30_000 }),
    air(celsius(0.001), 85_000.0, Water { droplets: 900_000 }),
  ])
  expect step(grid, 0s).report.icing_cells() == [0, 3]
  expect step(grid, 0s, Settings { icing_threshold: 0 }).report.icing_cells() == [0, 1, 3]
}

test "one unit over any icing threshold is enough" {
  threshold = each(u32(0), 1, 16_777_216, 999_999_999)
  grid = Grid.of([
    air(celsius(-5.0), 85_000.0, Water {
      droplets: threshold / 2,
      rain: threshold - threshold / 2,
    }),
    air(celsius(-5.0), 85_000.0, Water {
      droplets: threshold / 2 + 1,
      rain: threshold - threshold / 2,
    }),
  ])
  expect step(grid, 0s, without_freezing_rain(threshold)).report.icing_cells() == [1]
  expect step(grid, 0s, without_freezing_rain(u32.max_value())).report.icing_cells() == []
}

test "freezing drizzle is listed for icing, though it's under the threshold" {
  grid = Grid.of([
    air(celsius(0.0), 85_000.0, Water { rain: 10_000 }),
    air(celsius(0.0), 85_000.0, Water { rain: 10_001 }),
    air(celsius(-3.0), 85_000.0, Water { rain: 30_000 }),
    air(celsius(0.01), 85_000.0, Water { rain: 30_000 }),
  ])
  expect step(grid, 0s).report.icing_cells() == [1, 2]
  expect step(grid, 0s, Settings { moderate_rain: 50_000 }).report.icing_cells() == []
}

test "icing is judged by the state after the step" {
  glaciating = air(celsius(-45.0), 85_000.0, Water { vapor: 60_000, droplets: 200_000 })
  condensing = air(celsius(-10.0), 85_000.0, Water { vapor: 2_500_000 })
  expect step(Grid.of([glaciating, condensing]), 60s).report.icing_cells() == [1]
}

test "the list has every cell where icing is likely, and no other" (size: u8, seed: u64) {
  Outcome { grid, report } = step(any_grid(size, seed), 1s, Settings { icing_threshold: 0 })
  expect report.icing_cells() == List.filled_by(size, i => i).filter(i => {
    grid.temperature[i] <= 273.15 and (grid.droplets[i] > 0 or grid.rain[i] > 0)
  })
}

test "a thick cloud from -40 °C down freezes whole, and isn't listed for icing" {
  (temperature, vapor) = each((F32(228.15), u32(231_641)), (F32(233.15), u32(394_467)))
  before = air(temperature, 30_000.0, Water { vapor, droplets: 1_500_000 })
  Stepped { after, is_listed, .. } = step_one(before, 75s)
  expect after.water == Water { vapor, ice: 1_500_000 }
  expect after.temperature.is_near(temperature + 0.498, 0.001)
  expect not is_listed
}

test "liquid that's brought into air at -40 °C or below still counts for icing" {
  cloudy = air(233.15, 30_000.0, Water { vapor: 394_467, droplets: 900_000 })
  cloud = step_one(cloudy, 1s)
  expect is_about(cloud.account.droplet_freezing, 105_118, percent: 0.01)
  expect cloud.account.rain_formation == 0 and cloud.grade == :light and not cloud.has_freezing_rain

  rain = step_one(air(228.15, 30_000.0, Water { vapor: 231_641, rain: 20_000 }), 0s)
  expect rain.grade == :moderate and rain.has_freezing_rain
}
