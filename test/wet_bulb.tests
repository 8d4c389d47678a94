// Melting by the wet-bulb temperature.

import cloudstep {
  Account, CellHistory, Grid, Report, Settings, Water, freezing_point, step, step_in_place,
}
import ./helpers {
  Stepped, air, answers, forecast, grades, is_about, nothing, only, step_one, with_rate,
}

const by_wet_bulb = Settings { melt_by_wet_bulb: true }

// Its wet-bulb temperature is -1.072 °C.
const dry_snowfall = air(275.15, 100_000.0, Water { vapor: 2_200_000, snow: 1_000_000 })

fn melting_at_once(melt_by_wet_bulb: Bool) -> Settings {
  Settings { ..with_rate(only(:ice_melting, 1e6), :snow_melting, 1e6), melt_by_wet_bulb }
}

fn melts_about(account: Account, ice: u32, snow: u32) -> Bool {
  is_about(account.ice_melting, ice, percent: 0.1)
    and is_about(account.snow_melting, snow, percent: 0.1)
}

test "by the wet bulb, snow in dry air at 2 °C only sublimates" {
  Stepped { after, account, .. } = step_one(dry_snowfall, 75s, by_wet_bulb)
  expect melts_about(account, 0, 0) and is_about(account.snow_sublimation, 462_962, percent: 0.1)
  expect after.temperature.is_near(273.844, 0.001)

  by_air = step_one(dry_snowfall, 75s).account
  expect melts_about(by_air, 0, 618_321)
    and is_about(by_air.snow_sublimation, 381_679, percent: 0.1)
}

test "by the wet bulb, an hour of snow in dry air brings no rain and no icing" {
  hour = forecast(dry_snowfall, 1h, 75s, by_wet_bulb)
  expect hour.steps.all(stepped => stepped.after.water.rain == 0)
  expect hour.history
    == CellHistory { worst: :no_icing, had_freezing_rain: false, icing_time: 0s, first_icing: none }

  expect forecast(dry_snowfall, 1h, 75s).history
    == CellHistory { worst: :severe, had_freezing_rain: true, icing_time: 45m, first_icing: 900s }
}

test "by the wet bulb, ice and snow melt more slowly in air that's short of saturation" {
  before = air(276.15, 100_000.0, Water { vapor: 4_250_000, ice: 100_000, snow: 300_000 })
  expect melts_about(step_one(before, 1s, by_wet_bulb).account, 23_541, 3531)
  expect melts_about(step_one(before, 1s).account, 30_000, 4500)
}

test "by the wet bulb, snow melts faster in supersaturated air, and as much condenses" {
  before = air(275.15, 100_000.0, Water { vapor: 4_500_000, snow: 300_000 })
  (settings, melted) = each((by_wet_bulb, u32(32_048)), (Settings {}, u32(30_000)))
  account = step_one(before, 10s, settings).account
  expect melts_about(account, 0, melted) and is_about(account.condensation, 54_875, percent: 0.1)
}

test "melting cools a cell by no more than its wet-bulb temperature, and is scaled back alike" {
  before = air(275.15, 100_000.0, Water { vapor: 3_080_000, ice: 1_000_000, snow: 3_000_000 })
  Stepped { after, account, .. } = step_one(before, 1s, melting_at_once(true))
  expect melts_about(account, 117_427, 352_282) and after.temperature.is_near(274.994, 0.001)

  by_air = step_one(before, 1s, melting_at_once(false)).after
  expect by_air.water == Water { vapor: 3_080_000, droplets: 1_000_000, rain: 3_000_000 }
  expect by_air.temperature.is_near(273.822, 0.001)
}

test "rain in warm air doesn't freeze, and isn't freezing rain, though the wet bulb is below 0" {
  before = air(275.15, 100_000.0, Water { vapor: 2_200_000, rain: 200_000, snow: 100_000 })
  Stepped { after, account, is_listed, grade, has_freezing_rain } =
    step_one(before, 10s, by_wet_bulb)
  Account { rain_evaporation, snow_sublimation, .. } = account
  expect account == Account { ..nothing, rain_evaporation, snow_sublimation }
  expect is_about(rain_evaporation, 2469, percent: 0.1)
  expect is_about(snow_sublimation, 6173, percent: 0.1)
  expect after.temperature.is_near(275.126, 0.001)
  expect grade == :no_icing and not has_freezing_rain and not is_listed
}

test "a cold cell gets the same answers by the wet bulb as by the air" {
  amounts = Water { vapor: 2_000_000, droplets: 300_000, ice: 20_000, rain: 50_000, snow: 200_000 }
  before = Grid.of([air(265.15, 100_000.0, amounts)])
  (on, off) = (step(before, 75s, by_wet_bulb), step(before, 75s))
  expect on.grid == off.grid and answers(on.report) == answers(off.report)
  expect grades(on.report) == [(:moderate, true)]
}

// The wet-bulb temperatures here are from 0.3 to 1 °C.
test "nothing melts below freezing, even where supersaturation puts the wet bulb above it" {
  amounts = Water { vapor: 4_500_000, ice: 1_000_000, snow: 3_000_000 }
  cold = air(each(272.15, 273.15), 100_000.0, amounts)
  expect step_one(cold, 1s, melting_at_once(true)).after == cold

  after = step_one(air(273.25, 100_000.0, amounts), 1s, melting_at_once(true)).after
  expect freezing_point <= after.temperature < freezing_point + 0.002
}

test "the wet bulb's setting may change at each step, and a report goes by its own step's" {
  var report = Report()
  for melt_by_wet_bulb in [true, false, true] {
    var grid = Grid.of([dry_snowfall]), bad = Grid.of([dry_snowfall, air(0.0, 0.0, Water {})])
    step_in_place(edit grid, edit report, 75s, Settings { melt_by_wet_bulb })

    other = Settings { melt_by_wet_bulb: not melt_by_wet_bulb }
    expect step_in_place(edit bad, edit report, 75s, other) fails :bad_cell(1, :temperature)
    expect report.account(0).snow_melting == grid.rain[0] == report.total(:snow_melting)
    expect (grid.rain[0] == 0) == melt_by_wet_bulb
  }
}

// README.md tells users of this, under "Snow in warm air".
test "by the wet bulb, snow alone can still end in a warning of freezing rain" {
  before = air(275.15, 100_000.0, Water { vapor: 3_000_000, snow: 1_000_000 })
  expect forecast(before, 1h, 75s, by_wet_bulb).history
    == CellHistory { worst: :moderate, had_freezing_rain: true, icing_time: 45m, first_icing: 900s }
  expect forecast(before, 1h, 10s, by_wet_bulb).warning() == (:no_icing, false)
  expect forecast(before, 2h, 75s).history.first_icing == 3825s
}
