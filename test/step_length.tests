// What README.md warns of under "Short steps" and "Long steps".

import cloudstep { Account, Settings, Water }
import ./helpers {
  Stepped, air, colder_than_onset, forecast, nothing, step_one, warmer_than_onset,
  with_ice_and_snow,
}

const thin_drizzle = air(264.15, 80_000.0, Water { vapor: 2_417_431, rain: 20_000 })

test "a seed is too slow to grow in the steps that README.md calls too short" {
  seeded = with_ice_and_snow(colder_than_onset, 1000, 0)
  expect [70ms, 100ms].map(time => step_one(seeded, time).account.ice_deposition) == [0, 1]

  snowy = with_ice_and_snow(warmer_than_onset, 0, 1000)
  expect step_one(snowy, 500ms).account == nothing
  expect step_one(snowy, 600ms).account.riming == 1
}

test "drizzle never freezes in steps of 1 s, whatever the seed, and is gone in four hours of 2 s" {
  settings = Settings { seed_ice: each(0, 1000, 1_000_000, u32.max_value()) }
  Stepped { after, has_freezing_rain, .. } = step_one(thin_drizzle, 1s, settings)
  expect after == thin_drizzle and has_freezing_rain
  expect not forecast(thin_drizzle, 4h, 2s).last().is_listed
}

test "a longer step shows which process has stalled, and by how much" {
  frozen =
    [1s, 1310ms, 1320ms, 2s, 100s].map(time => step_one(thin_drizzle, time).account.rain_freezing)
  expect frozen == [0, 0, 1, 1, 38]
}

test "a trace of rain stays in dry air if the step is short" {
  before = air(278.15, 100_000.0, Water { rain: 100 })
  expect step_one(before, 1s).account == nothing
  expect step_one(before, 75s).account == Account { ..nothing, rain_evaporation: 21 }
}

test "a cloud that takes several steps to freeze still makes more rain with long ones" {
  before = air(248.15, 60_000.0, Water { vapor: 841_344, droplets: 800_000 })
  time = each(1s, 10s, 75s)
  expect forecast(before, 1h, time).warning() == (:moderate, time == 75s)
}
