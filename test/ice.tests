// When ice starts and grows, and how snow forms from it.

import cloudstep { Account, Cell, Settings, Water, default_rates, freezing_point }
import ./helpers {
  Stepped, air, celsius, colder_than_onset, forecast, is_about, nothing, only, step_one,
  warmer_than_onset, with_ice_and_snow, with_rate,
}

test "a cloud that's warmer than the onset stays liquid for three hours, with any length of step" {
  before = each(
    air(254.15, 80_000.0, Water { vapor: 1_067_669, droplets: 300_000 }),
    with_ice_and_snow(warmer_than_onset, 10, 0),
    with_ice_and_snow(warmer_than_onset, 999, 999),
  )
  Stepped { after, is_listed, .. } = forecast(before, 3h, each(1s, 10s, 75s)).last()
  expect after.water == before.water and is_listed
}

test "warmer than the onset, ice and snow each grow from a seed's worth of their own" {
  expect step_one(with_ice_and_snow(warmer_than_onset, 1000, 999), 75s).account
    == Account { ..nothing, ice_deposition: 559 }

  account = step_one(with_ice_and_snow(warmer_than_onset, 999, 1000), 75s).account
  expect account == Account { ..nothing, snow_deposition: 56, riming: account.riming }
  expect 67 <= account.riming <= 68
}

test "warmer than the onset, rain still freezes, and a trace of ice or snow still sublimates" {
  wet = Cell { ..warmer_than_onset, water: Water { ..warmer_than_onset.water, rain: 100_000 } }
  expect step_one(wet, 75s).account.rain_freezing == 7474

  dry = air(258.15, 80_000.0, Water { droplets: 300_000, ice: 999, snow: 999 })
  account = step_one(dry, 75s).account
  expect account.ice_sublimation > 0 and account.snow_sublimation > 0
}

test "from the onset down, a step of any length seeds a cloud, and does nothing else" {
  before =
    each(colder_than_onset, air(253.15, 80_000.0, Water { vapor: 979_962, droplets: 300_000 }))
  expect step_one(before, each(1s, 10s, 75s)).account
    == Account { ..nothing, droplet_freezing: 1000 }
}

test "the seed is what the ice lacks, as far as there are droplets" {
  expect step_one(with_ice_and_snow(colder_than_onset, 400, 0), 1s).account
    == Account { ..nothing, droplet_freezing: 600, ice_deposition: 3 }

  thin = Cell { ..colder_than_onset, water: Water { ..colder_than_onset.water, droplets: 250 } }
  expect step_one(thin, 1s).after.water == Water { vapor: thin.water.vapor, ice: 250 }
}

test "a step of no length, or with no rate of freezing, seeds nothing" {
  (time, rate) = each((0s, default_rates.droplet_freezing), (75s, 0.0))
  settings = with_rate(Settings {}, :droplet_freezing, rate)
  Stepped { after, account, .. } = step_one(colder_than_onset, time, settings)
  expect after == colder_than_onset and account == nothing
}

test "the onset and the seed can be tuned, and the seed releases its heat" {
  after = step_one(warmer_than_onset, 1s, Settings { ice_onset: 263.15, seed_ice: 5000 }).after
  expect after.water == Water { ..warmer_than_onset.water, droplets: 295_000, ice: 5000 }
  expect after.temperature.is_near(258.1517, 0.0001)
}

test "a seed is scaled back with its competitors, and stops short of freezing" {
  settings = with_rate(Settings {}, :droplet_evaporation, 1.0)
  dry = Cell { ..colder_than_onset, water: Water { droplets: 3000 } }
  expect step_one(dry, 1s, settings).account
    == Account { ..nothing, droplet_evaporation: 2250, droplet_freezing: 750 }

  thick = air(celsius(-0.1), 85_000.0, Water { vapor: 4_450_000, droplets: 2_000_000 })
  after = step_one(thick, 1s, Settings { ice_onset: 273.15, seed_ice: u32.max_value() }).after
  expect after.water.ice > 0 and freezing_point - 0.002 < after.temperature < freezing_point
}

test "a tiny seed can lose all of its share to evaporation" {
  settings = with_rate(Settings {}, :droplet_evaporation, 1.0)
  dry = Cell { ..colder_than_onset, water: Water { droplets: 1 } }
  expect step_one(dry, 1s, settings).account == Account { ..nothing, droplet_evaporation: 1 }
}

test "condensation that warms a cell past 0 °C leaves no room for a seed" {
  before = air(272.65, 80_000.0, Water { vapor: 5_054_958, droplets: 300_000 })
  Stepped { after, account, .. } = step_one(before, 75s, Settings { ice_onset: 273.15 })
  expect account == Account { ..nothing, condensation: account.condensation }
  expect is_about(account.condensation, 239_593, percent: 0.01)
  expect after.temperature.is_near(273.246, 0.001) and after.water.ice == 0
}

test "a cloud that's seeded takes much the same time to freeze, with any length of step" {
  (time, soonest, latest) = each((1s, 13m, 16m), (10s, 13m, 16m), (75s, 19m, 23m))
  steps = forecast(colder_than_onset, latest, time).steps
  first_clear = steps.find_where(stepped => not stepped.is_listed) else panic("it never froze")
  expect soonest <= time * (first_clear + 1) <= latest
}

test "freezing is no faster below -50 °C" {
  before = air(each(223.15, 203.15), 30_000.0, Water { droplets: 1_000_000 })
  settings = only(:droplet_freezing, 1e-15)
  frozen = step_one(before, 1s, settings).account.droplet_freezing
  expect is_about(frozen, 214_644, percent: 0.01)
}

test "traces of ice and snow can join to make a seed, if the snow's threshold lets them" {
  before = air(265.15, 85_000.0, Water { vapor: 2_459_425, droplets: 300_000, ice: 600, snow: 600 })
  expect forecast(before, 6h, 75s).last().after == before

  settings = Settings { snow_threshold: 0 }
  expect step_one(before, 75s, settings).account == Account { ..nothing, snow_formation: 45 }
  last = forecast(before, 6h, 75s, settings).last()
  expect last.after.water.droplets == 0 and not last.is_listed
}

test "snow forms from the ice that a cell starts with, and shares it with melting" {
  settings = with_rate(only(:snow_formation, 0.001), :ice_melting, 0.1)
  cold = step_one(air(263.15, 100_000.0, Water { ice: 250_000 }), 100s, settings)
  expect cold.account == Account { ..nothing, snow_formation: 20_000 }

  warm = step_one(air(275.15, 100_000.0, Water { ice: 250_000 }), 100s, settings)
  expect warm.account == Account { ..nothing, snow_formation: 18_519, ice_melting: 231_481 }
  expect warm.after.temperature.is_near(275.073, 0.001)
}
