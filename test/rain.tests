// How rain forms from the droplets that stay, and when it collects them.

import cloudstep { Account, Cell, Process, Settings, Water }
import ./helpers { Stepped, air, forecast, is_about, nothing, only, step_one, with_rate }
import ./plain

fn light_cloud(rain: u32) -> Cell {
  air(268.15, 90_000.0, Water { vapor: 2_922_948, droplets: 300_000, rain })
}

test "a cloud that evaporates within a step leaves no rain, and no warning" {
  before = air(268.15, 80_000.0, Water { vapor: 1_644_523, droplets: 700_000 })
  Stepped { after, account, .. } = step_one(before, 75s)
  expect account == Account { ..nothing, droplet_evaporation: 700_000 }
  expect after.temperature.is_near(266.408, 0.001)
  expect forecast(before, 1h, 75s).warning() == (:no_icing, false)
}

test "a cloud that evaporates to under the threshold makes no rain" {
  before = air(268.15, 80_000.0, Water { vapor: 1_644_523, droplets: 1_500_000 })
  Stepped { after, account, grade, has_freezing_rain, .. } = step_one(before, 75s)
  expect account == Account { ..nothing, droplet_evaporation: account.droplet_evaporation }
  expect is_about(account.droplet_evaporation, 1_015_381, percent: 0.01)
  expect is_about(after.water.droplets, 484_619, percent: 0.01)
  expect after.temperature.is_near(265.623, 0.001)
  expect grade == :light and not has_freezing_rain
}

test "a cloud that freezes within a step, just above -40 °C, leaves no rain" {
  before = air(233.16, 30_000.0, Water { vapor: 394_877, droplets: 1_500_000 })
  Stepped { after, is_listed, .. } = step_one(before, 75s)
  expect after.water == Water { vapor: after.water.vapor, ice: after.water.ice }
  expect is_about(after.water.ice, 1_500_000, percent: 0.01)
  expect after.temperature.is_near(233.658, 0.001) and not is_listed
}

test "rain forms from the droplets that riming leaves, and takes none from it" {
  before = air(263.15, 80_000.0, Water { droplets: 1_000_000, rain: 200_000, snow: 1_000_000 })
  settings = with_rate(only(:riming, 0.004), :rain_formation, 0.001)
  slow = step_one(before, 50s, settings)
  fast = step_one(before, 50s, with_rate(settings, :rain_formation, 1.0))
  expect slow.account == Account { ..nothing, riming: 200_000, rain_formation: 55_000 }
  expect fast.account == Account { ..nothing, riming: 200_000, rain_formation: 800_000 }
  expect fast.after.temperature == slow.after.temperature
  expect plain.step(before, 50s, settings).moved[Int(Process.rain_formation)]
    .is_near(55_000.0, 0.01)
}

test "a trace of rain leaves a light cloud as it is for three hours, with any length of step" {
  before = light_cloud(each(7, 999))
  hours = forecast(before, 3h, each(1s, 10s, 75s))
  Water { droplets, rain, .. } = hours.last().after.water
  expect hours.warning() == (:light, false)
  expect droplets == 300_000 and rain == before.water.rain
}

test "a seed's worth of rain sweeps up a light cloud, and with no seed a trace does" {
  expect forecast(light_cloud(1000), 3h, each(1s, 10s, 75s)).warning() == (:severe, true)
  expect forecast(light_cloud(7), 3h, 75s, Settings { seed_rain: 0 }).warning() == (:severe, true)
}

test "a trace of rain still evaporates and freezes" {
  account = step_one(air(258.15, 80_000.0, Water { rain: 999 }), 75s).account
  expect account.rain_evaporation > 0 and account.rain_freezing > 0
}
