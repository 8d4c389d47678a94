test "a rate that's negative or isn't finite is refused by name" {
  process = each(Process.all)
  bad = each(-1e-30, F64.nan(), F64.infinity())
  settings = Settings { rates: Rates.by(p => if p == process { bad } else { 1.0 }) }
  expect settings.for_step(60s) fails :bad_rate(process)
}

test "time may stand still, but not run backward" {
  expect Settings {}.for_step(0s).per_step == ByProcess<F32>.by(_ => 0.0)
  expect Settings {}.for_step(0s - 1ms) fails :negative_time
}

test "the largest rate stays finite over a long step" {
  settings = Settings { rates: Rates.by(_ => F64.max_value()) }
  expect settings.for_step(24h).per_step.riming.is_finite()
}

test "the ice onset is checked after the time and the rates" {
  settings = Settings { ice_onset: 0.0, rates: Rates { ..default_rates, riming: -1.0 } }
  expect settings.for_step(0s - 1ms) fails :negative_time
  expect settings.for_step(60s) fails :bad_rate(:riming)
  expect Settings { ice_onset: 0.0 }.for_step(60s) fails :bad_ice_onset
  expect "{SettingError.bad_ice_onset}" == "ice_onset isn't from 233.15 to 273.15 K"
}

test "the settings for grades are checked after the ice onset" {
  settings = Settings { ice_onset: 0.0, severe_rain: 0 }
  expect settings.for_step(60s) fails :bad_ice_onset
  expect Settings { severe_rain: 0 }.for_step(60s) fails :moderate_above_severe
  expect "{SettingError.moderate_above_severe}"
    == "moderate_liquid or moderate_rain is above its severe setting"
}

test "a bad time or rate says what's wrong" {
  expect "{SettingError.negative_time}" == "the time step is negative"
  expect "{SettingError.bad_rate(:riming)}" == "the rate of riming is negative or isn't finite"
}
