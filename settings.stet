// What a forecaster can adjust.

import ./cell { freezing_point, nucleation_point }
import ./water { ByProcess, Process }

// Each rate is for one second. README.md says what it's multiplied by.
pub type Rates = ByProcess<F64>

pub const default_rates = Rates {
  condensation: 0.2,
  ice_nucleation: 0.2,
  ice_deposition: 0.05,
  snow_deposition: 0.005,
  droplet_evaporation: 0.2,
  droplet_freezing: 4e-13,
  riming: 0.003,
  rain_formation: 0.001,
  ice_sublimation: 0.05,
  ice_melting: 0.1,
  snow_formation: 0.001,
  rain_evaporation: 0.001,
  rain_freezing: 5e-8,
  snow_sublimation: 0.005,
  snow_melting: 0.005,
}

pub data Settings {
  rates: Rates = default_rates,
  // Droplets beyond this many units turn to rain, even where there's none to collect them.
  rain_threshold: u32 = 500_000,
  // Less rain than this many units collects no droplets.
  seed_rain: u32 = 1000,
  // Ice beyond this many units clumps into snow.
  snow_threshold: u32 = 50_000,
  // Icing is likely in a cold cell that has more than this many units of droplets and rain.
  icing_threshold: u32 = 50_000,
  // Droplets start to freeze at this many kelvins, which may be from 233.15 to 273.15.
  ice_onset: F32 = 253.15,
  // They start with this many units of ice. In warmer air, less ice or snow than this doesn't grow.
  seed_ice: u32 = 1000,
  // Icing is moderate or severe over these many micrograms of droplets and rain in a cubic meter.
  moderate_liquid: u32 = 600_000,
  severe_liquid: u32 = 1_200_000,
  // A cold cell with more units of rain than this has freezing rain, whose icing is moderate.
  moderate_rain: u32 = 10_000,
  // With more than this, it's severe.
  severe_rain: u32 = 100_000,
  // Ice and snow melt by the wet-bulb temperature, so they outlast some warmth in dry air.
  melt_by_wet_bulb: Bool = false,
}

pub type SettingError = negative_time | bad_rate(Process) | bad_ice_onset | moderate_above_severe

SettingError is Shown {
  fn text(self) -> Text {
    match self {
      :negative_time => "the time step is negative"
      :bad_rate(process) => "the rate of {process.name} is negative or isn't finite"
      :bad_ice_onset => "ice_onset isn't from {nucleation_point} to {freezing_point} K"
      :moderate_above_severe => "moderate_liquid or moderate_rain is above its severe setting"
    }
  }
}

// Settings that have been checked, with each rate multiplied by the length of the step.
pub type StepSettings {
  pub readonly time: Duration = 0s,
  pub readonly per_step: ByProcess<F32> = ByProcess<F32>.by(_ => 0.0),
  pub readonly rain_threshold: u32 = 0,
  pub readonly seed_rain: u32 = 0,
  pub readonly snow_threshold: u32 = 0,
  pub readonly icing_threshold: u32 = 0,
  pub readonly ice_onset: F32 = freezing_point,
  pub readonly seed_ice: u32 = 0,
  // From the onset down, droplets make the ice up to this. It's 0 if the step seeds nothing.
  pub readonly seed_target: u32 = 0,
  pub readonly moderate_liquid: u32 = 0,
  pub readonly severe_liquid: u32 = 0,
  pub readonly moderate_rain: u32 = 0,
  pub readonly severe_rain: u32 = 0,
  pub readonly melt_by_wet_bulb: Bool = false,
}
  claim every process: Process { 0.0 <= @per_step.get(process) <= instant }
  claim @time >= 0s
  claim nucleation_point <= @ice_onset <= freezing_point
  claim @moderate_liquid <= @severe_liquid, @moderate_rain <= @severe_rain

pub fn StepSettings.new() -> StepSettings { StepSettings {} }

// These two say that it came from those settings, in all that moves water and all that judges
// icing.
pub spec fn StepSettings.moves_as(self, settings: Settings, time: Duration) -> Bool {
  seconds = time.float_seconds()
  identical(
    @per_step,
    ByProcess<F32>.by(process => rate_per_step(settings.rates.get(process), seconds)),
  )
    and (@rain_threshold, @snow_threshold) == (settings.rain_threshold, settings.snow_threshold)
    and @seed_rain == settings.seed_rain
    and identical(@ice_onset, settings.ice_onset)
    and @melt_by_wet_bulb == settings.melt_by_wet_bulb
    and @seed_ice == settings.seed_ice
    and @seed_target
      == if time > 0s and settings.rates.droplet_freezing > 0.0 { @seed_ice } else { 0 }
}

pub spec fn StepSettings.grades_as(self, settings: Settings) -> Bool {
  @icing_threshold == settings.icing_threshold
    and (@moderate_liquid, @severe_liquid) == (settings.moderate_liquid, settings.severe_liquid)
    and (@moderate_rain, @severe_rain) == (settings.moderate_rain, settings.severe_rain)
}

// At this rate the least amount that a cell can hold, or the least warmth that can melt a unit,
// already converts all that it can. So capping a rate here changes no result, and keeps every
// product finite.
const instant = 1e9

pub spec fn Settings.is_valid(self) -> Bool {
  @has_valid_rates() and 233.15 <= @ice_onset <= 273.15 and @has_valid_grades()
}

spec fn Settings.has_valid_grades(self) -> Bool {
  @moderate_liquid <= @severe_liquid and @moderate_rain <= @severe_rain
}

spec fn Settings.has_valid_rates(self) -> Bool {
  every process: Process {
    @rates.get(process).is_finite() and @rates.get(process) >= 0.0
  }
}

// Says whether that's really what's wrong with a step's settings or its time.
pub spec fn Settings.is_to_blame(self, time: Duration, error: SettingError) -> Bool {
  match error {
    :negative_time => time < 0s
    :bad_rate(process) => not (@rates.get(process).is_finite() and @rates.get(process) >= 0.0)
    :bad_ice_onset => time >= 0s and @has_valid_rates() and not (233.15 <= @ice_onset <= 273.15)
    :moderate_above_severe => time >= 0s
      and @has_valid_rates()
      and 233.15 <= @ice_onset <= 273.15
      and not @has_valid_grades()
  }
}

internal fn Settings.for_step(self, time: Duration) -> StepSettings fails SettingError {
  claim succeeds == (time >= 0s and @is_valid())
  claim if fails error { @is_to_blame(time, error) }
  claim if succeeds { result.time == time and result.grades_as(self) }
  claim if succeeds { result.moves_as(self, time) }

  if time < 0s { fail :negative_time }
  for process in Process.all {
    rate = @rates.get(process)
    if not rate.is_finite() or rate < 0.0 { fail :bad_rate(process) }
  }

  if not (nucleation_point <= @ice_onset <= freezing_point) { fail :bad_ice_onset }
  if @moderate_liquid > @severe_liquid or @moderate_rain > @severe_rain {
    fail :moderate_above_severe
  }

  seconds = time.float_seconds()
  prove seconds.is_finite(), seconds >= 0.0
  prove every process: Process {
    0.0 <= rate_per_step(@rates.get(process), seconds) <= instant
  }

  // This can't go by `per_step`, where a rate that's tiny is rounded to 0.
  is_seeding = time > 0s and @rates.droplet_freezing > 0.0
  StepSettings {
    time,
    per_step: ByProcess<F32>.by(process => rate_per_step(@rates.get(process), seconds)),
    rain_threshold: @rain_threshold,
    seed_rain: @seed_rain,
    snow_threshold: @snow_threshold,
    icing_threshold: @icing_threshold,
    ice_onset: @ice_onset,
    seed_ice: @seed_ice,
    seed_target: if is_seeding { @seed_ice } else { 0 },
    moderate_liquid: @moderate_liquid,
    severe_liquid: @severe_liquid,
    moderate_rain: @moderate_rain,
    severe_rain: @severe_rain,
    melt_by_wet_bulb: @melt_by_wet_bulb,
  }
}

fn rate_per_step(rate: F64, seconds: F64) -> F32 {
  claim if rate.is_finite() and rate >= 0.0 and seconds.is_finite() and seconds >= 0.0 {
    0.0 <= result <= instant
  }

  F32(min(rate * seconds, instant))
}
