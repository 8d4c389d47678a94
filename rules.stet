// The rules that one cell's step has to obey, whatever the formulas are. Only claims use these.

import ./cell { Cell }
import ./saturation { over_liquid, spare_vapor }
import ./settings { Settings }
import ./transfer { brought_to, droplets_left_by, is_explained }
import ./water { Account, Water }

// A rule that's listed here has to be proved of `step_cell`, and is then part of `is_step`.
pub spec fn obeys_rules(before: Cell, account: Account, after: Cell, settings: Settings) -> Bool {
  is_sound(before, account, after)
    and waits_for_onset(before, account, after, settings.ice_onset, settings.seed_ice)
    and rains_only_if_crowded(before, account, after, settings.rain_threshold, settings.seed_rain)
    and if settings.melt_by_wet_bulb { heeds_wet_bulb(before, account, after) }
}

// What a step may do to a cell, whatever the rates are.
spec fn is_sound(before: Cell, account: Account, after: Cell) -> Bool {
  opaque
  after.water.total() == before.water.total()
    and is_explained(before.water, account, after.water)
    and identical(after.pressure, before.pressure)
    and after.temperature.is_finite()
    and if account.ice_melting > 0
        or account.snow_melting > 0
        or has_thawed(before.water, account, after.water) {
          before.temperature > 273.15 and after.temperature >= 273.15
        }
    and if before.temperature <= 233.15 {
      brought_to(:rain, account) == 0 and after.water.rain <= before.water.rain
    }
}

// A cell that gains more liquid than condensed has melted something, whichever process did it.
spec fn has_thawed(before: Water, account: Account, after: Water) -> Bool {
  Int(after.droplets) + after.rain > Int(before.droplets) + before.rain + account.condensation
}

// Air that's warmer than the onset starts no ice, and grows no trace of it. So it freezes nothing
// unless it holds rain, or a seed's worth of ice or of snow.
spec fn waits_for_onset(
  before: Cell,
  account: Account,
  after: Cell,
  onset: F32,
  seed: u32,
) -> Bool {
  opaque
  Water { ice, rain, snow, .. } = before.water
  if before.temperature > onset {
    account.droplet_freezing == 0
      and (ice >= seed or account.ice_deposition == 0)
      and (snow >= seed or (account.snow_deposition == 0 and account.riming == 0))
      and if rain == 0 and ice < seed and snow < seed {
        Int(after.water.ice) + after.water.snow <= Int(ice) + snow
      }
  }
}

// Without a seed's worth of rain to collect them, droplets only turn to rain if more than the
// threshold are left when the others have evaporated, frozen or rimed.
spec fn rains_only_if_crowded(
  before: Cell,
  account: Account,
  after: Cell,
  threshold: u32,
  seed: u32,
) -> Bool {
  opaque
  if before.water.rain < max(seed, 1) and droplets_left_by(account, before.water) <= threshold {
    account.rain_formation == 0
      and after.water.rain <= Int(before.water.rain) + account.snow_melting
  }
}

// Nothing melts where the wet bulb is below freezing, and elsewhere melting cools the air by no
// more than the wet bulb is above it. Each has 0.001 K for rounding.
spec fn heeds_wet_bulb(before: Cell, account: Account, after: Cell) -> Bool {
  opaque
  spare = spare_vapor(before, over_liquid, over_liquid.saturation(before.temperature))
  wet_bulb = wet_bulb_of(before.temperature, spare)
  melted = Int(account.ice_melting) + account.snow_melting
  if wet_bulb < -0.001 {
    melted == 0 and not has_thawed(before.water, account, after.water)
  } else {
    melted == 0 or F64(melted) * (0.3337e6 / 1005.0 * 1e-9) <= wet_bulb + 0.001
  }
}

// In °C, given the excess over liquid, or the deficit as a negative number.
pub spec fn wet_bulb_of(temperature: F32, spare: F32) -> F64 {
  F64(temperature) - 273.15 + F64(spare) * (2.501e6 / 1005.0 * 1e-9)
}
