// One cell's step. The vector code runs its stages in every lane, so each is inlined, and each `if`
// only chooses between values.
//
// It follows "The formulas" in README.md. The table's rows are in `by_formulas`, but for rain's,
// which is `forming_rain`. Limits 1 and 2 are `limit_by_saturation`, 3 is `limit_by_heat`, and 4 is
// in `transfer`.

part proofs/physics

import ./cell { Cell, condensation_heat, freezing_heat, freezing_point, nucleation_point }
import ./floats { greater, lesser }
import ./rivals { Rival, Wishes }
import ./rules { obeys_rules, wet_bulb_of }
import ./saturation {
  Saturation, fast_exp, is_bound_safe, is_surely_unsaturated, none_is_spare, over_ice, over_liquid,
  spare_vapor,
}
import ./settings { Settings, StepSettings }
import ./transfer { droplets_left_by, is_at_most, is_explained, scale_to_fit, transfer }
import ./water { Account, Process, Water, gram_per_kg, max_water }

// Bigg's law: drops freeze e^0.66 times as fast for each kelvin of supercooling. It's followed down
// to -50 °C, and is constant from there.
const freezing_growth: F32 = 0.66
const max_supercooling: F32 = 50.0

// In Kessler's scheme, 1 g/kg of rain collects droplets this many times as fast as crowded ones
// merge.
const collection: F32 = 5.0

// Freezing and melting stop this many kelvins short of the freezing point, which is far more than
// rounding can add, so that neither carries a cell across it.
const freezing_margin: F32 = 0.001

// What drives a cell's processes: its spare vapor over each surface, and how much faster than their
// rates its drops freeze.
pub data Drive { liquid_spare: F32, ice_spare: F32, freezing: F32 }

// Returns a cell as it is after a step, and the account of what moved. It defines what every cell
// of a grid gets. Keep its stages the same as those of `Round.step`.
pub fn step_cell(cell: Cell, settings: StepSettings) -> (Cell, Account) {
  require cell.is_in_range()
  claim never panics
  claim terminates
  claim identical(result.0.pressure, cell.pressure)
  claim every given: Settings {
    if settings.moves_as(given, settings.time) { obeys_rules(cell, result.1, result.0, given) }
  }

  (liquid, ice) = (over_liquid.saturation(cell.temperature), over_ice.saturation(cell.temperature))
  drive = drive_of(cell, liquid, ice)
  wanted = wishes(cell, drive, settings)
  (after, account) = settle(cell, wanted, settings)
  proof if settings.melt_by_wet_bulb {
    whole_units_fit(account, wanted, wet_bulb_of(cell.temperature, drive.liquid_spare))
  }

  (after, account)
}

pub inline fn drive_of(cell: Cell, liquid: Saturation, ice: Saturation) -> Drive {
  claim if cell.is_in_range() and liquid.is_bounded() and ice.is_bounded() { result.is_bounded() }

  is_cold = cell.temperature <= freezing_point
  supercooling = lesser(freezing_point - cell.temperature, max_supercooling)

  // Above freezing, ice is wet. It doesn't grow, and it evaporates as liquid does.
  liquid_spare = spare_vapor(cell, over_liquid, liquid)
  Drive {
    liquid_spare,
    ice_spare: if is_cold { spare_vapor(cell, over_ice, ice) } else { lesser(liquid_spare, 0.0) },
    freezing: if is_cold { fast_exp(freezing_growth * supercooling) } else { 0.0 },
  }
}

// Returns the units that each rival would move if there were water and heat enough for all.
pub inline fn wishes(cell: Cell, drive: Drive, settings: StepSettings) -> Wishes {
  spec is_known = cell.is_in_range() and drive.is_bounded()
  claim if cell.temperature <= freezing_point { melts_nothing(result) }
  claim if is_known and cell.temperature > settings.ice_onset {
    starts_no_ice(result, cell.water, settings.seed_ice)
  }

  claim if is_known and settings.melt_by_wet_bulb {
    fits_wet_bulb(
      result.ice_melting,
      result.snow_melting,
      wet_bulb_of(cell.temperature, drive.liquid_spare),
    )
  }

  claim if is_known { are_amounts(result) }
  claim if is_known and is_all_vapor(cell) and drive.liquid_spare <= 0.0 { wants_nothing(result) }

  limit_by_saturation(by_formulas(cell, drive, settings), drive)
}

// Returns the units that each rival would move by itself, in the order of README.md's table.
inline fn by_formulas(cell: Cell, drive: Drive, settings: StepSettings) -> Wishes {
  spec is_known = cell.is_in_range() and drive.is_bounded()
  claim if is_known { are_amounts(result) } by {
    prove every rival: Rival { 0.0 <= result.get(rival) <= 2e9 } by { cases rival }
  }

  claim if is_known and is_all_vapor(cell) and drive.liquid_spare <= 0.0 {
    wants_nothing(result)
  } by {
    prove every rival: Rival { result.get(rival) == 0.0 } by { cases rival }
  }

  rate = settings.per_step
  (droplets, ice) = (F32(cell.water.droplets), F32(cell.water.ice))
  (rain, snow) = (F32(cell.water.rain), F32(cell.water.snow))
  (liquid_excess, liquid_deficit) = excess_and_deficit(drive.liquid_spare)
  (ice_excess, ice_deficit) = excess_and_deficit(drive.ice_spare)

  is_cold = cell.temperature <= freezing_point
  is_very_cold = cell.temperature <= nucleation_point
  can_ice_grow = can_grow(cell.water.ice, cell, settings)
  can_snow_grow = can_grow(cell.water.snow, cell, settings)
  (ice_melting, snow_melting) = melting(cell, drive.liquid_spare, settings)

  Wishes {
    condensation: if is_very_cold { 0.0 } else { part(rate.condensation, liquid_excess) },
    ice_nucleation: if is_very_cold { part(rate.ice_nucleation, liquid_excess) } else { 0.0 },
    ice_deposition: if can_ice_grow {
      part(rate.ice_deposition * grams(ice), ice_excess)
    } else {
      0.0
    },
    snow_deposition: if can_snow_grow {
      part(rate.snow_deposition * grams(snow), ice_excess)
    } else {
      0.0
    },
    // A form that has nothing left to evaporate mustn't crowd out one that has.
    droplet_evaporation: lesser(part(rate.droplet_evaporation, liquid_deficit), droplets),
    rain_evaporation: lesser(part(rate.rain_evaporation * grams(rain), liquid_deficit), rain),
    ice_sublimation: lesser(part(rate.ice_sublimation * grams(ice), ice_deficit), ice),
    snow_sublimation: lesser(part(rate.snow_sublimation * grams(snow), ice_deficit), snow),
    droplet_freezing: freezing_droplets(cell, drive.freezing, settings),
    rain_freezing: part(rate.rain_freezing * drive.freezing, rain),
    riming: if is_cold & can_snow_grow { part(rate.riming * grams(snow), droplets) } else { 0.0 },
    ice_melting,
    snow_melting,
    snow_formation: part(rate.snow_formation, beyond(cell.water.ice, settings.snow_threshold)),
  }
}

// Says whether this many units of ice, or of snow, may grow. Each grows in proportion to itself, so
// any trace that could grow would freeze the whole cloud.
inline fn can_grow(units: u32, cell: Cell, settings: StepSettings) -> Bool {
  (cell.temperature <= settings.ice_onset) | (units >= settings.seed_ice)
}

// Returns the units of droplets that want to freeze. From the onset down, that's at least the seed.
inline fn freezing_droplets(cell: Cell, freezing: F32, settings: StepSettings) -> F32 {
  spec is_known = cell.is_in_range() and 0.0 <= freezing <= 1e19
  claim if is_known { 0.0 <= result <= 2e9 }
  claim if is_known and cell.water.droplets == 0 { result == 0.0 }

  seed = missing_ice(cell.water, settings.seed_target)
  if cell.temperature <= settings.ice_onset {
    greater(part(settings.per_step.droplet_freezing * freezing, F32(cell.water.droplets)), seed)
  } else {
    0.0
  }
}

// Returns the units of ice and of snow that want to melt.
inline fn melting(cell: Cell, liquid_spare: F32, settings: StepSettings) -> (F32, F32) {
  spec is_known = cell.is_in_range() and -2e9 <= liquid_spare <= 2e9
  claim if cell.temperature <= freezing_point { result.0 == 0.0 and result.1 == 0.0 }
  claim if is_known { 0.0 <= result.0 <= 2e9 and 0.0 <= result.1 <= 2e9 }
  claim if is_known and is_all_vapor(cell) { result.0 == 0.0 and result.1 == 0.0 }
  claim if is_known and settings.melt_by_wet_bulb {
    fits_wet_bulb(result.0, result.1, wet_bulb_of(cell.temperature, liquid_spare))
  }

  // With the setting off, neither heat counts. Choosing between two formulas instead would keep the
  // lanes from being vectorized.
  vapor_heat = if settings.melt_by_wet_bulb { condensation_heat } else { 0.0 }
  melting_heat = if settings.melt_by_wet_bulb { freezing_heat } else { 0.0 }
  degrees = cell.temperature - freezing_point + liquid_spare * vapor_heat

  // Cold air melts nothing, even if it's so supersaturated that its wet bulb is above freezing.
  warmth = if cell.temperature <= freezing_point { 0.0 } else { greater(degrees, 0.0) }
  ice = part(settings.per_step.ice_melting * warmth, F32(cell.water.ice))
  snow = part(settings.per_step.snow_melting * warmth, F32(cell.water.snow))

  scale = scale_to_fit((ice + snow) * melting_heat, warmth)
  proof if is_known and settings.melt_by_wet_bulb {
    if warmth > 0.0 {
      wet_bulb_is_close(cell.temperature, liquid_spare, warmth)
      scaled_melting_fits(ice, snow, warmth, wet_bulb_of(cell.temperature, liquid_spare))
    } else {
      prove ice * scale == 0.0, snow * scale == 0.0
    }
  }

  (ice * scale, snow * scale)
}

// Limits 1 and 2. Scales back the vapor that settles or evaporates, so that it doesn't carry the
// air past saturation.
inline fn limit_by_saturation(wanted: Wishes, drive: Drive) -> Wishes {
  spec is_known = are_amounts(wanted) and drive.is_bounded()
  claim if is_known { wants_no_other(wanted, result) }
  claim if is_known { are_amounts(result) } by {
    prove every rival: Rival { 0.0 <= result.get(rival) <= 2e9 } by { cases rival }
  }

  (liquid_excess, liquid_deficit) = excess_and_deficit(drive.liquid_spare)
  (ice_excess, ice_deficit) = excess_and_deficit(drive.ice_spare)

  // Limit 1: ice and snow share the distance to saturation over ice. They either both grow or both
  // shrink, so one scale serves for each case.
  deposited = wanted.ice_deposition + wanted.snow_deposition
  sublimated = wanted.ice_sublimation + wanted.snow_sublimation
  ice_scale = scale_to_fit(
    deposited + wanted.ice_sublimation + wanted.snow_sublimation,
    drive.ice_spare.abs(),
  )

  // Limit 2: everything shares the longer of the two distances.
  settling_scale = scale_to_fit(
    wanted.condensation + wanted.ice_nucleation + deposited * ice_scale,
    greater(liquid_excess, ice_excess),
  )
  evaporating_scale = scale_to_fit(
    wanted.droplet_evaporation + wanted.rain_evaporation + sublimated * ice_scale,
    greater(liquid_deficit, ice_deficit),
  )

  Wishes {
    ..wanted,
    condensation: wanted.condensation * settling_scale,
    ice_nucleation: wanted.ice_nucleation * settling_scale,
    ice_deposition: wanted.ice_deposition * ice_scale * settling_scale,
    snow_deposition: wanted.snow_deposition * ice_scale * settling_scale,
    droplet_evaporation: wanted.droplet_evaporation * evaporating_scale,
    rain_evaporation: wanted.rain_evaporation * evaporating_scale,
    ice_sublimation: wanted.ice_sublimation * ice_scale * evaporating_scale,
    snow_sublimation: wanted.snow_sublimation * ice_scale * evaporating_scale,
  }
}

// Serves the rivals as far as the cell's heat and water allow, and then forms rain from the
// droplets that stay.
pub inline fn settle(cell: Cell, wanted: Wishes, settings: StepSettings) -> (Cell, Account) {
  require cell.water.total() <= max_water
  claim every process: Process { result.1.get(process) <= cell.water.total() }
  claim if cell.is_in_range() and are_amounts(wanted) {
    every rival: Rival {
      if wanted.get(rival) == 0.0 { result.1.get(rival.process) == 0 }
    }
  }

  claim if cell.is_in_range() and are_amounts(wanted) {
    is_at_most(result.1.ice_melting, wanted.ice_melting)
      and is_at_most(result.1.snow_melting, wanted.snow_melting)
  }

  claim if cell.temperature <= nucleation_point { result.1.rain_formation == 0 }
  claim if cell.water.rain < max(settings.seed_rain, 1)
      and droplets_left_by(result.1, cell.water) <= settings.rain_threshold {
    result.1.rain_formation == 0
  }

  claim if cell.is_in_range() { result.0.temperature.is_finite() }
  claim if cell.is_in_range() and are_amounts(wanted) and cell.temperature > freezing_point {
    (result.1.ice_melting == 0 and result.1.snow_melting == 0)
      or result.0.temperature >= freezing_point
  }

  limited = limit_by_heat(cell, wanted)
  (water, account) = transfer(cell.water, limited, staying => forming_rain(cell, staying, settings))
  proof if cell.is_in_range() and are_amounts(wanted) {
    is_at_most_more(account.ice_melting, limited.ice_melting, wanted.ice_melting)
    is_at_most_more(account.snow_melting, limited.snow_melting, wanted.snow_melting)
  }

  proof if cell.is_in_range() and are_amounts(wanted) and cell.temperature > freezing_point {
    if account.ice_melting > 0 or account.snow_melting > 0 {
      melting_stops_in_time(cell, limited, account, water)
    }
  }

  (Cell { ..cell, temperature: cell.temperature + warming(cell.water, water), water }, account)
}

// Limit 3. Scales back freezing that would warm the cell past the freezing point, and melting that
// would cool it past that. The heat of the vapor that settles or evaporates is counted first.
inline fn limit_by_heat(cell: Cell, wanted: Wishes) -> Wishes {
  claim if melts_nothing(wanted) { melts_nothing(result) }
  claim if cell.is_in_range() and wants_nothing(wanted) { wants_nothing(result) }
  claim if cell.is_in_range() and are_amounts(wanted) { wants_no_other(wanted, result) }
  claim if cell.is_in_range() and are_amounts(wanted) { are_amounts(result) }
  claim if cell.is_in_range() and are_amounts(wanted) {
    result.ice_melting <= wanted.ice_melting and result.snow_melting <= wanted.snow_melting
  }

  claim if cell.is_in_range() and are_amounts(wanted) and cell.temperature > freezing_point {
    melts_no_unit(result)
      or cooling_by(result) <= F64(cell.temperature) - F64(freezing_point) - 0.0005
  }

  deposited = wanted.ice_nucleation + wanted.ice_deposition + wanted.snow_deposition
  evaporated = wanted.droplet_evaporation + wanted.rain_evaporation
  sublimated = wanted.ice_sublimation + wanted.snow_sublimation
  room = if cell.temperature <= freezing_point {
    freezing_point
      - cell.temperature
      - wanted.condensation * over_liquid.heat
      - deposited * over_ice.heat
  } else {
    cell.temperature - freezing_point - evaporated * over_liquid.heat - sublimated * over_ice.heat
  }

  // A cell never both freezes and melts, so one scale serves for each case.
  frozen = wanted.droplet_freezing + wanted.riming + wanted.rain_freezing
  melted = wanted.ice_melting + wanted.snow_melting
  scale = scale_to_fit((frozen + melted) * freezing_heat, greater(room - freezing_margin, 0.0))

  // Rounding takes little of the margin. Far less than a unit may underflow, but moves nothing.
  proof if cell.is_in_range() and are_amounts(wanted) {
    prove 0.0 <= scale <= 1.0, 0.0 <= frozen <= 7e9, 0.0 <= melted <= 5e9
    if cell.temperature > freezing_point and melted > 0.25 {
      demand = (frozen + melted) * freezing_heat
      available = greater(room - freezing_margin, 0.0)
      prove 1e-8 <= demand <= 1e4, -1e5 <= room <= 77.0
      if available == 0.0 {
        prove scale == 0.0
      } else {
        prove F64(demand) * F64(scale) <= F64(available) + 2e-5
        prove F64(melted) * F64(freezing_heat) * F64(scale) <= F64(available) + 5e-5
        prove (F64(wanted.ice_melting * scale) + F64(wanted.snow_melting * scale))
            * F64(freezing_heat)
          <= F64(available) + 1e-4
        prove evaporated <= 4e7, sublimated <= 4e7
        prove cooling(F64(evaporated), F64(sublimated), 0.0) + F64(available)
          <= F64(cell.temperature) - F64(freezing_point) - 0.0009
      }
    }
  }

  Wishes {
    ..wanted,
    droplet_freezing: wanted.droplet_freezing * scale,
    riming: wanted.riming * scale,
    rain_freezing: wanted.rain_freezing * scale,
    ice_melting: wanted.ice_melting * scale,
    snow_melting: wanted.snow_melting * scale,
  }
}

// Returns the units of the droplets that stay which want to turn to rain. It forms from crowded
// ones, and by sweeping up others as it falls.
inline fn forming_rain(cell: Cell, staying: u32, settings: StepSettings) -> F32 {
  claim if cell.water.rain <= max_water and staying <= max_water { 0.0 <= result <= 2e9 }
  claim if cell.temperature <= nucleation_point { result == 0.0 }
  claim if cell.water.rain <= max_water and staying == 0 { result == 0.0 }
  claim if cell.water.rain < max(settings.seed_rain, 1)
      and staying <= min(settings.rain_threshold, max_water) {
    result == 0.0
  }

  // Rain collects in proportion to itself, so any trace that could collect would take the cloud.
  collector = if cell.water.rain >= settings.seed_rain { cell.water.rain } else { 0 }
  crowded = beyond(staying, settings.rain_threshold)
  collectable = crowded + collection * grams(F32(collector)) * F32(staying)
  if cell.temperature <= nucleation_point {
    0.0
  } else {
    lesser(settings.per_step.rain_formation * collectable, F32(staying))
  }
}

// The heat comes from the whole units that really moved, and not from what was wanted.
inline fn warming(before: Water, after: Water) -> F32 {
  require before.total() <= max_water, after.total() <= max_water
  claim -3000.0 <= result <= 3000.0

  condensed = i32(before.vapor) - i32(after.vapor)
  frozen = i32(after.ice + after.snow) - i32(before.ice + before.snow)
  F32(condensed) * condensation_heat + F32(frozen) * freezing_heat
}

// Says whether a cell is in range and sure to be left as it is, whatever the settings, because it
// holds only vapor, and too little of that to condense.
pub inline fn is_clear(cell: Cell) -> Bool {
  claim if result { cell.is_in_range() }

  Water { droplets, ice, rain, snow, .. } = cell.water
  ((droplets | ice | rain | snow) == 0) & cell.is_air_in_range() & is_surely_unsaturated(cell)
}

// Neither is negative, and at least one is 0.
inline fn excess_and_deficit(spare: F32) -> (F32, F32) {
  (greater(spare, 0.0), greater(-spare, 0.0))
}

// However fast a process is, it takes no more than the whole.
inline fn part(fraction: F32, whole: F32) -> F32 {
  claim if fraction >= 0.0 and 0.0 <= whole <= 2e9 { 0.0 <= result <= whole }
  claim if fraction == 0.0 and 0.0 <= whole <= 2e9 { result == 0.0 }

  lesser(fraction, 1.0) * whole
}

// This subtracts whole units, since a float can't tell two large amounts apart.
inline fn beyond(amount: u32, threshold: u32) -> F32 {
  claim if amount <= max_water { 0.0 <= result <= 2e9 }
  claim if amount <= threshold { result == 0.0 }

  proof stays_in_range(amount.saturating_sub(threshold))
  F32(amount.saturating_sub(threshold))
}

// What the ice lacks of the target, as far as there are droplets to make it up.
inline fn missing_ice(water: Water, target: u32) -> F32 {
  claim if water.droplets <= max_water { 0.0 <= result <= 2e9 }
  claim if water.droplets == 0 { result == 0.0 }

  units = min(target.saturating_sub(water.ice), water.droplets)
  proof stays_in_range(units)
  F32(units)
}

inline fn grams(units: F32) -> F32 { units * (1.0 / F32(gram_per_kg)) }
