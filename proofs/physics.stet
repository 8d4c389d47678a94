// Bounds on the floats in one cell's step.

part of physics

spec fn melts_nothing(wanted: Wishes) -> Bool {
  wanted.ice_melting == 0.0 and wanted.snow_melting == 0.0
}

spec fn melts_no_unit(wanted: Wishes) -> Bool {
  wanted.ice_melting <= 0.25 and wanted.snow_melting <= 0.25
}

// These wishes leave half of the 0.001 K for rounding them to whole units. No cell holds enough to
// cool it by 400 K.
spec fn fits_wet_bulb(ice: F32, snow: F32, wet_bulb: F64) -> Bool {
  opaque
  (ice <= 0.25 and snow <= 0.25)
    or wet_bulb >= 400.0
    or (F64(ice) + F64(snow)) * F64(freezing_heat) <= wet_bulb + 0.0005
}

spec fn starts_no_ice(wanted: Wishes, water: Water, seed: u32) -> Bool {
  wanted.ice_nucleation == 0.0
    and wanted.droplet_freezing == 0.0
    and (water.ice >= seed or wanted.ice_deposition == 0.0)
    and (water.snow >= seed or (wanted.snow_deposition == 0.0 and wanted.riming == 0.0))
}

spec fn wants_no_other(wanted: Wishes, limited: Wishes) -> Bool {
  every rival: Rival {
    if wanted.get(rival) == 0.0 { limited.get(rival) == 0.0 }
  }
}

spec fn Drive.is_bounded(self) -> Bool {
  -2e9 <= @liquid_spare <= 2e9 and -2e9 <= @ice_spare <= 2e9 and 0.0 <= @freezing <= 1e19
}

spec fn are_amounts(wanted: Wishes) -> Bool {
  every rival: Rival { 0.0 <= wanted.get(rival) <= 2e9 }
}

// The kelvins by which the air cools when these many units evaporate, sublimate and melt.
spec fn cooling(evaporated: F64, sublimated: F64, melted: F64) -> F64 {
  (evaporated + sublimated) * F64(condensation_heat) + (sublimated + melted) * F64(freezing_heat)
}

spec fn cooling_by(wanted: Wishes) -> F64 {
  cooling(
    F64(wanted.droplet_evaporation) + F64(wanted.rain_evaporation),
    F64(wanted.ice_sublimation) + F64(wanted.snow_sublimation),
    F64(wanted.ice_melting) + F64(wanted.snow_melting),
  )
}

// Rounding to whole units, and in the sums, takes less than the margin that melting leaves.
proof fn melting_stops_in_time(cell: Cell, wanted: Wishes, account: Account, water: Water) {
  require cell.is_in_range(),
    are_amounts(wanted),
    account.ice_melting > 0 or account.snow_melting > 0
  require melts_no_unit(wanted)
    or cooling_by(wanted) <= F64(cell.temperature) - F64(freezing_point) - 0.0005
  require every rival: Rival { is_at_most(account.get(rival.process), wanted.get(rival)) }
  require is_explained(cell.water, account, water), water.total() == cell.water.total()
  claim cell.temperature + warming(cell.water, water) >= freezing_point

  both_are_at_most(
    account.droplet_evaporation, wanted.droplet_evaporation, account.rain_evaporation,
    wanted.rain_evaporation,
  )
  both_are_at_most(
    account.ice_sublimation, wanted.ice_sublimation, account.snow_sublimation,
    wanted.snow_sublimation,
  )
  both_are_at_most(
    account.ice_melting, wanted.ice_melting, account.snow_melting, wanted.snow_melting,
  )
  prove not melts_no_unit(wanted)
  evaporated = Int(account.droplet_evaporation) + account.rain_evaporation
  sublimated = Int(account.ice_sublimation) + account.snow_sublimation
  melted = Int(account.ice_melting) + account.snow_melting
  prove evaporated <= max_water, sublimated <= max_water, melted <= max_water
  cooling_is_the_worst(cell.water, water, evaporated, sublimated, melted)
  margin_is_enough(
    cell.temperature,
    warming(cell.water, water),
    F64(evaporated),
    F64(sublimated),
    F64(melted),
    F64(wanted.droplet_evaporation) + F64(wanted.rain_evaporation),
    F64(wanted.ice_sublimation) + F64(wanted.snow_sublimation),
    F64(wanted.ice_melting) + F64(wanted.snow_melting),
  )
}

// Whatever else happens only warms the air.
proof fn cooling_is_the_worst(
  before: Water,
  after: Water,
  evaporated: Int,
  sublimated: Int,
  melted: Int,
) {
  require before.total() <= max_water, after.total() <= max_water
  require 0 <= evaporated <= max_water, 0 <= sublimated <= max_water, 0 <= melted <= max_water
  require after.vapor <= before.vapor + evaporated + sublimated
  require after.ice + after.snow >= before.ice + before.snow - sublimated - melted
  claim F64(warming(before, after))
    >= -1.000_001 * cooling(F64(evaporated), F64(sublimated), F64(melted)) - 1e-9

  condensed = i32(before.vapor) - i32(after.vapor)
  frozen = i32(after.ice + after.snow) - i32(before.ice + before.snow)
  prove F64(F32(condensed) * condensation_heat)
    >= -1.000_000_3 * (F64(evaporated) + F64(sublimated)) * F64(condensation_heat) - 1e-10
  prove F64(F32(frozen) * freezing_heat)
    >= -1.000_000_3 * (F64(sublimated) + F64(melted)) * F64(freezing_heat) - 1e-10
}

proof fn both_are_at_most(first: u32, first_wish: F32, second: u32, second_wish: F32) {
  require 0.0 <= first_wish <= 2e9, 0.0 <= second_wish <= 2e9
  require is_at_most(first, first_wish), is_at_most(second, second_wish)
  claim F64(Int(first) + second) <= (F64(first_wish) + F64(second_wish)) * 1.000_000_3 + 1.3
  claim if first_wish <= 0.25 and second_wish <= 0.25 { first == 0 and second == 0 }
}

proof fn margin_is_enough(
  temperature: F32,
  change: F32,
  evaporated: F64,
  sublimated: F64,
  melted: F64,
  to_evaporate: F64,
  to_sublimate: F64,
  to_melt: F64,
) {
  require 140.0 <= temperature <= 350.0, -3000.0 <= change <= 3000.0
  require 0.0 <= to_evaporate <= 5e9, 0.0 <= evaporated <= to_evaporate * 1.000_000_3 + 1.3
  require 0.0 <= to_sublimate <= 5e9, 0.0 <= sublimated <= to_sublimate * 1.000_000_3 + 1.3
  require 0.0 <= to_melt <= 5e9, 0.0 <= melted <= to_melt * 1.000_000_3 + 1.3
  require cooling(to_evaporate, to_sublimate, to_melt)
    <= F64(temperature) - F64(freezing_point) - 0.0005
  require F64(change) >= -1.000_001 * cooling(evaporated, sublimated, melted) - 1e-9
  claim temperature + change >= freezing_point
}

proof fn wet_bulb_is_close(temperature: F32, spare: F32, warmth: F32) {
  require freezing_point < temperature <= 350.0, -2e9 <= spare <= 2e9
  require 0.0 < warmth, warmth == temperature - freezing_point + spare * condensation_heat
  claim wet_bulb_of(temperature, spare) >= 400.0
    or F64(warmth) <= wet_bulb_of(temperature, spare) + 0.0002
}

proof fn scaled_melting_fits(ice: F32, snow: F32, warmth: F32, wet_bulb: F64) {
  spec demand = (ice + snow) * freezing_heat
  spec scale = scale_to_fit(demand, warmth)

  require 0.0 <= ice <= 2e9, 0.0 <= snow <= 2e9, warmth > 0.0
  require wet_bulb >= 400.0 or F64(warmth) <= wet_bulb + 0.0002

  claim fits_wet_bulb(ice * scale, snow * scale, wet_bulb)

  prove 0.0 <= scale <= 1.0
  if ice + snow > 0.25 and not (wet_bulb >= 400.0) {
    prove 1e-8 <= demand <= 1e4, warmth <= 401.0
    prove F64(demand) * F64(scale) <= F64(warmth) + 5e-5
    prove F64(ice + snow) * F64(freezing_heat) * F64(scale) <= F64(warmth) + 1e-4
    prove (F64(ice * scale) + F64(snow * scale)) * F64(freezing_heat) <= F64(warmth) + 2e-4
  }
}

proof fn whole_units_fit(account: Account, wanted: Wishes, wet_bulb: F64) {
  spec melted = Int(account.ice_melting) + account.snow_melting

  require are_amounts(wanted), melted <= max_water
  require is_at_most(account.ice_melting, wanted.ice_melting)
  require is_at_most(account.snow_melting, wanted.snow_melting)
  require fits_wet_bulb(wanted.ice_melting, wanted.snow_melting, wet_bulb)

  claim melted == 0 or F64(melted) * (0.3337e6 / 1005.0 * 1e-9) <= wet_bulb + 0.001
  claim melted == 0 or wet_bulb >= -0.001

  both_are_at_most(
    account.ice_melting, wanted.ice_melting, account.snow_melting, wanted.snow_melting,
  )
}

proof fn is_at_most_more(units: u32, less: F32, more: F32) {
  require is_at_most(units, less), 0.0 <= less <= more <= 2e9
  claim is_at_most(units, more)
}

proof fn stays_in_range(units: u32) {
  claim if units <= max_water { 0.0 <= F32(units) <= 2e9 }
}

spec fn is_all_vapor(cell: Cell) -> Bool { cell.water == Water { vapor: cell.water.vapor } }

spec fn wants_nothing(wanted: Wishes) -> Bool {
  every rival: Rival { wanted.get(rival) == 0.0 }
}

// At any pressure and any rates, stepping a clear cell would leave it just as it is.
pub proof fn nothing_happens_if_clear(cell: Cell, settings: StepSettings) {
  require is_clear(cell), is_bound_safe(cell.temperature)
  claim identical(step_cell(cell, settings), (cell, Account.by(_ => 0)))

  none_is_spare(cell)
  (liquid, ice) = (over_liquid.saturation(cell.temperature), over_ice.saturation(cell.temperature))
  drive = drive_of(cell, liquid, ice)
  prove is_all_vapor(cell), drive.is_bounded(), drive.liquid_spare <= 0.0
  wanted = wishes(cell, drive, settings)
  prove wants_nothing(wanted)
  (after, account) = settle(cell, wanted, settings)
  prove account == Account.by(_ => 0)
  prove after.water == cell.water
  no_change_no_heat(cell.temperature, after.water)
  unfold step_cell
  unfold settle
}

proof fn no_change_no_heat(temperature: F32, water: Water) {
  require 140.0 <= temperature <= 350.0, water.total() <= max_water
  claim identical(temperature + warming(water, water), temperature)

  unfold warming
}

// A cell's step reads no other settings than these.
pub proof fn only_these_settings_move_water(cell: Cell, a: StepSettings, b: StepSettings) {
  require cell.is_in_range(), identical(a.per_step, b.per_step), identical(a.ice_onset, b.ice_onset)
  require a.rain_threshold == b.rain_threshold, a.snow_threshold == b.snow_threshold
  require a.seed_ice == b.seed_ice, a.seed_target == b.seed_target
  require a.seed_rain == b.seed_rain, a.melt_by_wet_bulb == b.melt_by_wet_bulb
  claim identical(step_cell(cell, a), step_cell(cell, b))

  unfold step_cell
  unfold wishes
}

// The two steps agree in every process but rain formation, and in their temperature.
spec fn differ_only_in_rain(first: (Cell, Account), second: (Cell, Account)) -> Bool {
  identical(first.0.temperature, second.0.temperature)
    and Account { ..first.1, rain_formation: 0 } == Account { ..second.1, rain_formation: 0 }
}

// These settings may differ in `seed_rain` and in the rate of rain formation.
pub proof fn rain_comes_last(cell: Cell, a: StepSettings, b: StepSettings) {
  require cell.is_in_range(), identical(a.ice_onset, b.ice_onset)
  require every rival: Rival {
    identical(a.per_step.get(rival.process), b.per_step.get(rival.process))
  }

  require a.rain_threshold == b.rain_threshold, a.snow_threshold == b.snow_threshold
  require a.seed_ice == b.seed_ice, a.seed_target == b.seed_target
  require a.melt_by_wet_bulb == b.melt_by_wet_bulb
  claim differ_only_in_rain(step_cell(cell, a), step_cell(cell, b))

  unfold step_cell
  unfold wishes
  unfold settle
  unfold transfer
}
