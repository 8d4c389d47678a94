// Judges the icing in one cell. The vector code runs `has_mark` in every lane, so that has no
// branch but the one on the mark, which is known as it's built.

import ./cell { Cell, freezing_point }
import ./settings { StepSettings }

// How bad the icing is, from the mildest to the worst.
pub type Grade = no_icing | light | moderate | severe

pub inline fn Grade.is_at_least(self, other: Grade) -> Bool { Int(self) >= Int(other) }

// What a report notes of a cell. It has the mark of its own grade and those of the milder ones,
// with `icing` for light. The last mark isn't a grade, and says that it has freezing rain.
pub type Mark = icing | moderate | severe | freezing_rain

pub const mark_count = Mark.all.size

// The gas constant of dry air, in J/kg/K.
const gas_constant: F32 = 287.05

pub inline fn has_mark(cell: Cell, mark: Mark, settings: StepSettings) -> Bool {
  match mark {
    :icing => is_icing_likely(cell, settings)
    :moderate => is_severe(cell, settings) | is_moderate(cell, settings)
    :severe => is_severe(cell, settings)
    :freezing_rain => has_freezing_rain(cell, settings)
  }
}

pub inline fn grade_by(has: fn(Mark) -> Bool) -> Grade {
  if not has(:icing) { return :no_icing }
  if has(:severe) { :severe } else if has(:moderate) { :moderate } else { :light }
}

pub fn grade_of(cell: Cell, settings: StepSettings) -> Grade {
  grade_by(mark => has_mark(cell, mark, settings))
}

// Supercooled droplets and freezing rain both turn to ice on whatever they hit.
pub inline fn is_icing_likely(cell: Cell, settings: StepSettings) -> Bool {
  is_wet = liquid_in(cell) > settings.icing_threshold
  ((cell.temperature <= freezing_point) & is_wet) | has_freezing_rain(cell, settings)
}

inline fn has_freezing_rain(cell: Cell, settings: StepSettings) -> Bool {
  (cell.temperature <= freezing_point) & (cell.water.rain > settings.moderate_rain)
}

inline fn is_moderate(cell: Cell, settings: StepSettings) -> Bool {
  (is_icing_likely(cell, settings) & is_content_over(cell, settings.moderate_liquid))
    | has_freezing_rain(cell, settings)
}

inline fn is_severe(cell: Cell, settings: StepSettings) -> Bool {
  is_icing_likely(cell, settings)
    & (is_content_over(cell, settings.severe_liquid) | (cell.water.rain > settings.severe_rain))
}

// The limit is in micrograms per cubic meter. Multiplying it by the divisor saves a division.
inline fn is_content_over(cell: Cell, limit: u32) -> Bool {
  F32(liquid_in(cell)) * cell.pressure > F32(limit) * gas_constant * cell.temperature
}

inline fn liquid_in(cell: Cell) -> u32 { cell.water.droplets.saturating_add(cell.water.rain) }

// Says whether it's the same air, with at least as many droplets and as much rain.
pub spec fn is_no_drier(more: Cell, less: Cell) -> Bool {
  identical(less.temperature, more.temperature)
    and identical(less.pressure, more.pressure)
    and less.water.droplets <= more.water.droplets
    and less.water.rain <= more.water.rain
}

pub proof fn more_is_never_milder(less: Cell, more: Cell, settings: StepSettings) {
  require 1.0 <= less.pressure <= 120_000.0
  claim if is_no_drier(more, less) {
    grade_of(more, settings).is_at_least(grade_of(less, settings))
  }

  if is_no_drier(more, less) {
    content_only_grows(less, more, settings.moderate_liquid)
    content_only_grows(less, more, settings.severe_liquid)
  }
}

proof fn content_only_grows(less: Cell, more: Cell, limit: u32) {
  require identical(less.temperature, more.temperature), identical(less.pressure, more.pressure)
  require 1.0 <= less.pressure <= 120_000.0, liquid_in(less) <= liquid_in(more)
  claim if is_content_over(less, limit) { is_content_over(more, limit) }

  rounding_keeps_order(liquid_in(less), liquid_in(more), less.pressure)
}

proof fn rounding_keeps_order(less: u32, more: u32, pressure: F32) {
  require less <= more, 1.0 <= pressure <= 120_000.0
  claim F32(less) * pressure <= F32(more) * pressure
}
