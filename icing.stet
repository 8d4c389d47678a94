// Judges the icing in one cell. The vector code runs these in every lane, so they have no branches.

import ./cell { Cell, freezing_point }
import ./settings { StepSettings }

// Supercooled droplets and freezing rain both turn to ice on whatever they hit.
pub inline fn is_icing_likely(cell: Cell, settings: StepSettings) -> Bool {
  is_wet = liquid_in(cell) > settings.icing_threshold
  ((cell.temperature <= freezing_point) & is_wet) | has_freezing_rain(cell, settings)
}

inline fn has_freezing_rain(cell: Cell, settings: StepSettings) -> Bool {
  (cell.temperature <= freezing_point) & (cell.water.rain > settings.moderate_rain)
}

inline fn liquid_in(cell: Cell) -> u32 { cell.water.droplets.saturating_add(cell.water.rain) }
