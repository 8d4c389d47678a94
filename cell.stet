// One cell of air, the range in which the formulas hold, and the heat that its water releases.

import ./water { Water }

// The temperature is in kelvins, and the pressure is in pascals.
pub data Cell { temperature: F32, pressure: F32, water: Water = Water {} }

pub const freezing_point: F32 = 273.15

// At -40 °C and below, new cloud forms as ice, and no rain forms.
pub const nucleation_point: F32 = 233.15

// Below about 137 K the two saturation formulas cross, which would make ice less stable than water.
pub const min_temperature: F32 = 140.0
pub const max_temperature: F32 = 350.0
pub const min_pressure: F32 = 1.0
pub const max_pressure: F32 = 120_000.0

// The kelvins by which one unit of water warms its cell: the latent heat over the heat capacity of
// air. Deposition releases the sum of the two, so a round trip by any route releases nothing.
pub const condensation_heat = F32(2.501e6 / 1005.0 * 1e-9)
pub const freezing_heat = F32(3.337e5 / 1005.0 * 1e-9)

pub type Fault = temperature | pressure | too_much_water

// Says what's out of range, if anything is. A NaN is out of every range.
pub fn Cell.fault(self) -> Fault? {
  if @is_in_range() { return none }
  if not (min_temperature <= @temperature <= max_temperature) { return :temperature }
  if not (min_pressure <= @pressure <= max_pressure) { return :pressure }
  :too_much_water
}

// Says whether the cell can be stepped. It has no branches, so that it can be vectorized.
pub inline fn Cell.is_in_range(self) -> Bool { @is_air_in_range() & @water.fits() }

internal inline fn Cell.is_air_in_range(self) -> Bool {
  (min_temperature <= @temperature)
    & (@temperature <= max_temperature)
    & (min_pressure <= @pressure)
    & (@pressure <= max_pressure)
}
