// How much vapor a cell can give to liquid water or ice, or take from it.

import ./cell { Cell, condensation_heat, freezing_heat, freezing_point }
import ./floats { greater, lesser }
import ./water { gram_per_kg, max_water }

// Magnus's formula gives the saturation pressure at t °C as 611.2 Pa × exp(a × t / (b + t)). The
// constants are the WMO's.
pub data Surface { a: F32, b: F32, heat: F32 }

pub const over_liquid = Surface { a: 17.62, b: 243.12, heat: condensation_heat }
pub const over_ice = Surface { a: 22.46, b: 272.62, heat: condensation_heat + freezing_heat }

const saturation_at_freezing: F32 = 611.2

// The mass of a water molecule over the mean mass of those in dry air.
const mass_ratio: F32 = 0.622

// A surface's saturation pressure at some temperature, and the fraction by which it grows for each
// kelvin.
pub data Saturation { pressure: F32, growth: F32 }

pub spec fn Saturation.is_bounded(self) -> Bool {
  0.0 <= @pressure <= 1e22 and 0.0 <= @growth <= 1.0
}

spec fn Surface.is_water(self) -> Bool { identical(self, over_liquid) or identical(self, over_ice) }

pub inline fn Surface.saturation(self, temperature: F32) -> Saturation {
  claim if @is_water() and 140.0 <= temperature <= 350.0 { result.is_bounded() }

  celsius = temperature - freezing_point
  inverse = 1.0 / (@b + celsius)
  prove if @is_water() and 140.0 <= temperature <= 350.0 {
    0.0 < inverse <= 0.01 and -40.0 <= @a * celsius * inverse <= 40.0
  }

  Saturation {
    pressure: saturation_at_freezing * fast_exp(@a * celsius * inverse),
    growth: @a * @b * inverse * inverse,
  }
}

spec fn is_short(cell: Cell, saturation: Saturation) -> Bool {
  F32(cell.water.vapor) * cell.pressure <= 0.621_99e9 * saturation.pressure
    and cell.water.vapor <= 600 * gram_per_kg
}

// Returns the units of vapor that may settle on the surface. If it's negative, that many may
// evaporate. Moving them warms or cools the air, which shifts the saturation point toward them, so
// this is less than the distance to saturation.
pub inline fn spare_vapor(cell: Cell, surface: Surface, saturation: Saturation) -> F32 {
  spec is_known = cell.is_in_range() and surface.is_water() and saturation.is_bounded()
  claim if is_known { -2e9 <= result <= 2e9 }
  claim if is_known and is_short(cell, saturation) { result <= 0.0 }

  // In air thin enough for water to boil, saturation means air that's all vapor.
  partial_pressure = lesser(saturation.pressure, cell.pressure)
  per_pascal = 1.0 / (cell.pressure - (1.0 - mass_ratio) * partial_pressure)
  saturated = mass_ratio * F32(max_water) * partial_pressure * per_pascal
  growth_per_kelvin = saturation.growth * cell.pressure * per_pascal

  // The usual correction has `saturated` alone, and overshoots in very supersaturated air.
  vapor = F32(cell.water.vapor)
  proof if is_known {
    prove 0.0 <= partial_pressure <= cell.pressure
    prove 0.0 < per_pascal <= 2.0
    prove 0.999_999 <= cell.pressure * per_pascal <= 1.7
    prove 0.0 <= saturated <= 1.1e9
    prove 0.0 <= growth_per_kelvin <= 2.0
    prove 0.0 <= vapor <= 1.1e9
    prove 1.0 <= 1.0 + surface.heat * growth_per_kelvin * greater(vapor, saturated) <= 1e5
    if is_short(cell, saturation) {
      prove vapor <= 6.1e8
      if saturation.pressure < cell.pressure {
        prove F64(vapor) * F64(cell.pressure) <= 0.621_991e9 * F64(partial_pressure) + 1e-20
        prove F64(per_pascal) * F64(cell.pressure) >= 0.999_999
        prove F64(saturated) * F64(cell.pressure) >= 0.621_998e9 * F64(partial_pressure) - 1e-20
        prove cell.water.vapor == 0 or vapor >= 0.9
        prove vapor <= saturated
      } else {
        prove cell.pressure * per_pascal >= 1.6
        prove saturated >= 9e8
      }
    }
  }

  (vapor - saturated) / (1.0 + surface.heat * growth_per_kelvin * greater(vapor, saturated))
}

// Says whether a cell is surely short of saturation over liquid, at a fraction of the cost of
// `spare_vapor`. In ordinary air, it says so of any cell that's a percent or two short.
pub inline fn is_surely_unsaturated(cell: Cell) -> Bool {
  // The bound only holds until the water boils, so the limit on the vapor covers thinner air.
  (F32(cell.water.vapor) * cell.pressure <= vapor_bound(cell.temperature))
    & (cell.water.vapor <= 600 * gram_per_kg)
}

// Saturation takes at least `mass_ratio` of the air's mass, times the saturation pressure over the
// air's. The 16th root of that numerator is nearly a parabola, and this one lies just below it.
inline fn vapor_bound(temperature: F32) -> F32 {
  var bound = temperature.mul_add(-4.475245e-5, 0.04848079).mul_add(temperature, -4.610852)
  for _ in 0..4 { bound *= bound }
  bound
}

// Says whether the parabola really is below, with room for rounding. proved.stet shows that it is
// at every temperature that's accepted.
pub fn is_bound_safe(temperature: F32) -> Bool {
  vapor_bound(temperature) <= 0.621_99e9 * over_liquid.saturation(temperature).pressure
}

pub proof fn none_is_spare(cell: Cell) {
  spec saturation = over_liquid.saturation(cell.temperature)

  require cell.is_in_range(), is_surely_unsaturated(cell), is_bound_safe(cell.temperature)

  claim spare_vapor(cell, over_liquid, saturation) <= 0.0
}

// Returns e to the power x, for x from -40 to 40, with a relative error under 1e-6. Unlike
// `F32.exp` it has no special cases, so it takes about ten vector instructions.
pub inline fn fast_exp(x: F32) -> F32 {
  claim if -40.0 <= x <= 40.0 { 0.0 < result < 1e19 }

  log2_e: F32 = 1.442695

  // Adding 1.5 × 2^23 rounds the power of two to a whole number, which is left in the low bits. The
  // 127 is the bias of a float's exponent, so shifting those bits up gives that power.
  rounder: F32 = 12_582_912.0 + 127.0
  rounded = x.mul_add(log2_e, rounder)
  whole_power = F32.from_bits(rounded.bits() <<% 23)

  // A polynomial through Chebyshev nodes gives 2^fraction, for a fraction from -0.5 to 0.5.
  fraction = x.mul_add(log2_e, rounder - rounded)
  fraction_power = fraction
    .mul_add(0.00133813, 0.009666369)
    .mul_add(fraction, 0.05550381)
    .mul_add(fraction, 0.24022349)
    .mul_add(fraction, 0.6931472)
    .mul_add(fraction, 1.0)
  proof if -40.0 <= x <= 40.0 {
    prove 12_582_980.0 <= rounded <= 12_583_098.0
    prove 1e-19 <= whole_power <= 1e18
    prove -0.8 <= fraction <= 0.8
    prove 0.1 <= fraction_power <= 2.0
  }

  whole_power * fraction_power
}
