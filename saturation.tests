import ./water { Water }

test "the fast exponential is within its stated error" {
  for i in -4000..=4000 {
    x = F32(i) / 100.0
    expect (F64(fast_exp(x)) / F64(x).exp()).is_near(1.0, 1e-6)
  }
}

fn spare_at(temperature: F32, vapor: u32, surface: Surface) -> F32 {
  cell = Cell { temperature, pressure: 100_000.0, water: Water { vapor } }
  spare_vapor(cell, surface, surface.saturation(temperature))
}

// The pressures are those of the standard tables, and not from Magnus's formula.
test "air is saturated within half a percent of the published vapor pressures" {
  (temperature, surface, pascals) = each(
    (F32(303.15), over_liquid, 4247.0),
    (F32(293.15), over_liquid, 2339.0),
    (F32(273.15), over_liquid, 611.2),
    (F32(263.15), over_liquid, 286.5),
    (F32(263.15), over_ice, 259.9),
    (F32(233.15), over_ice, 12.84),
  )
  saturated = 0.622e9 * pascals / (100_000.0 - 0.378 * pascals)
  expect spare_at(temperature, u32((saturated * 0.995).to_int_clamped()), surface) < 0.0
  expect spare_at(temperature, u32((saturated * 1.005).to_int_clamped()), surface) > 0.0
}

test "cold air can be too dry for droplets and still feed ice" {
  expect spare_at(258.15, 1_100_000, over_liquid) < 0.0 < spare_at(258.15, 1_100_000, over_ice)
}

test "even air that's all vapor is warmed by less than 20 K" {
  temperature = each(F32(140.0), 273.15, 300.0)
  expect 0.0 < spare_at(temperature, max_water, over_liquid) * condensation_heat < 20.0
}

test "the quick test passes ordinary air that's 2% short of saturation" {
  temperature = F32(each(200..295))
  dry = Cell { temperature, pressure: 100_000.0 }
  t = temperature - freezing_point
  pascals = 611.2 * (17.62 * t / (243.12 + t)).exp()
  vapor = u32((0.98 * 0.622e9 * pascals / (100_000.0 - 0.378 * pascals)).to_int_clamped())
  expect is_surely_unsaturated(Cell { ..dry, water: Water { vapor } })
}
