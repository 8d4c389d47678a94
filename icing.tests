import random
import ./settings { Settings }
import ./test/plain
import ./test/samples { any_cell, any_settings }
import ./water { Water }

fn grade_in(water: Water, pressure: F32 = 85_000.0, settings: Settings = Settings {}) -> Grade {
  grade_of(Cell { temperature: 265.15, pressure, water }, settings.for_step(0s))
}

test "a grade goes by the liquid in a cubic meter, and not by ice or snow" {
  expect grade_in(Water { droplets: 600_000 }, 100_000.0) == :moderate
  expect grade_in(Water { droplets: 600_000 }, 60_000.0) == :light
  expect grade_in(Water { droplets: 530_000, rain: 10_000 }) == :moderate
  expect grade_in(Water { droplets: 100_000, ice: 2_000_000, snow: 2_000_000 }) == :light
}

test "with limits of 0, one unit is severe in the thinnest air" {
  settings = Settings { icing_threshold: 0, moderate_liquid: 0, severe_liquid: 0 }
  expect grade_in(Water {}, 1.0, settings) == :no_icing
  expect grade_in(Water { droplets: 1 }, 1.0, settings) == :severe
}

test "the most liquid that a cell can hold is light, under the largest limits" {
  most = u32.max_value()
  settings = Settings { moderate_liquid: most, severe_liquid: most }
  expect grade_in(Water { droplets: 1_000_000_000 }, 120_000.0, settings) == :light
}

test "a grade is the plain version's, even just beside a limit" (seed: u64) {
  var rng = random.new(seed), settings = any_settings(edit rng)
  for _ in 0..50 {
    cell = any_cell(edit rng)
    expect plain.allows_grade(cell, grade_of(cell, settings.for_step(0s)), settings)

    near = plain.liquid_content(cell) * (1.0 + 6e-6 * (rng.float() - 0.5))
    limit = u32(near.to_int_clamped(0, u32.max_value()))
    settings.moderate_liquid = limit
    settings.severe_liquid = if rng.chance(0.5) { limit } else { u32.max_value() }
    expect plain.allows_grade(cell, grade_of(cell, settings.for_step(0s)), settings)
  }
}
