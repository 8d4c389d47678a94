// A made-up winter sky, with the lowest level first.

import cloudstep { Grid }
import random

pub const levels = 65

pub fn winter(columns: Size) -> Grid {
  var rng = random.new(1)
  size = columns * levels
  height = List.filled_by(levels, level => 12.0 * (F64(level) / F64(levels)).powi(2))  // In km.
  temperature =
    List.filled_by(size, i => F32(268.0 + 12.0 * rng.float() - 5.0 * height[i / columns]))
  pressure = List.filled_by(size, i => F32(101_000.0 * (-height[i / columns] / 7.5).exp()))
  vapor = List.filled_by(size, i => {
    t = F64(temperature[i]) - 273.15
    saturated = 0.622e9 * 611.2 * (17.62 * t / (243.12 + t)).exp() / F64(pressure[i])
    u32((saturated * (0.8 + 0.25 * rng.float())).to_int_clamped())
  })

  Grid {
    temperature,
    pressure,
    vapor,
    droplets: List.filled_by(size, _ => u32(rng.below(600_000))),
    ice: List.filled_by(size, _ => u32(rng.below(80_000))),
    rain: List.filled_by(size, _ => u32(rng.below(100_000))),
    snow: List.filled_by(size, _ => u32(rng.below(400_000))),
  }
}
