// A made-up winter sky over a Nordic forecast area.

import cloudstep { Cell, Grid, Water }
import parallel

pub const levels = 65

// How the cloud lies. In a speckled sky, a quarter of the cells are picked one by one.
pub type Cover = patchy | speckled | overcast | clear

// Whether the grid holds one level after another, or one column after another.
pub type Order = levels | columns

pub type Side = Int where 1 <= it <= 10_000

pub data Sky { width: Side, length: Side, cover: Cover, order: Order }

pub fn Sky.grid(self) -> Grid {
  size = @width * @length * levels
  Grid {
    temperature: parallel.filled_by(size, i => @cell(i).temperature),
    pressure: parallel.filled_by(size, i => @cell(i).pressure),
    vapor: parallel.filled_by(size, i => @cell(i).water.vapor),
    droplets: parallel.filled_by(size, i => @cell(i).water.droplets),
    ice: parallel.filled_by(size, i => @cell(i).water.ice),
    rain: parallel.filled_by(size, i => @cell(i).water.rain),
    snow: parallel.filled_by(size, i => @cell(i).water.snow),
  }
}

inline fn Sky.cell(self, i: Int) -> Cell {
  (column, level) = match @order {
    :levels => (i % (@width * @length), i / (@width * @length))
    :columns => (i / levels, i % levels)
  }

  (x, y, z) = (F32(column % @width), F32(column / @width), F32(level))
  draw = u64(column * levels + level) * 8
  kilometers = 12.0 * (z / F32(levels)).powi(2)
  celsius = 5.0 - 14.0 * y / F32(@length) - 5.0 * kilometers + chance(draw)
  at_ground = 99_000.0 + 3000.0 * wave(x / 137.0 + y / 311.0) + 200.0 * chance(u64(column))
  pressure = at_ground * (-kilometers / 7.5).exp()
  saturated = 0.622e9 * 611.2 * (17.62 * celsius / (243.12 + celsius)).exp() / pressure

  is_cloudy = match @cover {
    :patchy => cloudiness(x, y, z) > 0.43
    :speckled => chance(draw + 1) < 0.25
    :overcast => true
    :clear => false
  }

  water = if is_cloudy {
    Water {
      vapor: units(saturated * (0.97 + 0.06 * chance(draw + 2))),
      droplets: units(600_000.0 * chance(draw + 3)),
      ice: units(80_000.0 * chance(draw + 4)),
      rain: units(100_000.0 * chance(draw + 5)),
      snow: units(400_000.0 * chance(draw + 6)),
    }
  } else {
    Water { vapor: units(saturated * (0.3 + 0.65 * chance(draw + 2))) }
  }

  Cell { temperature: cloudstep.freezing_point + celsius, pressure, water }
}

// Waves that cross make patches which are some tens of columns wide, and about ten levels deep.
fn cloudiness(x: F32, y: F32, z: F32) -> F32 {
  wave(x / 211.0 + y / 467.0 + z / 41.0) * wave(y / 173.0 - x / 590.0 + z / 97.0)
    + 0.4 * wave(x / 61.0 - y / 83.0 + z / 23.0)
}

// A smooth wave from -1 to 1, whose period is 1.
fn wave(phase: F32) -> F32 {
  t = 2.0 * (phase - phase.floor()) - 1.0
  4.0 * t * (1.0 - t.abs())
}

// Returns a number from 0 to 1 that looks random, and depends only on `draw`.
pub fn chance(draw: u64) -> F32 {
  mixed = (draw +% 1) *% 0x9e37_79b9_7f4a_7c15
  F32(((mixed ^ (mixed >> 32)) *% 0xbf58_476d_1ce4_e5b9) >> 40) / F32(1 << 24)
}

fn units(amount: F32) -> u32 { u32(amount.to_int_clamped(0, u32.max_value())) }
