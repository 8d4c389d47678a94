// Draws cells and settings from all that's accepted, favoring the edges.

import cloudstep { Cell, Process, Rates, Settings, Water, default_rates }
import random { Rng }
import ./plain

pub fn any_cell(edit rng: Rng) -> Cell {
  temperature = match rng.below(6) {
    0 => one_of(edit rng, [140.0, 223.15, 233.15, 273.15, 350.0])
    1 => 273.15 + spread(edit rng, 1e-5, 10.0)
    2 => 273.15 - spread(edit rng, 1e-5, 50.0)
    3 => 220.0 + 85.0 * rng.float()
    else => 140.0 + 210.0 * rng.float()
  }

  pressure = match rng.below(4) {
    0 => one_of(edit rng, [1.0, 120_000.0])
    1 => spread(edit rng, 1.0, 119_999.0)
    else => 20_000.0 + 85_000.0 * rng.float()
  }

  // Half of the cells are near saturation, where the most processes compete.
  var amounts = List.filled_by(5, _ => any_amount(edit rng))
  if rng.chance(0.5) {
    amounts[0] = (saturation(temperature, pressure) * (0.7 + 0.4 * rng.float())).to_int_clamped(0)
  }

  var left = 1_000_000_000
  for edit amount in amounts {
    amount = min(amount, left)
    left -= amount
  }

  water = Water {
    vapor: u32(amounts[0]),
    droplets: u32(amounts[1]),
    ice: u32(amounts[2]),
    rain: u32(amounts[3]),
    snow: u32(amounts[4]),
  }

  Cell { temperature: F32(temperature), pressure: F32(pressure), water }
}

// Draws warm air with ice and snow, whose wet-bulb temperature is as little above `celsius` as a
// whole unit of vapor allows. In thin or hot air, that may take all the vapor that fits, or none.
pub fn any_thaw(edit rng: Rng, celsius: F64) -> Cell {
  drawn = any_cell(edit rng)
  var cell = Cell { ..drawn, temperature: F32(273.15 + spread(edit rng, 1e-3, 16.0)) }
  cell.water.ice = u32(1 + any_amount(edit rng) / 8)
  cell.water.snow = u32(1 + any_amount(edit rng) / 8)
  cell.water.droplets /= 8
  cell.water.rain /= 8

  var too_dry = -1, enough = 600_000_000
  while enough - too_dry > 1 {
    vapor = (too_dry + enough) / 2
    cell.water.vapor = u32(vapor)
    if plain.wet_bulb(cell) < celsius { too_dry = vapor } else { enough = vapor }
  }

  cell.water.vapor = u32(enough)
  cell
}

// Draws cloud and clear air by turns, in stretches from one cell long to hundreds. Like real air,
// some stretches lack a form of water, or hold only a little of it.
pub fn any_sky(edit rng: Rng, size: Size) -> List<Cell> {
  var cells = List<Cell>()
  while cells.size < size {
    length = min(spread(edit rng, 1.0, 600.0).to_int_clamped(1), size - cells.size)
    kind = rng.below(4)
    limits = List.filled_by(4, _ => if kind == 0 { one_of(edit rng, limit_choices) } else { 0.0 })
    for _ in 0..length {
      cells.push(if kind == 1 { any_cell(edit rng) } else { weather(edit rng, limits) })
    }
  }

  cells
}

const limit_choices: List<F64> = [0.0, 200.0, 60_000.0, 600_000.0, 20_000_000.0]

// Draws air that's at most a little over saturation, with no more of each other form than its
// limit.
fn weather(edit rng: Rng, limits: [F64]) -> Cell {
  temperature = 200.0 + 100.0 * rng.float()
  pressure = 20_000.0 + 85_000.0 * rng.float()
  vapor = saturation(temperature, pressure) * (1.001 - spread(edit rng, 1e-4, 1.0))
  amounts = limits.map(limit => u32((limit * rng.float()).to_int_clamped()))
  water = Water {
    vapor: u32(vapor.to_int_clamped()),
    droplets: amounts[0],
    ice: amounts[1],
    rain: amounts[2],
    snow: amounts[3],
  }

  Cell { temperature: F32(temperature), pressure: F32(pressure), water }
}

// Returns roughly the units of vapor that saturate the air.
fn saturation(temperature: F64, pressure: F64) -> F64 {
  t = temperature - 273.15
  0.622e9 * 611.2 * (17.62 * t / (243.12 + t)).exp() / pressure
}

// The settings are drawn in these groups. Give a new setting a new group, since same-answers.stet's
// digests rest on just what each of these draws.
pub type Group = conversions | icing_threshold | onset | grades | wet_bulb | seed_rain

pub fn any_settings(edit rng: Rng) -> Settings { with_any(Settings {}, Group.all, edit rng) }

// Draws these groups in turn, and leaves the other settings as they are.
pub fn with_any(given: Settings, groups: [Group], edit rng: Rng) -> Settings {
  var settings = copy given
  for group in groups {
    match group {
      :conversions => draw_conversions(edit settings, edit rng)
      :icing_threshold => settings.icing_threshold = any_threshold(edit rng, usual.icing_threshold)
      :onset => {
        settings.ice_onset = any_ice_onset(edit rng)
        settings.seed_ice = any_threshold(edit rng, usual.seed_ice)
      }
      :grades => {
        (settings.moderate_liquid, settings.severe_liquid) =
          any_limits(edit rng, usual.moderate_liquid, usual.severe_liquid)
        (settings.moderate_rain, settings.severe_rain) =
          any_limits(edit rng, usual.moderate_rain, usual.severe_rain)
      }
      :wet_bulb => settings.melt_by_wet_bulb = rng.chance(0.5)
      :seed_rain => settings.seed_rain = any_threshold(edit rng, usual.seed_rain)
    }
  }

  settings
}

const usual = Settings {}

// Draws the rates, and the thresholds for rain and snow. One time in five, it leaves them all.
fn draw_conversions(edit settings: Settings, edit rng: Rng) {
  if rng.chance(0.2) { return }

  factors = List.filled_by(Process.all.size, _ => any_factor(edit rng))
  settings.rates = Rates.by(process => default_rates.get(process) * factors[Int(process)])
  settings.rain_threshold = u32(any_amount(edit rng))
  settings.snow_threshold = u32(any_amount(edit rng))
}

// Draws a moderate setting and a severe one that's no lower.
fn any_limits(edit rng: Rng, moderate: u32, severe: u32) -> (u32, u32) {
  (first, second) = (any_threshold(edit rng, moderate), any_threshold(edit rng, severe))
  (min(first, second), max(first, second))
}

fn any_ice_onset(edit rng: Rng) -> F32 {
  if rng.chance(0.5) { return F32(one_of(edit rng, [233.15, 253.15, 273.15])) }
  F32(233.15 + 40.0 * rng.float())
}

fn any_threshold(edit rng: Rng, by_default: u32) -> u32 {
  match rng.below(8) {
    0 => by_default
    1 => u32(one_of(edit rng, [1e9, 2_147_483_648.0, 4_294_967_295.0]).to_int_clamped())
    else => u32(any_amount(edit rng))
  }
}

pub fn any_time(edit rng: Rng) -> Duration { rng.choice([1ms, 1s, 60s, 75s, 24h]) else 60s }

fn any_factor(edit rng: Rng) -> F64 {
  match rng.below(6) {
    0 => one_of(edit rng, [0.0, 1e-300, 1e-35, 1e300])
    1 => spread(edit rng, 1e-6, 1e15)
    else => spread(edit rng, 0.01, 100.0)
  }
}

fn any_amount(edit rng: Rng) -> Int {
  match rng.below(8) {
    0 | 1 => 0
    2 => rng.below(1_000_000_001)
    3 | 4 => spread(edit rng, 1.0, 1e9).to_int_clamped()
    else => rng.below(3_000_000)
  }
}

// Each power of ten in the range is as likely as any other.
fn spread(edit rng: Rng, low: F64, high: F64) -> F64 { low * (high / low).pow(rng.float()) }

fn one_of(edit rng: Rng, values: [F64]) -> F64 { values[rng.below(values.size)] }
