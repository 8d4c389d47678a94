// Draws cells and settings from all that's accepted, favoring the edges.

import cloudstep { Cell, Rates, Settings, Water, default_rates }
import random { Rng }

pub fn any_cell(edit rng: Rng) -> Cell {
  temperature = match rng.below(6) {
    0 => one_of(edit rng, [140.0, 223.15, 233.15, 273.15, 350.0])
    1 => 273.15 + spread(edit rng, 1e-5, 10.0)
    2 => 273.15 - spread(edit rng, 1e-5, 50.0)
    3 => 220.0 + 85.0 * rng.float()
    else => 140.0 + 210.0 * rng.float()
  }

  pressure = match rng.below(4) {
    0 => one_of(edit rng, [1.0, 120_000.0])
    1 => spread(edit rng, 1.0, 119_999.0)
    else => 20_000.0 + 85_000.0 * rng.float()
  }

  // Half of the cells are near saturation, where the most processes compete.
  t = temperature - 273.15
  saturated = 0.622e9 * 611.2 * (17.62 * t / (243.12 + t)).exp() / pressure
  var amounts = List.filled_by(5, _ => any_amount(edit rng))
  if rng.chance(0.5) {
    amounts[0] = (saturated * (0.7 + 0.4 * rng.float())).to_int_clamped(0)
  }

  var left = 1_000_000_000
  for edit amount in amounts {
    amount = min(amount, left)
    left -= amount
  }

  water = Water {
    vapor: u32(amounts[0]),
    droplets: u32(amounts[1]),
    ice: u32(amounts[2]),
    rain: u32(amounts[3]),
    snow: u32(amounts[4]),
  }

  Cell { temperature: F32(temperature), pressure: F32(pressure), water }
}

pub fn any_settings(edit rng: Rng) -> Settings {
  if rng.chance(0.2) { return Settings {} }

  var rates = List.filled_by(15, _ => any_factor(edit rng))
  Settings {
    rates: Rates.by(process => default_rates.get(process) * rates[Int(process)]),
    rain_threshold: u32(any_amount(edit rng)),
    snow_threshold: u32(any_amount(edit rng)),
  }
}

pub fn any_time(edit rng: Rng) -> Duration { rng.choice([1ms, 1s, 60s, 75s, 24h]) else 60s }

fn any_factor(edit rng: Rng) -> F64 {
  match rng.below(6) {
    0 => one_of(edit rng, [0.0, 1e-300, 1e-35, 1e300])
    1 => spread(edit rng, 1e-6, 1e15)
    else => spread(edit rng, 0.01, 100.0)
  }
}

fn any_amount(edit rng: Rng) -> Int {
  match rng.below(8) {
    0 | 1 => 0
    2 => rng.below(1_000_000_001)
    3 | 4 => spread(edit rng, 1.0, 1e9).to_int_clamped()
    else => rng.below(3_000_000)
  }
}

// Each power of ten in the range is as likely as any other.
fn spread(edit rng: Rng, low: F64, high: F64) -> F64 { low * (high / low).pow(rng.float()) }

fn one_of(edit rng: Rng, values: [F64]) -> F64 { values[rng.below(values.size)] }
