import ./water { max_water }

fn fault_at(temperature: F32, pressure: F32) -> Fault? { Cell { temperature, pressure }.fault() }

test "the ends of the ranges are accepted" {
  expect fault_at(each(140.0, 350.0), each(1.0, 120_000.0)) is none
}

test "numbers outside the ranges are faults" {
  expect fault_at(each(139.99, 350.01, -5.0, F32.nan(), F32.infinity()), 90_000.0) == :temperature
  expect fault_at(270.0, each(0.99, 120_001.0, F32.nan(), F32.infinity())) == :pressure
}

test "the five amounts are limited together" {
  full = Cell { temperature: 270.0, pressure: 90_000.0, water: Water { snow: max_water } }
  expect full.fault() is none
  expect Cell { ..full, water: Water { vapor: 1, snow: max_water } }.fault() == :too_much_water
  expect Cell { ..full, water: Water { vapor: 1, ice: u32.max_value() } }.fault() == :too_much_water
}

test "amounts that would wrap around in 32 bits are too much" {
  units = each(u32(858_993_460), 1 << 30, 1 << 31, u32.max_value())
  water = Water { vapor: units, droplets: units, ice: units, rain: units, snow: each(0, units) }
  expect Cell { temperature: 270.0, pressure: 90_000.0, water }.fault() == :too_much_water
}
