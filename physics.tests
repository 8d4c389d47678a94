import random
import ./icing { is_icing_likely }
import ./test/helpers { air, celsius, forecast, no_rates, nothing, only, with_rate }
import ./test/plain
import ./test/samples { any_cell, any_settings, any_sky, any_thaw, any_time, with_any }
import ./test/slack { expected_units, find_stray }
import ./settings { Rates, Settings, default_rates }
import ./water { Process }

fn minute(cell: Cell, settings: Settings = Settings {}) -> (Cell, Account) {
  step_cell(cell, settings.for_step(60s))
}

const without_onset = Settings { ice_onset: 273.15, seed_ice: 0 }

test "clear, dry air is left exactly as it was" {
  cell = air(celsius(each(-30.0, 0.0, 20.0)), 85_000.0, Water { vapor: 100_000 })
  expect minute(cell) == (cell, nothing)
}

test "nothing happens in a cell that's called clear" (seed: u64) {
  var rng = random.new(seed)
  settings = any_settings(edit rng)
  for cell in any_sky(edit rng, 100) {
    if is_clear(cell) { expect minute(cell, settings) == (cell, nothing) }
  }
}

test "a gram of condensation warms a kilogram of air by 2.5 K" {
  cell = air(celsius(10.0), 85_000.0, Water { vapor: 12_000_000 })
  (after, account) = minute(cell)
  expect 900_000 < account.condensation < 1_100_000
  expect (after.temperature - cell.temperature).is_near(
    grams(F32(account.condensation)) * 2.489,
    0.001,
  )
}

test "new cloud is liquid above -40 °C, and ice from there down" {
  (mild, _) = minute(air(233.16, 85_000.0, Water { vapor: 300_000 }))
  expect mild.water.droplets > 0 and mild.water.ice == 0
  (bitter, _) = minute(air(233.15, 85_000.0, Water { vapor: 300_000 }))
  expect bitter.water.droplets == 0 and bitter.water.ice > 0
}

test "droplets stay liquid at -10 °C, and freeze at -40 °C" {
  settings = only(:droplet_freezing, 4e-13)
  cloud = Water { droplets: 200_000 }
  expect minute(air(celsius(-10.0), 85_000.0, cloud), settings).0.water == cloud
  expect minute(air(celsius(-40.0), 85_000.0, cloud), settings).0.water == Water { ice: 200_000 }
}

test "ice grows at the expense of droplets in a mixed cloud" {
  cell = air(celsius(-15.0), 85_000.0, Water { vapor: 1_405_000, droplets: 200_000, ice: 10_000 })
  Water { droplets, ice, snow, .. } = forecast(cell, 2h, 60s).last().after.water
  expect droplets == 0 and ice + snow > 250_000
}

test "nothing melts at or below freezing, however fast melting is" {
  cell =
    air(celsius(each(0.0, -0.0001, -20.0)), 85_000.0, Water { ice: 1_000_000, snow: 1_000_000 })
  expect minute(cell, only(each(Process.ice_melting, :snow_melting), 1e300)).0 == cell
}

test "melting stops when it has cooled the air to freezing" {
  (after, account) =
    minute(air(celsius(0.1), 85_000.0, Water { snow: 2_000_000 }), only(:snow_melting, 100.0))
  expect freezing_point <= after.temperature < freezing_point + 0.002
  expect 295_000 < account.snow_melting < 302_000
}

test "freezing stops when it has warmed the air to freezing" {
  (after, _) =
    minute(air(celsius(-0.1), 85_000.0, Water { rain: 2_000_000 }), only(:rain_freezing, 100.0))
  expect freezing_point - 0.002 < after.temperature <= freezing_point
}

test "snow outlasts a degree of warmth in dry air, which it cools by sublimating" {
  (after, account) =
    minute(air(celsius(1.0), 85_000.0, Water { vapor: 1_000_000, snow: 2_000_000 }))
  expect account.snow_melting == 0 and after.temperature < freezing_point
}

test "rain forms only from droplets beyond the threshold, or where it's already raining" {
  settings = only(:rain_formation, 0.001)
  formed = [
    Water { droplets: 500_000 },
    Water { droplets: 600_000 },
    Water { droplets: 100_000, rain: 1_000_000 },
  ].map(water => minute(air(celsius(5.0), 85_000.0, water), settings).1.rain_formation)
  expect formed == [0, 6000, 30_000]
}

test "rain collects droplets from a seed's worth up, and crowded ones form rain anyway" {
  usual = Settings {}.seed_rain
  cases: List<(u32, u32, u32, u32)> = [
    (400_000, 999, usual, 0),
    (400_000, 1000, usual, 200),
    (800_000, 999, usual, 30_000),
    (800_000, 1000, usual, 30_400),
    (800_000, 500, 0, 30_200),
    (800_000, 2_000_000, u32.max_value(), 30_000),
  ]
  for (droplets, rain, seed_rain, formed) in cases {
    cell = air(278.15, 100_000.0, Water { droplets, rain })
    settings = Settings { ..only(:rain_formation, 0.001), seed_rain }
    expect step_cell(cell, settings.for_step(100s)).1.rain_formation == formed
    expect_plain(cell, 100s, settings)
  }
}

test "rain forms above -40 °C, and not from there down" {
  cloud = Water { droplets: 600_000, rain: 1_000_000 }
  formed = [F32(233.16), 233.15, 203.15].map(temperature => {
    minute(air(temperature, 85_000.0, cloud), only(:rain_formation, 0.001)).1.rain_formation
  })

  expect formed == [186_000, 0, 0]
}

test "no droplets escape freezing as rain, however cold it is" {
  thick = Water { vapor: 130_000, droplets: 3_000_000 }
  after = minute(air(celsius(each(-41.0, -70.0)), 85_000.0, thick)).0
  expect after.water.droplets == 0 and after.water.rain == 0
  expect not is_icing_likely(after, Settings {}.for_step(60s))
}

test "however fast rain forms, the other processes and the temperature are the same" (seed: u64) {
  var rng = random.new(seed)
  for _ in 0..20 {
    (cell, time, drawn) = (any_cell(edit rng), any_time(edit rng), any_settings(edit rng))
    rainless = with_any(with_rate(drawn, :rain_formation, 0.0), [:seed_rain], edit rng)
    (after, account) = step_cell(cell, drawn.for_step(time))
    (dry, others) = step_cell(cell, rainless.for_step(time))
    expect Account { ..account, rain_formation: 0 } == others
    expect after.temperature == dry.temperature
  }
}

test "less rain than the seed forms as much new rain as none would" (seed: u64) {
  var rng = random.new(seed)
  for _ in 0..20 {
    (cell, time, drawn) = (any_cell(edit rng), any_time(edit rng), any_settings(edit rng))
    rates = only(:rain_formation, drawn.rates.rain_formation).rates
    settings = Settings { ..drawn, rates, seed_rain: cell.water.rain + 1 }.for_step(time)
    dry = Cell { ..cell, water: Water { ..cell.water, rain: 0 } }
    expect step_cell(cell, settings).1 == step_cell(dry, settings).1
  }
}

fn expect_plain(cell: Cell, time: Duration, settings: Settings) {
  (after, account) = step_cell(cell, settings.for_step(time))
  answer = plain.step(cell, time, settings)
  expect F64(after.temperature).is_near(answer.temperature, plain.tolerance)

  // Most of the error is in the saturation point, so it grows with the water that the cell holds.
  slack = 3.0 + 1e-5 * F64(cell.water.total())
  expected = expected_units(account, cell, time, settings)
  for process in Process.all {
    expect F64(account.get(process)).is_near(expected[Int(process)], slack)
  }

  expect find_stray(account, cell, time, settings) is none
}

test "temperatures and accounts agree with the plain version" (seed: u64) {
  var rng = random.new(seed)
  for _ in 0..20 {
    expect_plain(any_cell(edit rng), any_time(edit rng), any_settings(edit rng))
  }
}

test "the plain version agrees at the onset and the seed, and just to either side" (seed: u64) {
  var rng = random.new(seed)
  drawn = any_settings(edit rng)
  near_onset = F32.from_bits(drawn.ice_onset.bits() + each(0, 1, 2) - 1)
  cell = Cell { ..any_cell(edit rng), temperature: near_onset }
  for amount in [cell.water.ice, cell.water.snow] {
    for seed_ice in amount.saturating_sub(1)..=amount + 1 {
      expect_plain(cell, any_time(edit rng), Settings { ..drawn, seed_ice })
    }
  }
}

test "the plain version agrees at the seed of rain and the threshold, and to either side" (
  seed: u64,
) {
  var rng = random.new(seed)
  (cell, time, drawn) = (any_cell(edit rng), any_time(edit rng), any_settings(edit rng))
  account = step_cell(cell, drawn.for_step(time)).1
  staying =
    cell.water.droplets - account.droplet_evaporation - account.droplet_freezing - account.riming
  for seed_rain in cell.water.rain.saturating_sub(1)..=cell.water.rain + 1 {
    for rain_threshold in staying.saturating_sub(1)..=staying + 1 {
      expect_plain(cell, time, Settings { ..drawn, seed_rain, rain_threshold })
    }
  }
}

test "the comparison notices one unit too many or too few, in a cell that holds millions" {
  cell = air(celsius(-15.0), 85_000.0, Water {
    vapor: 1_405_000,
    droplets: 900_000,
    ice: 20,
    rain: 9000,
    snow: 2_000_000,
  })

  settings = each(Settings {}, without_onset)
  account = minute(cell, settings).1
  expect find_stray(account, cell, 60s, settings) is none

  process = each(
    Process.ice_nucleation, :ice_deposition, :droplet_freezing, :rain_freezing, :snow_formation,
  )
  wrong = Int(account.get(process)) + each(-1, 1)
  if wrong >= 0 {
    slipped = Account.by(p => if p == process { u32(wrong) } else { account.get(p) })
    expect find_stray(slipped, cell, 60s, settings) == process
  }
}

// With no onset, one unit wants less than half a unit of vapor, so it never grows. Two want more.
test "one unit of ice decides whether a cloud freezes" {
  (rule, ice) = each((Settings {}, u32(999)), (without_onset, u32(1)))
  settings = with_rate(rule, :droplet_freezing, 0.0)
  var clean = air(celsius(-15.0), 85_000.0, Water { vapor: 1_405_000, droplets: 200_000, ice })
  var seeded = Cell { ..clean, water: Water { ..clean.water, ice: ice + 1 } }
  for _ in 0..240 {
    for cell in [clean, seeded] { expect_plain(cell, 60s, settings) }
    (clean, seeded) = (minute(clean, settings).0, minute(seeded, settings).0)
  }

  expect clean.water.droplets > 190_000 and clean.water.ice == ice
  expect seeded.water.droplets == 0
}

test "the onset decides whether ice starts, whatever the rate and the step's length" (seed: u64) {
  var rng = random.new(seed)
  rate = each(5e-324, 1e-60, default_rates.droplet_freezing, 1e300)
  drawn = any_settings(edit rng)
  settings = Settings { ..drawn, rates: only(:droplet_freezing, rate).rates }

  // From a kelvin below freezing, there's room for the heat of all of these droplets.
  droplets = u32(1 + rng.below(2_000_000))
  temperature =
    min(if rng.chance(0.3) { drawn.ice_onset } else { F32(220.0 + 52.0 * rng.float()) }, 272.15)
  cell = air(temperature, 85_000.0, Water { droplets })
  for time in [1us, 1s, 10s, 75s, 24h] {
    ice = step_cell(cell, settings.for_step(time)).0.water.ice
    if temperature <= settings.ice_onset {
      expect ice >= min(settings.seed_ice, droplets)
    } else {
      expect ice == 0
    }
  }
}

test "ice starts from the onset down, but for the exceptions that README.md names" (seed: u64) {
  var rng = random.new(seed)
  for _ in 0..200 {
    (cell, time, settings) = (any_cell(edit rng), any_time(edit rng), any_settings(edit rng))
    Water { droplets, ice, rain, .. } = cell.water
    lacking = min(settings.seed_ice.saturating_sub(ice), droplets)
    if cell.temperature > settings.ice_onset { continue }
    if lacking == 0 or settings.rates.droplet_freezing == 0.0 { continue }

    account = step_cell(cell, settings.for_step(time)).1
    deposited = F32(account.ice_nucleation + account.ice_deposition + account.snow_deposition)

    // Freezing and riming may each want all of the droplets.
    most_heat = (F32(account.condensation) + deposited) * condensation_heat
      + (deposited + 2.0 * F32(droplets) + F32(rain)) * freezing_heat
    may_lack_room = cell.temperature + most_heat > freezing_point - 0.0011
    is_crowded_out =
      lacking < 10 and Int(account.droplet_evaporation) + account.riming > Int(droplets) - 10
    expect account.droplet_freezing > 0 or may_lack_room or is_crowded_out
  }
}

// README.md tells users of this, under "Short steps".
test "heat that's too little to show in a 32-bit temperature is lost" {
  cell = air(celsius(-3.0), 85_000.0, Water { rain: 2_000_000 })
  (after, account) = minute(cell, only(:rain_freezing, 5e-8))
  expect account.rain_freezing == 43 and after.temperature == cell.temperature
}

test "one unit over a threshold counts, even where 32-bit floats are 32 units apart" {
  settings = Settings { rates: Rates.by(_ => 1e9), rain_threshold: 400_000_000 }
  expect_plain(air(celsius(20.0), 85_000.0, Water { droplets: 400_000_001 }), 60s, settings)
}

test "a cell in which anything melts is above freezing, and stays so" (seed: u64) {
  var rng = random.new(seed)
  for _ in 0..50 {
    cell = any_cell(edit rng)
    (after, account) = minute(cell, any_settings(edit rng))
    if account.ice_melting > 0 or account.snow_melting > 0 {
      expect cell.temperature > 273.15 and after.temperature >= 273.15
    }
  }
}

test "the plain version agrees on either side of a wet bulb of 0 °C" (seed: u64) {
  var rng = random.new(seed)
  for celsius in [-1e-4, 0.0, 1e-5, 1e-3, 0.1] {
    settings = Settings { ..any_settings(edit rng), melt_by_wet_bulb: true }
    expect_plain(any_thaw(edit rng, celsius), any_time(edit rng), settings)
  }
}

test "melting starts within 0.001 K of a wet bulb of 0 °C, however fast it is" (seed: u64) {
  var rng = random.new(seed)
  process = each(Process.ice_melting, :snow_melting)
  settings = Settings { ..only(process, 1e300), melt_by_wet_bulb: true }
  for celsius in [-1.0, -0.0011, 0.001, 1.0] {
    cell = any_thaw(edit rng, celsius)
    melted = minute(cell, settings).1.get(process)
    if plain.wet_bulb(cell) < -0.001 { expect melted == 0 }
    if plain.wet_bulb(cell) >= 0.001 and cell.temperature > 273.152 { expect melted > 0 }
  }
}

test "the wet bulb changes nothing in a cell that's cold, or has no ice or snow" (seed: u64) {
  var rng = random.new(seed)
  for _ in 0..20 {
    var cell = any_cell(edit rng)
    if cell.temperature > 273.15 { (cell.water.ice, cell.water.snow) = (0, 0) }
    settings = any_settings(edit rng)
    expect minute(cell, Settings { ..settings, melt_by_wet_bulb: true })
      == minute(cell, Settings { ..settings, melt_by_wet_bulb: false })
  }
}

test "with no time or no rates, nothing changes" (seed: u64) {
  var rng = random.new(seed)
  cell = any_cell(edit rng)
  unchanged = (cell, nothing)
  expect step_cell(cell, any_settings(edit rng).for_step(0s)) == unchanged
  expect minute(cell, no_rates) == unchanged
}

test "however fast droplets form or evaporate, the air isn't carried past saturation" (seed: u64) {
  var rng = random.new(seed)
  cell = Cell { ..any_cell(edit rng), pressure: 85_000.0 }
  after = minute(cell, only(each(Process.condensation, :droplet_evaporation), 1e9)).0
  slack = 1.0 + 1e-5 * F32(cell.water.total())
  spare = spare_vapor(after, over_liquid, over_liquid.saturation(after.temperature))
  if after.water.vapor < cell.water.vapor { expect spare > -slack }
  if after.water.vapor > cell.water.vapor { expect spare < slack }
}
