import random
import sim
import ./icing { is_icing_likely }
import ./physics { step_cell }
import ./test/helpers {
  air, answers, any_grid, celsius, colder_than_onset, forecast, grades, is_about, no_rates, nothing,
  only, step_one, warmer_than_onset, with_ice_and_snow, with_rate, Stepped,
}
import ./test/plain
import ./test/samples { any_cell, any_settings, any_sky, any_time }

fn expect_stepped_alone(cells: [Cell], time: Duration, settings: Settings) {
  Outcome { grid, report } = step(Grid.of(cells), time, settings)
  expect grid.size() == cells.size and report.size() == cells.size

  checked = settings.for_step(time)
  alone = cells.map(cell => step_cell(cell, checked))
  for i, expected in alone {
    expect (grid.cell(i), report.account(i)) == expected
    expect report.is_icing(i) == is_icing_likely(expected.0, checked)
    expect report.grade(i) == grade_of(expected.0, checked)
    expect report.has_freezing_rain(i) == plain.has_freezing_rain(expected.0, settings)
  }

  for process in Process.all {
    expect report.total(process) == alone.sum(answer => Int(answer.1.get(process)))
  }
}

test "each cell is stepped as if it were alone, wherever its row or batch ends" {
  batch = reports.min_batch_size
  size = each(0, 1, 15, 16, 17, 32, 47, batch, batch + 17)
  var rng = random.new(1)
  expect_stepped_alone(List.filled_by(size, _ => any_cell(edit rng)), 60s, Settings {})
}

test "skipping clear air changes no answer" (size: u8, seed: u64) {
  var rng = random.new(seed)
  expect_stepped_alone(any_sky(edit rng, 2 * Int(size)), any_time(edit rng), any_settings(edit rng))
}

test "cloud is put back where it was, however its rows fall into rounds" {
  (start, gap, size) = (each(0, 1, 15), each(1, 3, 17), each(64, 65, 79, 80, 130, 1100))
  cells = List.filled_by(size, i => {
    is_cloudy = i >= start and (i - start) % gap == 0
    air(celsius(-5.0), 85_000.0, Water {
      vapor: 2_000_000,
      droplets: if is_cloudy { u32(900_000 + i) } else { 0 },
    })
  })

  expect_stepped_alone(cells, 60s, Settings {})
}

test "a grid's temperatures agree with the plain version's" (size: u8, seed: u64) {
  var rng = random.new(~seed)
  (before, time, settings) = (any_grid(size, seed), any_time(edit rng), any_settings(edit rng))
  after = step(before, time, settings).grid
  for i in 0..before.size() {
    expected = plain.step(before.cell(i), time, settings).temperature
    expect F64(after.temperature[i]).is_near(expected, plain.tolerance)
  }
}

test "a process's total is the sum of the cells' accounts" {
  report = step(any_grid(100, 2), 60s).report
  for process in Process.all {
    units = List.filled_by(100, i => Int(report.account(i).get(process)))
    expect report.total(process) == units.sum() > 0
  }
}

test "a report that's used again keeps nothing of earlier steps" {
  var report = Report(), earlier = any_grid(40, 3)
  for _ in 0..each(1, 2) { step_in_place(edit earlier, edit report, 1ms) }
  var grid = any_grid(each(0, 3, 33, 40, 70), 4)
  fresh = step(grid, 60s)
  step_in_place(edit grid, edit report, 60s)
  expect grid == fresh.grid and answers(report) == answers(fresh.report)
}

// Memory that's set aside and not used doesn't stay free: sooner or later cloud is written there.
test "a step asks for memory where there's cloud, and hardly any elsewhere" (is_cloudy: [Bool; 4]) {
  batch = reports.min_batch_size
  var grid = Grid.of(List.filled_by(4 * batch, i => {
    air(celsius(-5.0), 85_000.0, Water {
      droplets: if is_cloudy[i / batch] and i % 64 == 0 { u32(1 + i) } else { 0 },
    })
  }))

  var report = Report()
  asked = sim.bytes_allocated(() => step_in_place(edit grid, edit report, 60s))
  expect asked <= 28 * batch * is_cloudy.count(flag => flag) + 3 * grid.size()
}

test "a step that's refused changes nothing, even if only the last cell is bad" {
  var report = step(any_grid(5, 5), 60s).report
  var grid = any_grid(40, 6)
  fault = each(Fault.all)
  match fault {
    :temperature => grid.temperature[39] = -5.0
    :pressure => grid.pressure[39] = 0.0
    :too_much_water => grid.rain[39] = u32.max_value()
  }

  before = (grid, answers(report))
  expect step_in_place(edit grid, edit report, 60s) fails :bad_cell(39, fault)
  expect step_in_place(edit grid, edit report, 0s - 60s) fails :negative_time
  expect (grid, answers(report)) == before
}

test "a bad cell is refused, and the step undone, among any cloud and clear air" (
  size: u8,
  seed: u64,
) {
  var rng = random.new(seed), report = Report()
  var grid = Grid.of(any_sky(edit rng, 2 * Int(size) + 1))
  for _ in 0..rng.below(3) { step_in_place(edit grid, edit report, 0s) }

  at = rng.below(grid.size())
  fault = Fault.all[rng.below(3)]
  match fault {
    :temperature => grid.temperature[at] = sim.one_of([139.9, 350.1, F32.nan(), F32.infinity()])
    :pressure => grid.pressure[at] = sim.one_of([0.9, -1.0, 120_001.0, F32.nan()])
    :too_much_water => grid.vapor[at] = sim.one_of([1_000_000_001, u32.max_value()])
  }

  before = "{grid} {answers(report)}"  // As text, a NaN equals itself.
  expect step_in_place(edit grid, edit report, 60s) fails :bad_cell(at, fault)
  expect "{grid} {answers(report)}" == before
}

test "a bad cell is found at either end of a batch, and the other batches are undone" {
  batch = reports.min_batch_size
  at = each(0, batch - 1, batch, 2 * batch - 1, 2 * batch)
  var rng = random.new(8), report = Report()
  var grid = Grid.of(any_sky(edit rng, 2 * batch + 1))
  grid.temperature[at] = 0.0
  grid.pressure[2 * batch] = 0.0

  before = grid
  expect step_in_place(edit grid, edit report, 60s) fails :bad_cell(at, :temperature)
  expect grid == before and report.size() == 0
}

test "an ice onset that's out of range is refused, even for an empty grid, and changes nothing" {
  var report = step(any_grid(5, 5), 60s).report
  var grid = any_grid(each(0, 40), 6)
  settings = Settings { ice_onset: each(233.14, 273.16, F32.nan(), F32.infinity()) }
  before = (grid, answers(report))
  expect step_in_place(edit grid, edit report, 60s, settings) fails :bad_ice_onset
  expect (grid, answers(report)) == before
}

test "either end of the ice onset's range is accepted, with any amount of seed ice" {
  settings = Settings { ice_onset: each(233.15, 273.15), seed_ice: each(0, u32.max_value()) }
  expect step(any_grid(40, 6), 60s, settings).report.size() == 40
}

test "a moderate setting above its severe one is refused before the grid, and changes nothing" {
  var report = step(any_grid(5, 5), 60s).report
  var grid = any_grid(each(0, 40), 6)
  if each(false, true) { grid.rain.push(0) }
  settings = each(Settings { moderate_liquid: 1_200_001 }, Settings { moderate_rain: 100_001 })
  before = (grid, answers(report))
  expect step_in_place(edit grid, edit report, 60s, settings) fails :moderate_above_severe
  expect (grid, answers(report)) == before
}

test "a moderate setting may equal its severe one, at any amount" {
  (liquid, rain) =
    (each(u32(0), 1_200_000, u32.max_value()), each(u32(0), 100_000, u32.max_value()))
  settings = Settings {
    moderate_liquid: liquid,
    severe_liquid: liquid,
    moderate_rain: rain,
    severe_rain: rain,
  }

  expect step(any_grid(40, 6), 60s, settings).report.size() == 40
}

test "a grid whose lists differ in size is refused" {
  var grid = any_grid(20, 9)
  grid.rain.pop()
  expect step(grid, 60s) fails :uneven_lists
}

test "icing needs cold air, and more droplets and rain than the threshold" {
  grid = Grid.of([
    air(celsius(-5.0), 85_000.0, Water { droplets: 50_001 }),
    air(celsius(-5.0), 85_000.0, Water { droplets: 50_000 }),
    air(celsius(-5.0), 85_000.0, Water { ice: 900_000, snow: 900_000 }),
    air(celsius(0.0), 85_000.0, Water { droplets: 30_000, rain: 30_000 }),
    air(celsius(0.001), 85_000.0, Water { droplets: 900_000 }),
  ])
  expect step(grid, 0s).report.icing_cells() == [0, 3]
  expect step(grid, 0s, Settings { icing_threshold: 0 }).report.icing_cells() == [0, 1, 3]
}

test "one unit over any icing threshold is enough" {
  threshold = each(u32(0), 1, 16_777_216, 999_999_999)
  grid = Grid.of([
    air(celsius(-5.0), 85_000.0, Water {
      droplets: threshold / 2,
      rain: threshold - threshold / 2,
    }),
    air(celsius(-5.0), 85_000.0, Water {
      droplets: threshold / 2 + 1,
      rain: threshold - threshold / 2,
    }),
  ])
  expect step(grid, 0s, without_freezing_rain(threshold)).report.icing_cells() == [1]
  expect step(grid, 0s, without_freezing_rain(u32.max_value())).report.icing_cells() == []
}

// Any cell that has freezing rain by these settings is over the threshold anyway.
fn without_freezing_rain(icing_threshold: u32) -> Settings {
  Settings { icing_threshold, moderate_rain: icing_threshold, severe_rain: icing_threshold }
}

test "freezing drizzle is listed for icing, though it's under the threshold" {
  grid = Grid.of([
    air(celsius(0.0), 85_000.0, Water { rain: 10_000 }),
    air(celsius(0.0), 85_000.0, Water { rain: 10_001 }),
    air(celsius(-3.0), 85_000.0, Water { rain: 30_000 }),
    air(celsius(0.01), 85_000.0, Water { rain: 30_000 }),
  ])
  expect step(grid, 0s).report.icing_cells() == [1, 2]
  expect step(grid, 0s, Settings { moderate_rain: 50_000 }).report.icing_cells() == []
}

test "icing is judged by the state after the step" {
  glaciating = air(celsius(-45.0), 85_000.0, Water { vapor: 60_000, droplets: 200_000 })
  condensing = air(celsius(-10.0), 85_000.0, Water { vapor: 2_500_000 })
  expect step(Grid.of([glaciating, condensing]), 60s).report.icing_cells() == [1]
}

test "the list has every cell where icing is likely, and no other" (size: u8, seed: u64) {
  Outcome { grid, report } = step(any_grid(size, seed), 1s, Settings { icing_threshold: 0 })
  expect report.icing_cells() == List.filled_by(size, i => i).filter(i => {
    grid.temperature[i] <= 273.15 and (grid.droplets[i] > 0 or grid.rain[i] > 0)
  })
}

test "a thick cloud from -40 °C down freezes whole, and isn't listed for icing" {
  (temperature, vapor) = each((F32(228.15), u32(231_641)), (F32(233.15), u32(394_467)))
  before = air(temperature, 30_000.0, Water { vapor, droplets: 1_500_000 })
  Stepped { after, is_listed, .. } = step_one(before, 75s)
  expect after.water == Water { vapor, ice: 1_500_000 }
  expect after.temperature.is_near(temperature + 0.498, 0.001)
  expect not is_listed
}

test "a cloud that's warmer than the onset stays liquid for three hours, with any length of step" {
  before = each(
    air(254.15, 80_000.0, Water { vapor: 1_067_669, droplets: 300_000 }),
    with_ice_and_snow(warmer_than_onset, 10, 0),
    with_ice_and_snow(warmer_than_onset, 999, 999),
  )
  Stepped { after, is_listed, .. } = forecast(before, 3h, each(1s, 10s, 75s)).last()
  expect after.water == before.water and is_listed
}

test "from the onset down, a step of any length seeds a cloud, and does nothing else" {
  before =
    each(colder_than_onset, air(253.15, 80_000.0, Water { vapor: 979_962, droplets: 300_000 }))
  expect step_one(before, each(1s, 10s, 75s)).account
    == Account { ..nothing, droplet_freezing: 1000 }
}

test "a cloud that's seeded takes much the same time to freeze, with any length of step" {
  (time, soonest, latest) = each((1s, 13m, 16m), (10s, 13m, 16m), (75s, 19m, 23m))
  steps = forecast(colder_than_onset, latest, time).steps
  first_clear = steps.find_where(stepped => not stepped.is_listed) else panic("it never froze")
  expect soonest <= time * (first_clear + 1) <= latest
}

test "the seed is what the ice lacks, as far as there are droplets" {
  expect step_one(with_ice_and_snow(colder_than_onset, 400, 0), 1s).account
    == Account { ..nothing, droplet_freezing: 600, ice_deposition: 3 }

  thin = Cell { ..colder_than_onset, water: Water { ..colder_than_onset.water, droplets: 250 } }
  expect step_one(thin, 1s).after.water == Water { vapor: thin.water.vapor, ice: 250 }
}

test "a step of no length, or with no rate of freezing, seeds nothing" {
  (time, rate) = each((0s, default_rates.droplet_freezing), (75s, 0.0))
  settings = with_rate(Settings {}, :droplet_freezing, rate)
  Stepped { after, account, .. } = step_one(colder_than_onset, time, settings)
  expect after == colder_than_onset and account == nothing
}

test "warmer than the onset, ice and snow each grow from a seed's worth of their own" {
  expect step_one(with_ice_and_snow(warmer_than_onset, 1000, 999), 75s).account
    == Account { ..nothing, ice_deposition: 559 }

  account = step_one(with_ice_and_snow(warmer_than_onset, 999, 1000), 75s).account
  expect account == Account { ..nothing, snow_deposition: 56, riming: account.riming }
  expect 67 <= account.riming <= 68
}

test "warmer than the onset, rain still freezes, and a trace of ice or snow still sublimates" {
  wet = Cell { ..warmer_than_onset, water: Water { ..warmer_than_onset.water, rain: 100_000 } }
  expect step_one(wet, 75s).account.rain_freezing == 7474

  dry = air(258.15, 80_000.0, Water { droplets: 300_000, ice: 999, snow: 999 })
  account = step_one(dry, 75s).account
  expect account.ice_sublimation > 0 and account.snow_sublimation > 0
}

test "the onset and the seed can be tuned, and the seed releases its heat" {
  after = step_one(warmer_than_onset, 1s, Settings { ice_onset: 263.15, seed_ice: 5000 }).after
  expect after.water == Water { ..warmer_than_onset.water, droplets: 295_000, ice: 5000 }
  expect after.temperature.is_near(258.1517, 0.0001)
}

test "a seed is scaled back with its competitors, and stops short of freezing" {
  settings = with_rate(Settings {}, :droplet_evaporation, 1.0)
  dry = Cell { ..colder_than_onset, water: Water { droplets: 3000 } }
  expect step_one(dry, 1s, settings).account
    == Account { ..nothing, droplet_evaporation: 2250, droplet_freezing: 750 }

  thick = air(celsius(-0.1), 85_000.0, Water { vapor: 4_450_000, droplets: 2_000_000 })
  after = step_one(thick, 1s, Settings { ice_onset: 273.15, seed_ice: u32.max_value() }).after
  expect after.water.ice > 0 and freezing_point - 0.002 < after.temperature < freezing_point
}

test "a seed is too slow to grow in the steps that README.md calls too short" {
  seeded = with_ice_and_snow(colder_than_onset, 1000, 0)
  expect [70ms, 100ms].map(time => step_one(seeded, time).account.ice_deposition) == [0, 1]

  snowy = with_ice_and_snow(warmer_than_onset, 0, 1000)
  expect step_one(snowy, 500ms).account == nothing
  expect step_one(snowy, 600ms).account.riming == 1
}

test "thicker cloud has a worse grade" {
  amounts: List<u32> = [50_000, 50_001, 537_000, 538_000, 1_074_000, 1_075_000]
  grid = Grid.of(amounts.map(droplets => air(265.15, 85_000.0, Water { droplets })))
  report = step(grid, 0s).report
  expect grades(report).map(answer => answer.0)
    == [:no_icing, :light, :light, :moderate, :moderate, :severe]
  expect grades(report).all(answer => not answer.1)
  expect report.icing_cells() == [1, 2, 3, 4, 5]
  expect Grade.all.map(grade => report.cells_at_least(grade))
    == [[0, 1, 2, 3, 4, 5], [1, 2, 3, 4, 5], [3, 4, 5], [5]]
}

test "the cells of a grade or worse are listed in order, across batches" {
  size = each(0, 17, reports.min_batch_size, 2 * reports.min_batch_size + 17)
  report = step(any_grid(size, 11), 1s).report
  all = List.filled_by(size, i => i)
  for least in Grade.all {
    expect report.cells_at_least(least) == all.filter(i => Int(report.grade(i)) >= Int(least))
  }

  expect report.cells_at_least(:light) == report.icing_cells()
}

test "a grade goes by the cell's own pressure, and by all of its liquid" {
  grid = Grid.of([
    air(265.15, 100_000.0, Water { droplets: 600_000 }),
    air(265.15, 60_000.0, Water { droplets: 600_000 }),
    air(265.15, 85_000.0, Water { droplets: 530_000, rain: 10_000 }),
    air(265.15, 85_000.0, Water { droplets: 100_000, ice: 2_000_000, snow: 2_000_000 }),
  ])
  expect grades(step(grid, 0s).report)
    == [(:moderate, false), (:light, false), (:moderate, false), (:light, false)]
}

test "freezing rain is moderate or severe, from 0 °C down" {
  amounts: List<u32> = [10_000, 10_001, 100_000, 100_001]
  cold = step(Grid.of(amounts.map(rain => air(273.15, 100_000.0, Water { rain }))), 0s).report
  expect grades(cold) == [(:no_icing, false), (:moderate, true), (:moderate, true), (:severe, true)]
  expect cold.icing_cells() == [1, 2, 3]

  warm = step(Grid.of(amounts.map(rain => air(273.16, 100_000.0, Water { rain }))), 0s).report
  expect grades(warm) == List.filled(4, (Grade.no_icing, false))

  drizzle =
    step_one(air(270.15, 85_000.0, Water { rain: 30_000 }), 0s, Settings { moderate_rain: 50_000 })
  expect drizzle.grade == :no_icing and not drizzle.has_freezing_rain and not drizzle.is_listed
}

test "a grade goes by the state after the step" {
  before = Grid.of([
    air(273.0, 100_000.0, Water { vapor: 4_200_000, droplets: 700_000 }),
    air(273.25, 100_000.0, Water { vapor: 2_000_000, rain: 1_000_000 }),
  ])
  expect grades(step(before, 0s).report) == [(:moderate, false), (:no_icing, false)]

  Outcome { grid, report } = step(before, 75s)
  expect grid.temperature[0].is_near(273.61, 0.01) and grid.temperature[1].is_near(273.05, 0.01)
  expect grades(report) == [(:no_icing, false), (:severe, true)]
}

test "cloud under the icing threshold has no grade, unless freezing rain gives it one" {
  grid = Grid.of([
    air(265.15, 85_000.0, Water { droplets: 1_500_000 }),
    air(265.15, 85_000.0, Water { droplets: 1_500_000, rain: 10_001 }),
  ])
  expect grades(step(grid, 0s, Settings { icing_threshold: 2_000_000 }).report)
    == [(:no_icing, false), (:severe, true)]
}

test "later changes to the grid don't alter a report's answers" {
  var grid = any_grid(100, 10), report = Report()
  step_in_place(edit grid, edit report, 1s)
  before = answers(report)
  for edit pressure in grid.pressure { pressure = 1.0 }
  for edit temperature in grid.temperature { temperature = 300.0 }
  expect answers(report) == before
}

const by_wet_bulb = Settings { melt_by_wet_bulb: true }

fn melts_about(account: Account, ice: u32, snow: u32) -> Bool {
  is_about(account.ice_melting, ice, percent: 0.1)
    and is_about(account.snow_melting, snow, percent: 0.1)
}

// Its wet-bulb temperature is -1.072 °C.
const dry_snowfall = air(275.15, 100_000.0, Water { vapor: 2_200_000, snow: 1_000_000 })

test "by the wet bulb, snow in dry air at 2 °C only sublimates" {
  Stepped { after, account, .. } = step_one(dry_snowfall, 75s, by_wet_bulb)
  expect melts_about(account, 0, 0) and is_about(account.snow_sublimation, 462_962, percent: 0.1)
  expect after.temperature.is_near(273.844, 0.001)

  by_air = step_one(dry_snowfall, 75s).account
  expect melts_about(by_air, 0, 618_321)
    and is_about(by_air.snow_sublimation, 381_679, percent: 0.1)
}

test "by the wet bulb, an hour of snow in dry air brings no rain and no icing" {
  hour = forecast(dry_snowfall, 1h, 75s, by_wet_bulb)
  expect hour.steps.all(stepped => stepped.after.water.rain == 0)
  expect hour.history
    == CellHistory { worst: :no_icing, had_freezing_rain: false, icing_time: 0s, first_icing: none }

  expect forecast(dry_snowfall, 1h, 75s).history
    == CellHistory { worst: :severe, had_freezing_rain: true, icing_time: 45m, first_icing: 900s }
}

test "by the wet bulb, ice and snow melt more slowly in air that's short of saturation" {
  before = air(276.15, 100_000.0, Water { vapor: 4_250_000, ice: 100_000, snow: 300_000 })
  expect melts_about(step_one(before, 1s, by_wet_bulb).account, 23_541, 3531)
  expect melts_about(step_one(before, 1s).account, 30_000, 4500)
}

test "by the wet bulb, snow melts faster in supersaturated air, and as much condenses" {
  before = air(275.15, 100_000.0, Water { vapor: 4_500_000, snow: 300_000 })
  (settings, melted) = each((by_wet_bulb, u32(32_048)), (Settings {}, u32(30_000)))
  account = step_one(before, 10s, settings).account
  expect melts_about(account, 0, melted) and is_about(account.condensation, 54_875, percent: 0.1)
}

fn melting_at_once(melt_by_wet_bulb: Bool) -> Settings {
  Settings { ..with_rate(only(:ice_melting, 1e6), :snow_melting, 1e6), melt_by_wet_bulb }
}

test "melting cools a cell by no more than its wet-bulb temperature, and is scaled back alike" {
  before = air(275.15, 100_000.0, Water { vapor: 3_080_000, ice: 1_000_000, snow: 3_000_000 })
  Stepped { after, account, .. } = step_one(before, 1s, melting_at_once(true))
  expect melts_about(account, 117_427, 352_282) and after.temperature.is_near(274.994, 0.001)

  by_air = step_one(before, 1s, melting_at_once(false)).after
  expect by_air.water == Water { vapor: 3_080_000, droplets: 1_000_000, rain: 3_000_000 }
  expect by_air.temperature.is_near(273.822, 0.001)
}

test "rain in warm air doesn't freeze, and isn't freezing rain, though the wet bulb is below 0" {
  before = air(275.15, 100_000.0, Water { vapor: 2_200_000, rain: 200_000, snow: 100_000 })
  Stepped { after, account, is_listed, grade, has_freezing_rain } =
    step_one(before, 10s, by_wet_bulb)
  Account { rain_evaporation, snow_sublimation, .. } = account
  expect account == Account { ..nothing, rain_evaporation, snow_sublimation }
  expect is_about(rain_evaporation, 2469, percent: 0.1)
  expect is_about(snow_sublimation, 6173, percent: 0.1)
  expect after.temperature.is_near(275.126, 0.001)
  expect grade == :no_icing and not has_freezing_rain and not is_listed
}

test "a cold cell gets the same answers by the wet bulb as by the air" {
  amounts = Water { vapor: 2_000_000, droplets: 300_000, ice: 20_000, rain: 50_000, snow: 200_000 }
  before = Grid.of([air(265.15, 100_000.0, amounts)])
  (on, off) = (step(before, 75s, by_wet_bulb), step(before, 75s))
  expect on.grid == off.grid and answers(on.report) == answers(off.report)
  expect grades(on.report) == [(:moderate, true)]
}

// The wet-bulb temperatures here are from 0.3 to 1 °C.
test "nothing melts below freezing, even where supersaturation puts the wet bulb above it" {
  amounts = Water { vapor: 4_500_000, ice: 1_000_000, snow: 3_000_000 }
  cold = air(each(272.15, 273.15), 100_000.0, amounts)
  expect step_one(cold, 1s, melting_at_once(true)).after == cold

  after = step_one(air(273.25, 100_000.0, amounts), 1s, melting_at_once(true)).after
  expect freezing_point <= after.temperature < freezing_point + 0.002
}

test "the wet bulb's setting may change at each step, and a report goes by its own step's" {
  var report = Report()
  for melt_by_wet_bulb in [true, false, true] {
    var grid = Grid.of([dry_snowfall]), bad = Grid.of([dry_snowfall, air(0.0, 0.0, Water {})])
    step_in_place(edit grid, edit report, 75s, Settings { melt_by_wet_bulb })

    other = Settings { melt_by_wet_bulb: not melt_by_wet_bulb }
    expect step_in_place(edit bad, edit report, 75s, other) fails :bad_cell(1, :temperature)
    expect report.account(0).snow_melting == grid.rain[0] == report.total(:snow_melting)
    expect (grid.rain[0] == 0) == melt_by_wet_bulb
  }
}

test "a cloud that evaporates within a step leaves no rain, and no warning" {
  before = air(268.15, 80_000.0, Water { vapor: 1_644_523, droplets: 700_000 })
  Stepped { after, account, .. } = step_one(before, 75s)
  expect account == Account { ..nothing, droplet_evaporation: 700_000 }
  expect after.temperature.is_near(266.408, 0.001)
  expect forecast(before, 1h, 75s).warning() == (:no_icing, false)
}

test "a cloud that evaporates to under the threshold makes no rain" {
  before = air(268.15, 80_000.0, Water { vapor: 1_644_523, droplets: 1_500_000 })
  Stepped { after, account, grade, has_freezing_rain, .. } = step_one(before, 75s)
  expect account == Account { ..nothing, droplet_evaporation: account.droplet_evaporation }
  expect is_about(account.droplet_evaporation, 1_015_381, percent: 0.01)
  expect is_about(after.water.droplets, 484_619, percent: 0.01)
  expect after.temperature.is_near(265.623, 0.001)
  expect grade == :light and not has_freezing_rain
}

test "a cloud that freezes within a step, just above -40 °C, leaves no rain" {
  before = air(233.16, 30_000.0, Water { vapor: 394_877, droplets: 1_500_000 })
  Stepped { after, is_listed, .. } = step_one(before, 75s)
  expect after.water == Water { vapor: after.water.vapor, ice: after.water.ice }
  expect is_about(after.water.ice, 1_500_000, percent: 0.01)
  expect after.temperature.is_near(233.658, 0.001) and not is_listed
}

test "rain forms from the droplets that riming leaves, and takes none from it" {
  before = air(263.15, 80_000.0, Water { droplets: 1_000_000, rain: 200_000, snow: 1_000_000 })
  settings = with_rate(only(:riming, 0.004), :rain_formation, 0.001)
  slow = step_one(before, 50s, settings)
  fast = step_one(before, 50s, with_rate(settings, :rain_formation, 1.0))
  expect slow.account == Account { ..nothing, riming: 200_000, rain_formation: 55_000 }
  expect fast.account == Account { ..nothing, riming: 200_000, rain_formation: 800_000 }
  expect fast.after.temperature == slow.after.temperature
  expect plain.step(before, 50s, settings).moved[Int(Process.rain_formation)]
    .is_near(55_000.0, 0.01)
}

// README.md tells users of this, under "Long steps".
test "a cloud that takes several steps to freeze still makes more rain with long ones" {
  before = air(248.15, 60_000.0, Water { vapor: 841_344, droplets: 800_000 })
  time = each(1s, 10s, 75s)
  expect forecast(before, 1h, time).warning() == (:moderate, time == 75s)
}

fn light_cloud(rain: u32) -> Cell {
  air(268.15, 90_000.0, Water { vapor: 2_922_948, droplets: 300_000, rain })
}

test "a trace of rain leaves a light cloud as it is for three hours, with any length of step" {
  before = light_cloud(each(7, 999))
  hours = forecast(before, 3h, each(1s, 10s, 75s))
  Water { droplets, rain, .. } = hours.last().after.water
  expect hours.warning() == (:light, false)
  expect droplets == 300_000 and rain == before.water.rain
}

test "a seed's worth of rain sweeps up a light cloud, and with no seed a trace does" {
  expect forecast(light_cloud(1000), 3h, each(1s, 10s, 75s)).warning() == (:severe, true)
  expect forecast(light_cloud(7), 3h, 75s, Settings { seed_rain: 0 }).warning() == (:severe, true)
}

test "a trace of rain still evaporates and freezes" {
  account = step_one(air(258.15, 80_000.0, Water { rain: 999 }), 75s).account
  expect account.rain_evaporation > 0 and account.rain_freezing > 0
}

// README.md tells users of this and the next, under "Short steps".
const thin_drizzle = air(264.15, 80_000.0, Water { vapor: 2_417_431, rain: 20_000 })

test "drizzle never freezes in steps of 1 s, whatever the seed, and is gone in four hours of 2 s" {
  settings = Settings { seed_ice: each(0, 1000, 1_000_000, u32.max_value()) }
  Stepped { after, has_freezing_rain, .. } = step_one(thin_drizzle, 1s, settings)
  expect after == thin_drizzle and has_freezing_rain
  expect not forecast(thin_drizzle, 4h, 2s).last().is_listed
}

test "a longer step shows which process has stalled, and by how much" {
  frozen =
    [1s, 1310ms, 1320ms, 2s, 100s].map(time => step_one(thin_drizzle, time).account.rain_freezing)
  expect frozen == [0, 0, 1, 1, 38]
}

test "condensation that warms a cell past 0 °C leaves no room for a seed" {
  before = air(272.65, 80_000.0, Water { vapor: 5_054_958, droplets: 300_000 })
  Stepped { after, account, .. } = step_one(before, 75s, Settings { ice_onset: 273.15 })
  expect account == Account { ..nothing, condensation: account.condensation }
  expect is_about(account.condensation, 239_593, percent: 0.01)
  expect after.temperature.is_near(273.246, 0.001) and after.water.ice == 0
}

test "a tiny seed can lose all of its share to evaporation" {
  settings = with_rate(Settings {}, :droplet_evaporation, 1.0)
  dry = Cell { ..colder_than_onset, water: Water { droplets: 1 } }
  expect step_one(dry, 1s, settings).account == Account { ..nothing, droplet_evaporation: 1 }
}

test "a step's own answer can stop the next one" {
  var grid = Grid.of([air(270.0, 90_000.0, Water {}), air(140.0, 1.0, Water { ice: 1_000_000 })])
  var report = Report()
  step_in_place(edit grid, edit report, 75s)
  expect report.account(1) == Account { ..nothing, ice_sublimation: 185, snow_formation: 71_250 }
  expect 139.999 < grid.temperature[1] < 140.0
  expect step_in_place(edit grid, edit report, 75s) fails :bad_cell(1, :temperature)
}

test "liquid that's brought into air at -40 °C or below still counts for icing" {
  cloudy = air(233.15, 30_000.0, Water { vapor: 394_467, droplets: 900_000 })
  cloud = step_one(cloudy, 1s)
  expect is_about(cloud.account.droplet_freezing, 105_118, percent: 0.01)
  expect cloud.account.rain_formation == 0 and cloud.grade == :light and not cloud.has_freezing_rain

  rain = step_one(air(228.15, 30_000.0, Water { vapor: 231_641, rain: 20_000 }), 0s)
  expect rain.grade == :moderate and rain.has_freezing_rain
}

test "traces of ice and snow can join to make a seed, if the snow's threshold lets them" {
  before = air(265.15, 85_000.0, Water { vapor: 2_459_425, droplets: 300_000, ice: 600, snow: 600 })
  expect forecast(before, 6h, 75s).last().after == before

  settings = Settings { snow_threshold: 0 }
  expect step_one(before, 75s, settings).account == Account { ..nothing, snow_formation: 45 }
  last = forecast(before, 6h, 75s, settings).last()
  expect last.after.water.droplets == 0 and not last.is_listed
}

test "a trace of rain stays in dry air if the step is short" {
  before = air(278.15, 100_000.0, Water { rain: 100 })
  expect step_one(before, 1s).account == nothing
  expect step_one(before, 75s).account == Account { ..nothing, rain_evaporation: 21 }
}

test "snow forms from the ice that a cell starts with, and shares it with melting" {
  settings = with_rate(only(:snow_formation, 0.001), :ice_melting, 0.1)
  cold = step_one(air(263.15, 100_000.0, Water { ice: 250_000 }), 100s, settings)
  expect cold.account == Account { ..nothing, snow_formation: 20_000 }

  warm = step_one(air(275.15, 100_000.0, Water { ice: 250_000 }), 100s, settings)
  expect warm.account == Account { ..nothing, snow_formation: 18_519, ice_melting: 231_481 }
  expect warm.after.temperature.is_near(275.073, 0.001)
}

test "freezing is no faster below -50 °C" {
  before = air(each(223.15, 203.15), 30_000.0, Water { droplets: 1_000_000 })
  settings = only(:droplet_freezing, 1e-15)
  frozen = step_one(before, 1s, settings).account.droplet_freezing
  expect is_about(frozen, 214_644, percent: 0.01)
}
