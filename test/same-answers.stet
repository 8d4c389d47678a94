// Checks that every answer in some short forecasts is just what it has been. Only a change to a
// formula or to its rounding may change a digest.

import cloudstep { Grade, Grid, Process, Rates, Report, Settings }
import random { Rng }
import ./digest { Digest }
import ./samples {
  any_but_grades, any_but_seed_rain, any_but_wet_bulb, any_conversions, any_seed_rain, any_settings,
  any_sky, any_time, with_any_grades,
}

const just_above_minus_forty = F32.from_bits(F32(233.15).bits() + 1)

fn main() {
  check("any sky", 0x65de_9b4f_6ded_8a35, digest_of(140.0, any_settings, with_grades: true))
  check(
    "no rain wanted",
    0x1f51_c4ef_4202_7e33,
    digest_of(140.0, as_before_seed_rain, with_grades: true, wants_rain: false),
  )
  check("no wet bulb", 0x8942_18bf_57ef_7fae, digest_of(140.0, without_wet_bulb, with_grades: true))
  check("all but grades", 0x9e84_4a7f_fcf2_d0f6, digest_of(140.0, without_grades))
  check("air above -40 °C", 0xc617_ac14_9467_26a7, digest_of(just_above_minus_forty, without_onset))
}

// Draws what `any_settings` did before there was a `seed_rain`, and any amount of that.
fn as_before_seed_rain(edit rng: Rng) -> Settings {
  settings = any_but_seed_rain(edit rng)
  with_any_seed_rain(rng, settings)
}

// These settings have to give the answers that the package gave before it could melt by the wet
// bulb.
fn without_wet_bulb(edit rng: Rng) -> Settings {
  settings = any_but_wet_bulb(edit rng)
  without_rain(rng, settings)
}

// These, the answers that it gave before it had grades.
fn without_grades(edit rng: Rng) -> Settings {
  settings = any_but_grades(edit rng)
  with_same_icing(rng, without_rain(rng, settings))
}

// And these, the answers that it gave before it had an onset.
fn without_onset(edit rng: Rng) -> Settings {
  settings = Settings { ..any_conversions(edit rng), ice_onset: 273.15, seed_ice: 0 }
  with_same_icing(rng, without_rain(rng, settings))
}

fn without_rain(rng: Rng, settings: Settings) -> Settings {
  rates = Rates { ..settings.rates, rain_formation: 0.0 }
  with_any_seed_rain(rng, Settings { ..settings, rates })
}

// This leaves the caller's later draws as they were.
fn with_any_seed_rain(rng: Rng, settings: Settings) -> Settings {
  var aside = copy rng
  Settings { ..settings, seed_rain: any_seed_rain(edit aside) }
}

// Draws any settings for grades that add no cell to the icing list. It leaves the caller's later
// draws as they were.
fn with_same_icing(rng: Rng, settings: Settings) -> Settings {
  var aside = copy rng
  drawn = with_any_grades(edit aside, settings)
  Settings {
    ..drawn,
    moderate_rain: max(drawn.moderate_rain, drawn.icing_threshold),
    severe_rain: max(drawn.severe_rain, drawn.icing_threshold),
  }
}

fn check(name: Str, expected: u64, digest: u64) {
  Console.print("The digest for {name} is {digest.hex(16)}.")
  if digest != expected { panic("an answer has changed") }
}

// No cell starts a step colder than `coldest`.
fn digest_of(
  coldest: F32,
  draw_settings: fn(edit Rng) -> Settings,
  with_grades: Bool = false,
  wants_rain: Bool = true,
) -> u64 {
  var rng = random.new(2), digest = Digest {}, report = Report()
  for size in [1, 15, 65, 1000, 4096, 70_001, 300_007, 1_000_003] {
    for _ in 0..3 {
      var grid = Grid.of(any_sky(edit rng, size))
      (time, settings) = (any_time(edit rng), draw_settings(edit rng))
      for _ in 0..3 {
        // A step may leave a cell too hot or too cold for the next one.
        for edit temperature in grid.temperature { temperature = temperature.clamp(coldest, 350.0) }
        if not wants_rain { remove_causes_of_rain(edit grid, settings) }
        cloudstep.step_in_place(edit grid, edit report, time, settings)
        try_bad_cell(edit grid, edit report, size * 2 / 3)

        digest.add_grid(grid)
        for i in 0..size { digest.add_account(report.account(i)) }
        for process in Process.all { digest.add(report.total(process)) }
        for i in report.icing_cells() { digest.add(i) }
        if with_grades { add_grades(edit digest, report) }
      }
    }
  }

  digest.value
}

// Above -40 °C, it leaves no cell with crowded droplets, or with both droplets and rain.
fn remove_causes_of_rain(edit grid: Grid, settings: Settings) {
  for i in 0..grid.size() {
    if grid.temperature[i] < just_above_minus_forty { continue }
    grid.droplets[i] = min(grid.droplets[i], settings.rain_threshold)
    if grid.droplets[i] > 0 { grid.rain[i] = 0 }
  }
}

fn add_grades(edit digest: Digest, report: Report) {
  for i in 0..report.size() { digest.add(Int(report.has_freezing_rain(i))) }
  for grade in Grade.all {
    for i in report.cells_at_least(grade) { digest.add(i) }
  }
}

// A step that's refused has to leave no mark on the digest.
fn try_bad_cell(edit grid: Grid, edit report: Report, at: Int) {
  pressure = replace(edit grid.pressure[at], 0.0)
  cloudstep.step_in_place(edit grid, edit report, 60s) catch _ {
    grid.pressure[at] = pressure
    return
  }

  panic("a cell with no pressure was accepted")
}
