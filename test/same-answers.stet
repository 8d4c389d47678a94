// Checks that every answer in some short forecasts is just what it has been. Only a change to a
// formula or to its rounding may change a digest. A new `Group` of settings also changes the first.

import cloudstep { Grade, Grid, Process, Rates, Report, Settings }
import random { Rng }
import ./digest { Digest }
import ./samples { Group, any_settings, any_sky, any_time, with_any }

// Each digest has the states, accounts, totals and icing lists of its forecasts, and some have the
// grades too. All but the first leave parts of the step out, and have to outlast a change to those.
table Pin                          | digest: u64           | has_grades: Bool {
  // Any cells, with any settings.
  everything                       | 0x65de_9b4f_6ded_8a35 | true
  // Cells in which no rain wants to form, at any rate.
  no_rain_wanted                   | 0x1f51_c4ef_4202_7e33 | true
  // Any cells, with no rain formation, and melting by the air's temperature.
  no_rain_or_wet_bulb              | 0x8942_18bf_57ef_7fae | true
  // The same, with any settings for grades that add no cell to the icing list.
  no_rain_wet_bulb_or_grades       | 0x9e84_4a7f_fcf2_d0f6 | false
  // The same again, for cells above -40 °C, with no onset and no seed of ice.
  no_rain_wet_bulb_grades_or_onset | 0xc617_ac14_9467_26a7 | false
}

fn main() {
  for pin in Pin.all {
    digest = digest_of(pin)
    Console.print("The digest for {pin.name} is {digest.hex(16)}.")
    if digest != pin.digest { panic("an answer has changed") }
  }
}

// A setting that isn't drawn has its default.
fn Pin.draw_settings(self, edit rng: Rng) -> Settings {
  match self {
    :everything => any_settings(edit rng)
    :no_rain_wanted => {
      draw(edit rng, [:conversions, :icing_threshold, :onset, :grades, :wet_bulb], [:seed_rain])
    }
    :no_rain_or_wet_bulb => {
      settings = draw(edit rng, [:conversions, :icing_threshold, :onset, :grades], [:seed_rain])
      without_rain(settings)
    }
    :no_rain_wet_bulb_or_grades => {
      settings = draw(edit rng, [:conversions, :icing_threshold, :onset], [:seed_rain, :grades])
      with_same_icing(without_rain(settings))
    }
    :no_rain_wet_bulb_grades_or_onset => {
      settings = draw(edit rng, [:conversions], [:seed_rain, :grades])
      Settings { ..with_same_icing(without_rain(settings)), ice_onset: 273.15, seed_ice: 0 }
    }
  }
}

// The digest rests on the `pinned` groups, in this order, and the `ignored` ones must make no
// difference to it. Those come from a copy of `rng`, which leaves the later draws as they were.
fn draw(edit rng: Rng, pinned: [Group], ignored: [Group]) -> Settings {
  settings = with_any(Settings {}, pinned, edit rng)
  var aside = copy rng
  with_any(settings, ignored, edit aside)
}

fn without_rain(settings: Settings) -> Settings {
  Settings { ..settings, rates: Rates { ..settings.rates, rain_formation: 0.0 } }
}

// Raises the limits on rain until freezing rain adds no cell to the icing list.
fn with_same_icing(settings: Settings) -> Settings {
  Settings {
    ..settings,
    moderate_rain: max(settings.moderate_rain, settings.icing_threshold),
    severe_rain: max(settings.severe_rain, settings.icing_threshold),
  }
}

const just_above_minus_forty = F32.from_bits(F32(233.15).bits() + 1)

// Makes the cells what they have to be as a step starts.
fn Pin.prepare(self, edit grid: Grid, settings: Settings) {
  // A step may leave a cell too hot or too cold for the next one.
  coldest: F32 = if self == :no_rain_wet_bulb_grades_or_onset {
    just_above_minus_forty
  } else {
    140.0
  }

  for edit temperature in grid.temperature { temperature = temperature.clamp(coldest, 350.0) }
  if self == :no_rain_wanted { remove_causes_of_rain(edit grid, settings) }
}

fn digest_of(pin: Pin) -> u64 {
  var rng = random.new(2), digest = Digest {}, report = Report()
  for size in [1, 15, 65, 1000, 4096, 70_001, 300_007, 1_000_003] {
    for _ in 0..3 {
      var grid = Grid.of(any_sky(edit rng, size))
      (time, settings) = (any_time(edit rng), pin.draw_settings(edit rng))
      for _ in 0..3 {
        pin.prepare(edit grid, settings)
        cloudstep.step_in_place(edit grid, edit report, time, settings)
        try_bad_cell(edit grid, edit report, size * 2 / 3)

        digest.add_grid(grid)
        for i in 0..size { digest.add_account(report.account(i)) }
        for process in Process.all { digest.add(report.total(process)) }
        for i in report.icing_cells() { digest.add(i) }
        if pin.has_grades { add_grades(edit digest, report) }
      }
    }
  }

  digest.value
}

// Above -40 °C, it leaves no cell with crowded droplets, or with both droplets and rain.
fn remove_causes_of_rain(edit grid: Grid, settings: Settings) {
  for i in 0..grid.size() {
    if grid.temperature[i] < just_above_minus_forty { continue }
    grid.droplets[i] = min(grid.droplets[i], settings.rain_threshold)
    if grid.droplets[i] > 0 { grid.rain[i] = 0 }
  }
}

fn add_grades(edit digest: Digest, report: Report) {
  for i in 0..report.size() { digest.add(Int(report.has_freezing_rain(i))) }
  for grade in Grade.all {
    for i in report.cells_at_least(grade) { digest.add(i) }
  }
}

// A step that's refused has to leave no mark on the digest.
fn try_bad_cell(edit grid: Grid, edit report: Report, at: Int) {
  pressure = replace(edit grid.pressure[at], 0.0)
  cloudstep.step_in_place(edit grid, edit report, 60s) catch _ {
    grid.pressure[at] = pressure
    return
  }

  panic("a cell with no pressure was accepted")
}
