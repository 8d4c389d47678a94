// Proves that skipping clear air changes no answer, and the rules that compare two steps.
//
// The first rests on a fact about two polynomials which is beyond the prover, so the build tries it
// at each of the 11 million temperatures that are accepted. It takes a few seconds, which is why
// the package itself doesn't import this file.

import ./cell { Cell, max_temperature, min_temperature }
import ./cloudstep { Grid, Outcome, Rates, Settings, step }
import ./icing { is_no_drier, more_is_never_milder }
import ./physics {
  is_clear, nothing_happens_if_clear, only_these_settings_move_water, rain_comes_last, step_cell,
}
import ./saturation { is_bound_safe }
import ./settings { StepSettings }
import ./water { Account }

// The floats whose bits are from `first` to `last`, and whether the bound is safe at all of them.
type Survey { first: u32, last: u32, is_safe: Bool }
  claim if @is_safe {
    every bits: u32 {
      if @first <= bits <= @last { is_bound_safe(F32.from_bits(bits)) }
    }
  }

// One constant can't take enough steps for the whole range.
const bitter = survey(min_temperature, 200.0)
const cold = survey(200.0, 256.0)
const mild = survey(256.0, max_temperature)

fn survey(coldest: F32, warmest: F32) -> Survey {
  (first, last) = (coldest.bits(), warmest.bits())
  for bits in Int(first)..Int(last) + 1 {
    if not is_bound_safe(F32.from_bits(u32(bits))) { return Survey { first, last, is_safe: false } }
  }

  Survey { first, last, is_safe: true }
}

pub proof fn nothing_happens_in_clear_air(cell: Cell, settings: StepSettings) {
  require is_clear(cell)
  claim identical(step_cell(cell, settings), (cell, Account.by(_ => 0)))

  bits = cell.temperature.bits()
  prove bitter.is_safe, cold.is_safe, mild.is_safe
  prove bitter.first <= bits <= mild.last, identical(F32.from_bits(bits), cell.temperature)
  nothing_happens_if_clear(cell, settings)
}

// Each cell of a grid gets, to the bit, the state and the account that it would get by itself.
pub proof fn each_cell_is_stepped_alone(before: Grid, time: Duration, settings: Settings, i: Int) {
  require 0 <= i < before.size()
  claim if step(before, time, settings) returns Outcome { grid, report } {
    identical((grid.cell(i), report.account(i)), step_cell(before.cell(i), settings.for_step(time)))
  }

  if before.is_valid() and time >= 0s and settings.is_valid() and is_clear(before.cell(i)) {
    nothing_happens_in_clear_air(before.cell(i), settings.for_step(time))
  }
}

// Of two cells that end their steps at the same temperature and pressure, the one with at least as
// many droplets and as much rain never has the milder grade.
pub proof fn wetter_is_never_milder(
  grids: (Grid, Grid),
  times: (Duration, Duration),
  settings: Settings,
  i: Int,
  j: Int,
) {
  require 0 <= i < grids.0.size(), 0 <= j < grids.1.size()
  claim if step(grids.0, times.0, settings) returns first {
    if step(grids.1, times.1, settings) returns second {
      if is_no_drier(second.grid.cell(j), first.grid.cell(i)) {
        second.report.grade(j).is_at_least(first.report.grade(i))
      }
    }
  }

  if step(grids.0, times.0, settings) returns first {
    if step(grids.1, times.1, settings) returns second {
      more_is_never_milder(first.grid.cell(i), second.grid.cell(j), settings.for_step(times.0))
    }
  }
}

// The settings for grades change no state and no account, and so no total.
pub proof fn grades_move_no_water(
  before: Grid,
  time: Duration,
  settings: Settings,
  other: Settings,
  i: Int,
) {
  spec regraded = Settings {
    ..settings,
    moderate_liquid: other.moderate_liquid,
    severe_liquid: other.severe_liquid,
    moderate_rain: other.moderate_rain,
    severe_rain: other.severe_rain,
  }

  require 0 <= i < before.size()

  claim if step(before, time, settings) returns first {
    if step(before, time, regraded) returns second {
      identical(first.grid.cell(i), second.grid.cell(i))
        and first.report.account(i) == second.report.account(i)
    }
  }

  if before.is_valid() and time >= 0s and settings.is_valid() and regraded.is_valid() {
    only_these_settings_move_water(before.cell(i), settings.for_step(time), regraded.for_step(time))
  }
}

// In one step, neither `seed_rain` nor the rate of rain formation changes what any other process
// moves, or the new temperature.
pub proof fn rain_changes_nothing_else(
  before: Grid,
  time: Duration,
  settings: Settings,
  seed_rain: u32,
  rain_formation: F64,
  i: Int,
) {
  spec retuned = Settings {
    ..settings,
    seed_rain,
    rates: Rates { ..settings.rates, rain_formation },
  }

  require 0 <= i < before.size()

  claim if step(before, time, settings) returns first {
    if step(before, time, retuned) returns second {
      identical(first.grid.temperature[i], second.grid.temperature[i])
        and Account { ..first.report.account(i), rain_formation: 0 }
          == Account { ..second.report.account(i), rain_formation: 0 }
    }
  }

  if before.is_valid() and time >= 0s and settings.is_valid() and retuned.is_valid() {
    rain_comes_last(before.cell(i), settings.for_step(time), retuned.for_step(time))
  }
}
