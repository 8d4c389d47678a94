// Proves that skipping clear air changes no answer.
//
// That rests on a fact about two polynomials which is beyond the prover, so the build tries it at
// each of the 11 million temperatures that are accepted. It takes a few seconds, which is why the
// package itself doesn't import this file.

import ./cell { Cell, max_temperature, min_temperature }
import ./cloudstep { Grid, Outcome, Settings, step }
import ./physics { is_clear, nothing_happens_if_clear, step_cell }
import ./saturation { is_bound_safe }
import ./settings { StepSettings }
import ./water { Account }

// The floats whose bits are from `first` to `last`, and whether the bound is safe at all of them.
type Survey { first: u32, last: u32, is_safe: Bool }
  claim if @is_safe {
    every bits: u32 {
      if @first <= bits <= @last { is_bound_safe(F32.from_bits(bits)) }
    }
  }

// One constant can't take enough steps for the whole range.
const bitter = survey(min_temperature, 200.0)
const cold = survey(200.0, 256.0)
const mild = survey(256.0, max_temperature)

fn survey(coldest: F32, warmest: F32) -> Survey {
  (first, last) = (coldest.bits(), warmest.bits())
  for bits in Int(first)..Int(last) + 1 {
    if not is_bound_safe(F32.from_bits(u32(bits))) { return Survey { first, last, is_safe: false } }
  }

  Survey { first, last, is_safe: true }
}

pub proof fn nothing_happens_in_clear_air(cell: Cell, settings: StepSettings) {
  require is_clear(cell)
  claim identical(step_cell(cell, settings), (cell, Account.by(_ => 0)))

  bits = cell.temperature.bits()
  prove bitter.is_safe, cold.is_safe, mild.is_safe
  prove bitter.first <= bits <= mild.last, identical(F32.from_bits(bits), cell.temperature)
  nothing_happens_if_clear(cell, settings)
}

// Each cell of a grid gets, to the bit, the state and the account that it would get by itself.
pub proof fn each_cell_is_stepped_alone(before: Grid, time: Duration, settings: Settings, i: Int) {
  require 0 <= i < before.size()
  claim if step(before, time, settings) returns Outcome { grid, report } {
    identical((grid.cell(i), report.account(i)), step_cell(before.cell(i), settings.for_step(time)))
  }

  if before.is_valid() and time >= 0s and settings.is_valid() and is_clear(before.cell(i)) {
    nothing_happens_in_clear_air(before.cell(i), settings.for_step(time))
  }
}
