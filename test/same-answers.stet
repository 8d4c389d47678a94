// Checks that every answer in some short forecasts is just what it was before the package was
// tuned. Only a change to a formula or to its rounding may change the digest.

import cloudstep { Grid, Process, Report }
import random
import ./digest { Digest }
import ./samples { any_conversions, any_sky, any_time }

const expected: u64 = 0xd6cc_fc58_e5fc_5479

fn main() {
  var rng = random.new(2), digest = Digest {}, report = Report()
  for size in [1, 15, 65, 1000, 4096, 70_001, 300_007, 1_000_003] {
    for _ in 0..3 {
      var grid = Grid.of(any_sky(edit rng, size))
      (time, settings) = (any_time(edit rng), any_conversions(edit rng))
      for _ in 0..3 {
        // A step may leave a cell too hot or too cold for the next one.
        for edit temperature in grid.temperature { temperature = temperature.clamp(140.0, 350.0) }
        cloudstep.step_in_place(edit grid, edit report, time, settings)
        try_bad_cell(edit grid, edit report, size * 2 / 3)

        digest.add_grid(grid)
        for i in 0..size { digest.add_account(report.account(i)) }
        for process in Process.all { digest.add(report.total(process)) }
        for i in report.icing_cells() { digest.add(i) }
      }
    }
  }

  Console.print("The digest is {digest.value.hex(16)}.")
  if digest.value != expected { panic("an answer has changed") }
}

// A step that's refused has to leave no mark on the digest.
fn try_bad_cell(edit grid: Grid, edit report: Report, at: Int) {
  pressure = replace(edit grid.pressure[at], 0.0)
  cloudstep.step_in_place(edit grid, edit report, 60s) catch _ {
    grid.pressure[at] = pressure
    return
  }

  panic("a cell with no pressure was accepted")
}
